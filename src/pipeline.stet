// A pipeline's buffers, and their orders in time. reader.stet makes one from a list.
part proofs/pipeline

import ./pins

// No plan is larger than all sizes and alignments together, on top of the highest pinned offset.
// Keeping that total under this limit leaves room to add a few offsets and sizes in an Int.
pub const max_bytes = 1 << 60

pub type ByteCount = Int where 0 <= it <= max_bytes
pub type Alignment = Int where 1 <= it <= max_bytes
pub type Step = Int where it >= 0

// A buffer's position in the list.
pub type Id = Size

// A buffer is alive from its first step to its last, including both.
pub data Buffer {
  name: Text,
  size: ByteCount,
  alignment: Alignment,
  first: Step,
  last: Step,
  pin: ByteCount? = none,     // The offset that it must have.
  overwrites: List<Id> = [],  // The inputs that it may overwrite.
} where first <= last and (size > 0 or (pin else 0) == 0)

// A life, with time counted in buffers: `from` of them start before it, and `to` before it's over.
// So two buffers share a step exactly when their spans overlap.
pub data Span { from: Size, to: Size }

pub type Pipeline {
  pub readonly buffers: List<Buffer>,
  pub readonly by_first: List<Id>,
  pub readonly by_last: List<Id>,
  pub readonly spans: List<Span>,
}
  claim every output in @buffers {
    every input in output.overwrites { can_be_input(@buffers, input, output.first) }
  }
  claim pins.get_along(@buffers)
  // Each order has every buffer once, earliest first.
  claim has_each_once(@by_first, @buffers.size) and has_each_once(@by_last, @buffers.size)
  claim is_in_order(@by_first, id => @buffers[id].first)
  claim is_in_order(@by_last, id => @buffers[id].last)
  // A span counts the buffers that start before its own, and those that start by its last step.
  claim @spans.size == @buffers.size
  claim every id, span in @spans {
    start_by(@buffers, @by_first, span.from, @buffers[id].first - 1)
      and start_by(@buffers, @by_first, span.to, @buffers[id].last)
  }

// An input that may be overwritten ends at its output's first step, and no buffer is both such an
// input and such an output at one step.
pub spec fn can_be_input(buffers: [Buffer], id: Id, step: Int) -> Bool {
  id < buffers.size
    and buffers[id].last == step
    and (buffers[id].first < step or buffers[id].overwrites.is_empty())
}

pub fn Pipeline.new(take buffers: List<Buffer>) -> Pipeline {
  proved require every output in buffers {
    every input in output.overwrites { can_be_input(buffers, input, output.first) }
  }

  proved require pins.get_along(buffers)

  by_first = ids_by(buffers, buffer => buffer.first)
  by_last = ids_by(buffers, buffer => buffer.last)
  var spans = List.filled(buffers.size, Span { from: 0, to: 0 }), from: Size = 0, to: Size = 0
  for position, id in by_first {
    invariant from <= max(position - 1, 0)
    invariant position == 0
      or start_by(buffers, by_first, from, buffers[by_first[position - 1]].first - 1)
    invariant every done in by_first[..position] {
      start_by(buffers, by_first, spans[done].from, buffers[done].first - 1)
    }

    if buffers[by_first[from]].first < buffers[id].first { from = position }
    spans[id].from = from
  }

  for position, id in by_last {
    invariant to <= buffers.size
    invariant to == 0
      or (position > 0 and buffers[by_first[to - 1]].first <= buffers[by_last[position - 1]].last)
    invariant every other, span in spans {
      start_by(buffers, by_first, span.from, buffers[other].first - 1)
    }

    invariant every done in by_last[..position] {
      start_by(buffers, by_first, spans[done].to, buffers[done].last)
    }

    while to < buffers.size and buffers[by_first[to]].first <= buffers[id].last { to += 1 }
    spans[id].to = to
  }

  Pipeline { buffers, by_first, by_last, spans }
}

pub fn Pipeline.pin_count(self) -> Int { @buffers.count(buffer => buffer.pin is not none) }

// Whether no pinned buffer ends above this.
pub fn Pipeline.pins_end_by(self, limit: Int) -> Bool {
  @buffers.all(buffer => not (buffer.pin is some(offset) and offset + buffer.size > limit))
}

// Returns the buffers' ids, smallest key first. Ties stay in the order of the list.
pub fn ids_by(buffers: [Buffer], key: fn(Buffer) -> Int) -> List<Id> {
  claim has_each_once(result, buffers.size)
  claim is_in_order(result, id => key(buffers[id]))

  var ids = List.filled_by(buffers.size, id => Size(id))
  ids.sort_by_int(id => key(buffers[id]))
  ids
}
