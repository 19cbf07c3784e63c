// Finds pinned buffers that break the rule on overlap, whatever is done with the others.
import ./pipeline { Buffer, Id, Step }
import ./plan { Plan }

// `later` and `earlier` go by the list's order, and `step` is the first at which both are alive.
pub data Overlap { later: Id, earlier: Id, step: Step }

spec fn overlap(buffers: [Buffer], a: Int, b: Int) -> Bool {
  a_start = buffers[a].pin else return false
  b_start = buffers[b].pin else return false
  max(buffers[a].first, buffers[b].first) <= min(buffers[a].last, buffers[b].last)
    and max(a_start, b_start) < min(a_start + buffers[a].size, b_start + buffers[b].size)
    and not (a_start == b_start and (buffers[a].overwrites.has(b) or buffers[b].overwrites.has(a)))
}

pub spec fn get_along(buffers: [Buffer]) -> Bool {
  every later in 0..buffers.size {
    every earlier in 0..later { not overlap(buffers, later, earlier) }
  }
}

// So a list is only refused for its pins' overlap if it has no sound plan at all.
pub proof fn an_overlap_rules_out_every_plan(buffers: [Buffer], found: Plan) {
  require not get_along(buffers)
  claim not plan.is_sound(buffers, found)
}

// The bytes and the steps that a pinned buffer takes.
data Pinned { id: Id, start: Int, end: Int, first: Step, last: Step }

// Only compares buffers that share a step, so a long pipeline doesn't take quadratic time.
pub fn find_overlap(buffers: [Buffer]) -> Overlap? {
  claim (result is none) == get_along(buffers)
  claim if result is some(Overlap { later, earlier, step }) {
    earlier < later < buffers.size
      and overlap(buffers, later, earlier)
      and step == max(buffers[later].first, buffers[earlier].first)
  }

  pinned = pinned_by_first(buffers)
  for rank, a in pinned {
    invariant every i in 0..rank {
      every j in i + 1..pinned.size { not overlap(buffers, pinned[i].id, pinned[j].id) }
    }

    for next in rank + 1..pinned.size {
      invariant every j in rank + 1..next { not overlap(buffers, a.id, pinned[j].id) }

      b = pinned[next]
      if b.first > a.last { break }
      if min(a.end, b.end) <= max(a.start, b.start) { continue }
      if a.start == b.start and are_partners(buffers, a.id, b.id) { continue }
      return Overlap { later: max(a.id, b.id), earlier: min(a.id, b.id), step: b.first }
    }
  }

  none
}

fn pinned_by_first(buffers: [Buffer]) -> List<Pinned> {
  claim every one in result { describes(buffers, one) }
  claim every id, buffer in buffers {
    buffer.pin is none or any one in result { one.id == id }
  }

  claim every j in 0..result.size {
    every i in 0..j {
      result[i].id != result[j].id and result[i].first <= result[j].first
    }
  }

  var pinned = List<Pinned>()
  for id, buffer in buffers {
    invariant every j in 0..pinned.size {
      every i in 0..j { pinned[i].id < pinned[j].id }
    }

    start = buffer.pin else continue
    end = start + buffer.size
    pinned.push(Pinned { id, start, end, first: buffer.first, last: buffer.last })
  }

  pinned.sort_by_int(one => one.first)
  pinned
}

spec fn describes(buffers: [Buffer], one: Pinned) -> Bool {
  buffer = buffers.get(one.id) else return false
  buffer.pin == one.start
    and one.end == one.start + buffer.size
    and one.first == buffer.first
    and one.last == buffer.last
}

fn are_partners(buffers: [Buffer], a: Id, b: Id) -> Bool {
  buffers[a].overwrites.has(b) or buffers[b].overwrites.has(a)
}
