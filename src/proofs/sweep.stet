// Why the running totals in `bytes_needed` add up to what each step needs, and what the heap in
// `most_padding` holds.
part of bound

spec fn total_size(sizes: [Int], ids: [Int]) -> Int { ids.sum(id => sizes.get(id) else 0) }

spec fn saved_by(buffers: [Buffer], sizes: [Int], outputs: [Int]) -> Int {
  outputs.sum(id => best_as_output(buffers, sizes, id))
}

spec fn best_as_output(buffers: [Buffer], sizes: [Int], id: Int) -> Int {
  buffer = buffers.get(id) else return 0
  best_with_inputs(buffers, sizes, id, buffer.overwrites)
}

// Each item is the padding of a buffer that has started, and none that's still alive is missing.
spec fn holds_padding(
  items: [Padding],
  buffers: [Buffer],
  sizes: [Int],
  started: [Id],
  step: Int,
) -> Bool {
  sizes.size == buffers.size
    and (every item in items {
      item.id < buffers.size
        and buffers[item.id].first <= step
        and item.bytes == sizes[item.id] - buffers[item.id].size
        and item.bytes > 0
    })
    and every id in started {
      id < buffers.size
        and (sizes[id] <= buffers[id].size
          or buffers[id].last < step
          or any item in items { item.id == id })
    }
}

proof fn alive_is_started_less_ended(
  pipeline: Pipeline,
  sizes: [Int],
  step: Int,
  started: Int,
  ended: Int,
) {
  spec buffers = pipeline.buffers

  require started >= 0, start_by(buffers, pipeline.by_first, started, step)
  require 0 <= ended <= buffers.size
  require every at, id in pipeline.by_last { (at < ended) == (buffers[id].last < step) }

  claim range_list(0, buffers.size).sum(id => alive_size(buffers, sizes, id, step))
    == total_size(sizes, pipeline.by_first[..started])
      - total_size(sizes, pipeline.by_last[..ended])

  sum_of_part(
    pipeline.by_first,
    0,
    started,
    id => sizes.get(id) else 0,
    id => if buffers.get(id) is some(buffer) and buffer.first <= step {
      sizes.get(id) else 0
    } else {
      0
    },
  )
  sum_of_part(
    pipeline.by_last,
    0,
    ended,
    id => sizes.get(id) else 0,
    id => if buffers.get(id) is some(buffer) and buffer.last < step {
      sizes.get(id) else 0
    } else {
      0
    },
  )
}

proof fn outputs_are_together(pipeline: Pipeline, sizes: [Int], step: Int, from: Int, to: Int) {
  spec buffers = pipeline.buffers

  require 0 <= from <= to <= buffers.size
  require every at, id in pipeline.by_first { (from <= at < to) == (buffers[id].first == step) }

  claim range_list(0, buffers.size).sum(id => saved_as_output(buffers, sizes, id, step))
    == saved_by(buffers, sizes, pipeline.by_first[from..to])

  sum_of_part(
    pipeline.by_first,
    from,
    to,
    id => best_as_output(buffers, sizes, id),
    id => saved_as_output(buffers, sizes, id, step),
  )
}

proof fn inputs_have_no_other_outputs(
  pipeline: Pipeline,
  sizes: [Int],
  step: Int,
  from: Int,
  to: Int,
) {
  spec buffers = pipeline.buffers

  require 0 <= from <= to <= buffers.size
  require every at, id in pipeline.by_first { (from <= at < to) == (buffers[id].first == step) }

  claim every id in 0..buffers.size {
    best_with_outputs(buffers, sizes, id, pipeline.by_first[from..to])
      == saved_as_input(buffers, sizes, id, step)
  }

  prove every id in 0..buffers.size {
    pipeline.by_first[from..to].has(id) == (buffers[id].first == step)
  }

  prove every id in 0..buffers.size { range_list(0, buffers.size)[id] == id }
}

// A sum over part of an order is a sum over all the ids, in which the others count for nothing.
proof fn sum_of_part(
  order: [Int],
  from: Int,
  to: Int,
  amount: fn(Int) -> Int,
  masked: fn(Int) -> Int,
) {
  require 0 <= from <= to <= order.size, is_permutation(order, range_list(0, order.size))
  require every at, id in order {
    masked(id) == if from <= at < to { amount(id) } else { 0 }
  }

  claim order[from..to].sum(amount) == range_list(0, order.size).sum(masked)

  prove order[..from].sum(masked) == 0 and order[to..].sum(masked) == 0

  sum_same(order[from..to], amount, masked)
}

proof fn sums_differ(before: [Int], after: [Int], gain: fn(Int) -> Int) {
  require before.size == after.size
  require every at in 0..before.size { after[at] == before[at] + gain(at) }
  claim after.sum() == before.sum() + range_list(0, before.size).sum(gain)

  if not before.is_empty() {
    sums_differ(before[..before.size - 1], after[..after.size - 1], gain)
  }
}
