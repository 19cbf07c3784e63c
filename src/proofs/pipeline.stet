// What a Pipeline's orders and spans hold.
part of pipeline

pub spec fn has_each_once(ids: [Id], count: Int) -> Bool {
  ids.size == count
    and (every id in ids { id < count })
    and (every id in 0..count { ids.has(id) })
    and is_permutation(ids, range_list(0, count))
}

pub spec fn is_in_order(ids: [Id], key: fn(Id) -> Int) -> Bool {
  every later in 0..ids.size {
    every earlier in 0..later { key(ids[earlier]) <= key(ids[later]) }
  }
}

// Whether the buffers that start by this step are exactly the first `count` of the order.
pub spec fn start_by(buffers: [Buffer], order: [Id], count: Int, step: Int) -> Bool {
  count <= order.size
    and every position, id in order { (position < count) == (buffers[id].first <= step) }
}

// Two buffers share a step exactly when their spans overlap.
pub proof fn spans_overlap_when_lives_do(pipeline: Pipeline, a: Id, b: Id) {
  require a < pipeline.buffers.size, b < pipeline.buffers.size
  claim (pipeline.spans[a].from < pipeline.spans[b].to)
    == (pipeline.buffers[a].first <= pipeline.buffers[b].last)
}
