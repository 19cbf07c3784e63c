// Why no sound plan is smaller than the load at any step.
//
// Cut from the start of each buffer the most that it could save as an output. What's left of the
// buffers that are alive then shares no byte, so it has to fit in the region side by side. The same
// goes for cutting what each could save as an input.
part of bound

proof fn a_load_is_a_lower_bound(buffers: [Buffer], step: Int) {
  claim is_lower_bound(buffers, load_at(buffers, step))

  prove every found: Plan {
    if plan.is_sound(buffers, found) { load_at(buffers, step) <= found.size }
  } by {
    no_plan_is_below_a_load(buffers, found, step)
  }
}

proof fn no_plan_is_below_a_load(buffers: [Buffer], found: Plan, step: Int) {
  require plan.is_sound(buffers, found)
  claim load_at(buffers, step) <= found.size

  sizes = buffers.map(buffer => Int(buffer.size))
  uncut_bytes_fit(buffers, sizes, found, step, id => saved_as_output(buffers, sizes, id, step))
  uncut_bytes_fit(buffers, sizes, found, step, id => saved_as_input(buffers, sizes, id, step))
}

proof fn uncut_bytes_fit(
  buffers: [Buffer],
  sizes: [Int],
  found: Plan,
  step: Int,
  cut: fn(Int) -> Int,
) {
  require plan.is_sound(buffers, found)
  require sizes == buffers.map(buffer => Int(buffer.size))
  require every id in 0..buffers.size { cut(id) >= 0 }
  require every output in 0..buffers.size {
    every input in 0..buffers.size {
      if buffers[output].first == step and buffers[input].last == step {
        saving(buffers, sizes, output, input) <= max(cut(output), cut(input))
      }
    }
  }

  spec ids = range_list(0, buffers.size)
  claim ids.sum(id => alive_size(buffers, sizes, id, step)) - ids.sum(cut) <= found.size

  extents = ids.map(id => Extent {
    start: found.offsets[id] + cut(id),
    end: found.offsets[id] + alive_size(buffers, sizes, id, step),
  })

  // Two buffers only overlap from one offset, and then a cut takes all that they share.
  prove are_apart(extents)
  apart_extents_fit(extents, found.size)
}

// A range of addresses, which is empty unless it ends after it starts.
spec data Extent { start: Int, end: Int }

spec fn are_apart(extents: [Extent]) -> Bool {
  every b in 0..extents.size {
    every a in 0..b {
      max(extents[a].start, extents[b].start) >= min(extents[a].end, extents[b].end)
    }
  }
}

spec fn bytes_below(extent: Extent, limit: Int) -> Int {
  max(min(extent.end, limit) - max(extent.start, 0), 0)
}

proof fn apart_extents_fit(extents: [Extent], limit: Int) {
  require are_apart(extents), limit >= 0
  decreases limit
  claim extents.sum(extent => bytes_below(extent, limit)) <= limit

  if limit > 0 {
    apart_extents_fit(extents, limit - 1)
    an_address_is_held_once(extents, limit - 1)
  }
}

proof fn an_address_is_held_once(extents: [Extent], address: Int) {
  require are_apart(extents), address >= 0
  claim extents.sum(extent => bytes_below(extent, address + 1))
    == extents.sum(extent => bytes_below(extent, address))
      + Int(any extent in extents { extent.start <= address < extent.end })

  if not extents.is_empty() {
    an_address_is_held_once(extents[..extents.size - 1], address)
  }
}
