// Why the bound can skip most steps, and the units that are above every alignment.
part of bound

// A step that isn't a turning point is just as busy as the one before it, and so on back to a
// turning point, or to a time before anything has started.
proof fn loads_peak_at_a_turning_point(buffers: [Buffer], steps: [Step], step: Int, limit: Int) {
  require has_turning_points(buffers, steps), step <= Int.max_value()
  require every point in steps { point > step or load_at(buffers, point) <= limit }
  decreases step + 1
  claim load_at(buffers, step) <= max(limit, 0)
  claim if is_in_use(buffers, step) { limit >= 0 }

  if step < 0 {
    an_idle_step_has_no_load(buffers, step)
  } else if not steps.has(step) {
    loads_peak_at_a_turning_point(buffers, steps, step - 1, limit)
    prove every power in 0..unit_count {
      unit_load_at(buffers, 1 << power, step) == unit_load_at(buffers, 1 << power, step - 1)
    } by {
      a_quiet_step_changes_nothing(buffers, rounded_sizes(buffers, 1 << power), step)
    }
  }
}

proof fn a_quiet_step_changes_nothing(buffers: [Buffer], sizes: [Int], step: Int) {
  require every buffer in buffers { buffer.first != step and buffer.last != step - 1 }
  claim needed_at(buffers, sizes, step) == needed_at(buffers, sizes, step - 1)
  claim most_added(buffers, sizes, step, buffers.size)
    == most_added(buffers, sizes, step - 1, buffers.size)

  ids = range_list(0, buffers.size)
  sum_same(
    ids,
    id => alive_size(buffers, sizes, id, step),
    id => alive_size(buffers, sizes, id, step - 1),
  )

  // Nothing is saved at either step, since the later has no outputs and the earlier no inputs.
  prove ids.sum(id => saved_as_input(buffers, sizes, id, step - 1)) == 0
  prove ids.sum(id => saved_as_output(buffers, sizes, id, step)) == 0
  prove ids.sum(id => saved_as_input(buffers, sizes, id, step)) >= 0
}

proof fn an_idle_step_has_no_load(buffers: [Buffer], step: Int) {
  require not is_in_use(buffers, step)
  claim load_at(buffers, step) == 0

  prove every power in 0..unit_count { unit_load_at(buffers, 1 << power, step) <= 0 }
}

proof fn a_unit_above_every_alignment_has_no_load(buffers: [Buffer], unit: Int, step: Int) {
  require unit >= 1, every buffer in buffers { buffer.alignment < unit }
  claim unit_load_at(buffers, unit, step) <= 0

  prove every size in rounded_sizes(buffers, unit) { size == 0 }
}
