import tasks
import ./bound
import ./greedy { Order }
import ./pipeline { ByteCount }
import ./plain_rules
import ./reader { parse }
import ./samples { Sketch }

fn expect_plain_plan(sample: Pipeline, order: Order, work: Int, seed: Int) {
  seated = seating.of(sample) else return
  start = greedy.place_all(sample, order)
  if start.size > seating.max_lane { return }

  // With so low a bound, the search goes on until the work runs out or only pins are left on top.
  low = plain_rules.pinned_end(sample)
  expect improve(sample, seated, Eras(sample, seated), start, low, work, seed)
    == search.improve(sample, start, low, work, seed)
}

test "rows find the plain search's plan" (
  sketches: List<Sketch>,
  order: Order,
  work: u16,
  seed: u8,
) {
  expect_plain_plan(samples.of_sketches(sketches, each(1, 1 << 26)), order, work, seed)
}

// These plans keep changing, so they'd differ if the two stopped after different moves.
test "rows find the plain search's plan in a long pipeline" {
  seed = each(0..3)
  sample = samples.long_pipeline(seed, 200, each(3, 30, 100))
  expect seating.of(sample) is not none
  expect_plain_plan(sample, Order.all[seed], 300_000, seed)
}

test "rows find the plain search's plan at any size and alignment" (seed: u32, order: Order) {
  expect_plain_plan(samples.varied(seed, 60, each(8, 28)), order, 30_000, seed)
}

test "rows find the plain search's plan when stages overwrite each other" (
  seed: u32,
  order: Order,
) {
  sample = samples.tiled(seed, 5, 16)
  expect seating.of(sample) is not none
  expect_plain_plan(sample, order, 30_000, seed)
}

test "rows find the plain search's plan in a region of just under 4 GB" (seed: u32, order: Order) {
  sample = samples.near_size(seating.max_lane - each(0, 1), seed, 30, candidate => {
    greedy.place_all(candidate, order).size
  })

  expect_plain_plan(sample, order, 30_000, seed)
}

test "rows find the plain search's plan around pinned buffers" (seed: u32, order: Order) {
  free = if seed % 3 == 0 { samples.tiled(seed, 5, 16) } else { samples.varied(seed, 60, 8) }
  expect_plain_plan(samples.with_pins(free, seed, each(2, 20)), order, 30_000, seed)
}

test "rows find the plain search's plan around pinned buffers in a long pipeline" {
  seed = each(0..3)
  sample = samples.with_pins(samples.long_pipeline(seed, 200, each(30, 100)), seed, 32)
  expect seating.of(sample) is not none
  expect_plain_plan(sample, Order.all[seed], 300_000, seed)
}

// In a greedy plan, no buffer has room below it. Doubling each offset leaves room below most.
test "rows find the plain search's plan from a start that's full of holes" (
  seed: u32,
  order: Order,
) {
  sample = samples.near_size(seating.max_lane / 2, seed, 30, candidate => {
    greedy.place_all(candidate, order).size
  })

  offsets = greedy.place_all(sample, order).offsets.map(offset => ByteCount(2 * offset))
  var start = Plan { offsets, size: 0 }
  for id, buffer in sample.buffers { start.size = max(start.size, offsets[id] + buffer.size) }
  if start.size > seating.max_lane { return }

  seated = seating.of(sample) else return
  expect improve(sample, seated, Eras(sample, seated), start, 0, 5_000, seed)
    == search.improve(sample, start, 0, 5_000, seed)
}

test "the search in rows stops at the bound" {
  sample = parse("a 4 1 0 0\nb 3 1 0 1\nc 3 1 1 2\nd 4 1 2 2")
  seated = try seating.of(sample)
  start = greedy.place_all(sample, :largest)
  lower_bound = bound.lower_bound(sample)
  seed = each(0..8)
  expect improve(sample, seated, Eras(sample, seated), start, lower_bound, Int.max_value(), seed)
    == search.improve(sample, start, lower_bound, Int.max_value(), seed)
}

test "the largest sizes, alignments and steps that rows take don't overflow the search" {
  far = Int.max_value()
  size = seating.max_lane - 10
  sample = parse("a {size} 1 0 {far}\nb 9 {(1 << 58) + 1} {far} {far}\nc 1 1 0 {far}")
  start = Plan { offsets: [10, 0, 9], size: seating.max_lane }
  seated = try seating.of(sample)
  expect improve(sample, seated, Eras(sample, seated), start, 0, 10_000, 0)
    == search.improve(sample, start, 0, 10_000, 0)
}

// Finds an amount of work that's just enough for the plain search to change its plan once more. If
// the two counted even one unit differently, they'd disagree on one side of it.
test "rows count exactly the same work as the plain search" {
  seed = each(0..3)
  sample = samples.long_pipeline(seed, 100, each(5, 40))
  start = greedy.place_all(sample, :earliest)
  var too_little = 0, enough = 1 << 16
  last_plan = search.improve(sample, start, 0, enough, seed)
  expect last_plan != start
  while enough - too_little > 1 {
    work = (too_little + enough) / 2
    if search.improve(sample, start, 0, work, seed) == last_plan {
      enough = work
    } else {
      too_little = work
    }
  }

  expect_plain_plan(sample, :earliest, too_little, seed)
  expect_plain_plan(sample, :earliest, enough, seed)
}

// A test counts CPU time in steps, and each lane of a row is one. So this limit is the same on
// every machine, but higher than the plain search's.
fn expect_to_end_in_time(sample: Pipeline) {
  seated = seating.of(sample) else return
  start = greedy.place_all(sample, :largest, seated)
  if start.size == 0 or start.size > seating.max_lane { return }

  (eras, low) = (Eras(sample, seated), plain_rules.pinned_end(sample))
  limits = tasks.Limits { cpu: :total(500ms) }
  expect tasks.isolated(limits: limits, () => {
    improve(sample, seated, eras, start, low, 1_000_000, 0)
  }) succeeds
}

test "the search in rows ends in time whatever the pipeline's shape" (seed: u32) {
  expect_to_end_in_time(match seed % 3 {
    0 => samples.varied(seed, 100, 24)
    1 => samples.with_pins(samples.long_pipeline(seed, 500, 1 + seed % 99), seed, seed % 33)
    else => samples.tiled(seed, 20, 16)
  })
}

test "the search in rows ends in time on any staircase that suits rows" (seed: u32) {
  expect_to_end_in_time(samples.staircase(seed, 1_500))
}
