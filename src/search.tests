import tasks
import ./bound
import ./greedy
import ./plain_rules
import ./reader { parse }
import ./samples { Sketch }

fn improved(sample: Pipeline, work: Int, seed: Int = 0) -> Plan {
  improve(sample, greedy.place_all(sample, :largest), bound.lower_bound(sample), work, seed)
}

test "the search closes a hole that the greedy order left, and stops at the bound" {
  sample = parse("a 4 1 0 0\nb 3 1 0 1\nc 3 1 1 2\nd 4 1 2 2")
  expect improved(sample, 0).size == 10
  expect improved(sample, Int.max_value(), seed: each(0..8)).size == 7
}

test "the search stops when the work runs out, if the bound can't be met" {
  expect improved(parse("a 1 5 0 0\nb 1 5 0 0"), 10_000).size == 6
}

test "the search keeps the rules and any pins, and more work never makes the plan larger" (
  sketches: List<Sketch>,
  seed: u8,
) {
  sample = samples.with_pins(samples.of_sketches(sketches), seed, each(0, 1, 8))
  plans = [0, 1_000, 10_000].map(work => improved(sample, work, seed))
  expect plans.all(found => plan.check(sample.buffers, found))
  expect plans[0].size >= plans[1].size >= plans[2].size
}

test "the search shrinks a long pipeline, and the same seed gives the same plan" {
  sample = samples.long_pipeline(each(0..3), 200, 30)
  found = improved(sample, 300_000)
  expect plan.check(sample.buffers, found) and found.size < improved(sample, 0).size
  expect found == improved(sample, 300_000)
}

test "the search closes a hole among far more pinned buffers than it can lift" {
  floor = List.filled_by(1_000, id => "pinned{id} 1 1 0 2 at {id}\n").join("")
  sample = parse("{floor}a 4 1 0 0\nb 3 1 0 1\nc 3 1 1 2\nd 4 1 2 2")
  expect improved(sample, 0).size == 1_010
  expect improved(sample, 200_000, seed: each(0..8)).size == 1_007
}

test "the search shrinks a long pipeline around its pins" {
  seed = each(0..3)
  sample = samples.with_pins(samples.long_pipeline(seed, 200, 30), seed, 20)
  found = improved(sample, 300_000)
  expect plan.check(sample.buffers, found) and found.size < improved(sample, 0).size
}

test "the largest sizes and steps don't overflow the search" {
  far = Int.max_value()
  sample = parse("a {1 << 59} 1 0 {far}\nb {1 << 57} {(1 << 58) + 1} {far} {far}\nc 1 9 0 {far}")
  expect plan.check(sample.buffers, improved(sample, 10_000))
}

// A test counts CPU time in steps, so this limit is the same on every machine. A list without any
// overwriting takes about a fifth of it.
fn expect_to_end_in_time(sample: Pipeline, limit: Duration = 100ms) {
  start = greedy.place_all(sample, :largest)
  if start.size == 0 { return }

  // With so low a bound, the search goes on until the work runs out or only pins are left on top.
  low = plain_rules.pinned_end(sample)
  limits = tasks.Limits { cpu: :total(limit) }
  expect tasks.isolated(limits: limits, () => improve(sample, start, low, 1_000_000, 0)) succeeds
}

// One step, whose outputs may each overwrite any of its inputs.
fn any_over_any(input_sizes: [Int], output_sizes: [Int]) -> Pipeline {
  var buffers = List<Buffer>()
  for id, size in input_sizes {
    buffers.push(Buffer { name: "in{id}", size, alignment: 64, first: 0, last: 1 })
  }

  overwrites = List.filled_by(input_sizes.size, id => Id(id))
  for id, size in output_sizes {
    buffers.push(Buffer { name: "out{id}", size, alignment: 64, first: 1, last: 2, overwrites })
  }

  samples.of_buffers(buffers)
}

test "the search ends in time if many outputs may each overwrite many smaller inputs" {
  sizes = List.filled_by(300, id => 1_000 + id * 617 % 1_000)
  expect_to_end_in_time(any_over_any(sizes, sizes.map(size => size + 2_000)))
}

test "the search takes no longer than on other shapes, however many partners a buffer has" {
  sizes = List.filled_by(each(30, 100, 300, 1_000), id => 1_000 + id * 617 % 1_000)
  expect_to_end_in_time(any_over_any(sizes, sizes.map(size => size + 2_000)), 40ms)
}

test "the search ends in time if a few outputs may each overwrite many empty inputs" {
  expect_to_end_in_time(any_over_any(List.filled(1_000, 0), [3, 3, 3]))
}

test "the search ends in time whatever the pipeline's shape" (seed: u32) {
  expect_to_end_in_time(match seed % 4 {
    0 => samples.varied(seed, 300, 50)
    1 => samples.long_pipeline(seed, 500, 1 + seed % 499)
    2 => samples.tiled(seed, 20, 40)
    else => samples.tiled(seed, 3, 300)
  })
}

test "the search ends in time if pinned buffers form a staircase that others outlive" {
  (count, stride) = (2_000, each(1, 1_999, 617))
  var list = ""
  for id in 0..count {
    list.add("stair{id} 64 1 {id} {id} at {32 + id * stride % count * 64}\n")
  }

  for id in 0..5 { list.add("long{id} {10 + id} 1 0 {count}\n") }
  expect_to_end_in_time(parse(list))
}

test "the search ends in time with pins anywhere" (seed: u32) {
  sample = samples.long_pipeline(seed, 200, 1 + seed % 199)
  expect_to_end_in_time(samples.with_pins(sample, seed, [5, 32, 200][seed % 3]))
}

test "the search ends in time on any staircase, whatever lies between its stairs" (seed: u32) {
  expect_to_end_in_time(samples.staircase(seed, 1_500))
}
