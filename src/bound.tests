import ./plain_bound
import ./plain_rules
import ./reader { parse }
import ./samples { Sketch }

expect busiest_step(parse("")) is none and lower_bound(parse("")) == 0

test "a buffer counts at both its first step and its last" {
  expect busiest_step(parse("a 5 1 0 2\nb 7 1 2 4\nc 6 1 5 5")) == Load { step: 2, bytes: 12 }
}

test "of two equally busy steps, the earlier one is named" {
  far = Int.max_value()
  expect busiest_step(parse("a 5 1 {far} {far}\nb 5 1 7 9")) == Load { step: 7, bytes: 5 }
}

test "overwriting saves the smaller of the two sizes" {
  expect lower_bound(parse("a 9 1 0 1\nb 4 1 1 2 overwrites a")) == 9
  expect lower_bound(parse("a 4 1 0 1\nb 9 1 1 2 overwrites a")) == 9
}

test "an output overwrites only one input, and an input is overwritten only once" {
  expect lower_bound(parse("a 3 1 0 1\nb 5 1 0 1\nc 9 1 1 2 overwrites a b")) == 12
  expect lower_bound(parse("a 9 1 0 1\nb 3 1 1 1 overwrites a\nc 5 1 1 1 overwrites a")) == 12
}

test "no plan is smaller than the bound" (sketches: List<Sketch>) {
  sample = samples.of_sketches(sketches.first_items(4))
  expect lower_bound(sample) <= plain_rules.smallest_possible(sample.buffers)
}

test "with no overwriting, the bound is the most bytes alive at a step, plus any padding" (
  sketches: List<Sketch>,
) {
  apart = sketches.map(sketch => Sketch { ..sketch, overwrite_mask: 0 })
  sample = samples.of_sketches(apart)
  alive = List.filled_by(8, step => {
    sample.buffers.filter(b => b.first <= step <= b.last).sum(b => Int(b.size))
  })

  expect lower_bound(sample) >= try alive.max()

  // An odd alignment only counts for the unit of 1, and a multiple of 4 bytes needs no rounding.
  odd = apart.map(sketch => Sketch { ..sketch, alignment: (sketch.alignment - 1) | 1 })
  expect lower_bound(samples.of_sketches(odd)) == alive.max()
  expect lower_bound(samples.of_sketches(apart, 4)) == alive.map(bytes => 4 * bytes).max()
}

test "the unpadded loads agree with the plain version" (sketches: List<Sketch>) {
  sample = samples.of_sketches(sketches)
  firsts = sample.buffers.map(buffer => buffer.first).sorted()
  expect unpadded_loads(sample)
    == firsts.map(step => plain_bound.unit_load_at(sample.buffers, 1, step))
}

test "a unit's loads agree with the plain version, even if steps are skipped or repeated" (
  sketches: List<Sketch>,
  picks: List<u8>,
) {
  sample = samples.of_sketches(sketches)
  steps = picks.map(pick => Step(pick % 8)).sorted()
  unit = each(1, 2, 4, 8)
  expect unit_loads(sample, unit, steps)
    == steps.map(step => plain_bound.unit_load_at(sample.buffers, unit, step))
}

test "a unit takes the buffers whose alignment is a multiple of it" {
  sample = parse("a 5 12 0 0\nb 5 12 0 0\nc 1 2 0 0\nempty 0 8 0 0")
  expect [1, 2, 4, 8].map(unit => unit_loads(sample, unit, [0])[0]) == [11, 13, 13, 0]
}

test "only the padding of a buffer that's alive is left off the top" {
  sample = parse("a 60 64 0 3\nb 1 64 1 1\nc 30 64 1 2")
  expect unit_loads(sample, 64, [0, 1, 2, 3, 4]) == [60, 192 - 63, 128 - 34, 60, 0]
}

test "the busiest step can be one at which nothing starts" {
  sample = parse("seed 1 64 0 1\nout 128 64 1 2 overwrites seed\nc 100 64 1 2\nd 100 64 1 2")
  expect busiest_step(sample) == Load { step: 2, bytes: 356 }
}

test "a step at which nothing is alive is never named" {
  expect busiest_step(parse("a 0 64 3 4\nb 0 64 8 8")) == Load { step: 3, bytes: 0 }
}

test "the largest units count, up to the last step" {
  far = Int.max_value()
  expect busiest_step(parse("a 1 {1 << 58} 0 {far}\nb 1 {1 << 59} {far} {far}"))
    == Load { step: far, bytes: (1 << 58) + 1 }
  expect lower_bound(parse("a 0 {1 << 60} 0 0")) == 0
}

// Tries the steps on each side of every buffer's first and last.
fn expect_plain_busiest(sample: Pipeline) {
  buffers = sample.buffers
  steps = buffers.flat_map(b => [b.first - 1, b.first, b.first + 1, b.last, b.last + 1, b.last + 2])
  var expected: Load? = none
  for step in Set.of(steps).keys().sorted() {
    if not buffers.any(buffer => buffer.first <= step <= buffer.last) { continue }

    bytes = plain_bound.load_at(buffers, step)
    if bytes > (expected?.bytes else -1) { expected = Load { step, bytes } }
  }

  expect busiest_step(sample) == expected
}

test "the busiest step agrees with the plain version" (sketches: List<Sketch>) {
  expect_plain_busiest(samples.of_sketches(sketches))
}

test "the busiest step agrees with the plain version at any magnitude" (seed: u32) {
  expect_plain_busiest(samples.varied(seed, 12, each(8, 50)))
}

test "a pinned buffer's end is the bound if it's above every load, and a tie names the step" {
  expect of(parse("a 9 1 0 0\nb 4 1 1 1 at {each(4, 5)}")) == Bound { bytes: 9, source: :step(0) }
  expect of(parse("a 9 1 0 0\nb 4 1 1 1 at 6")) == Bound { bytes: 10, source: :pinned(1) }
  expect of(parse("a 0 1 3 3 at 0")) == Bound { bytes: 0, source: :step(3) }
}

test "of the highest pinned ends, the first listed is named" {
  list = "high_start 1 1 0 0 at 10\nlate 4 1 9 9 at 8\nearly 6 1 1 1 at 6"
  expect of(parse(list)) == Bound { bytes: 12, source: :pinned(1) }
}

test "pins change no load, and no plan that keeps them is smaller than the bound" (
  sketches: List<Sketch>,
  seed: u8,
) {
  free = samples.of_sketches(sketches.first_items(4))
  sample = samples.with_pins(free, seed, each(1, 2, 4))
  expect busiest_step(sample) == busiest_step(free)
  expect lower_bound(sample) == max(lower_bound(free), plain_rules.pinned_end(sample))
  expect lower_bound(sample) <= plain_rules.smallest_possible(sample.buffers)
}
