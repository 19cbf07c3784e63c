import random
import ./plain_skyline
import ./reader { parse }
import ./samples { Sketch }

test "the floor is filled before anything is stacked" {
  sample = parse("a 4 1 0 1\nabove 1 1 1 2\nb 2 1 2 3\nc 9 1 4 4")
  expect bottom_up(sample, [0, 1, 2, 3]) == [0, 2, 3, 1]
}

test "the lower of two ledges is built on first" {
  sample = parse("tall 9 1 0 0\nshort 2 1 1 1\non_tall 1 1 0 0\non_short 1 1 1 1")
  expect bottom_up(sample, [0, 1, 2, 3]) == [0, 1, 3, 2]
}

test "every buffer comes exactly once" (sketches: List<Sketch>) {
  sample = samples.of_sketches(sketches)
  expect bottom_up(sample, pipeline.ids_by(sample.buffers, buffer => -buffer.size)).sorted()
    == pipeline.ids_by(sample.buffers, _ => 0)
}

// A buffer's offset only depends on those that were placed before it and share a step with it.
fn expect_plain_order(sample: Pipeline, seed: Int) {
  var preferred = copy sample.by_first, rng = random.new(seed)
  rng.shuffle(edit preferred)
  found = bottom_up(sample, preferred)
  expected = plain_skyline.bottom_up(sample, preferred)
  for buffer in sample.buffers {
    alive = sample.buffers.map(other => other.first <= buffer.first <= other.last)
    expect found.filter(id => alive[id]) == expected.filter(id => alive[id])
  }
}

test "buffers that share a step come in the plain order" (sketches: List<Sketch>, seed: u8) {
  expect_plain_order(samples.of_sketches(sketches), seed)
}

test "the skyline's order agrees with the plain one at any magnitude" (seed: u32) {
  expect_plain_order(samples.varied(seed, 40, each(2, 50)), seed)
}

test "the skyline's order agrees with the plain one in a long pipeline" {
  seed = each(0..4)
  expect_plain_order(samples.long_pipeline(seed, 200, each(1, 3, 40)), seed)
}

test "the skyline's order agrees with the plain one on wide ledges, with several starts at a step" {
  (life, per_step) = (each(0, 1, 5), each(1, 3))
  lines = List.filled_by(700, id => "b{id} 100 4 {id / per_step} {id / per_step + life}\n")
  expect_plain_order(parse(lines.join("")), life)
}
