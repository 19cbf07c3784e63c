import ./pipeline { parse }
import ./samples { Sketch }

test "the floor is filled before anything is stacked" {
  sample = parse("a 4 1 0 1\nabove 1 1 1 2\nb 2 1 2 3\nc 9 1 4 4")
  expect bottom_up(sample, [0, 1, 2, 3]) == [0, 2, 3, 1]
}

test "the lower of two ledges is built on first" {
  sample = parse("tall 9 1 0 0\nshort 2 1 1 1\non_tall 1 1 0 0\non_short 1 1 1 1")
  expect bottom_up(sample, [0, 1, 2, 3]) == [0, 1, 3, 2]
}

test "every buffer comes exactly once" (sketches: List<Sketch>) {
  sample = samples.of_sketches(sketches)
  expect bottom_up(sample, pipeline.ids_by(sample.buffers, buffer => -buffer.size)).sorted()
    == pipeline.ids_by(sample.buffers, _ => 0)
}
