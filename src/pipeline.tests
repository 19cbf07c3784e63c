import ./reader { parse }
import ./samples { Sketch }

test "spans count time in buffers" {
  spans = parse("a 1 1 7 7\nb 1 1 0 6\nc 1 1 7 99\nd 1 1 3 7\ne 1 1 8 8").spans
  expect spans.map(span => (span.from, span.to)) == [(2, 4), (0, 2), (2, 5), (1, 4), (4, 5)]
}

// The claims leave ties open, and they decide which of two equal buffers is placed first.
test "buffers that tie stay in the order of the list" (sketches: List<Sketch>) {
  sample = samples.of_sketches(sketches)
  ids = List.filled_by(sketches.size, id => Size(id))
  expect sample.by_first == ids.sorted_by(id => (sample.buffers[id].first, id))
  expect sample.by_last == ids.sorted_by(id => (sample.buffers[id].last, id))
}
