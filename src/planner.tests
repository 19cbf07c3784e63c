import ./pipeline { parse }
import ./samples { Sketch }

test "a later order wins if the first leaves a hole" {
  outcome = find_plan(parse("a 4 1 0 0\nb 3 1 0 1\nc 3 1 1 2\nd 4 1 2 2"))
  expect outcome.attempts[0].plan.size == 10
  expect outcome.chosen.method == "earliest first" and outcome.chosen.plan.size == 7
  expect outcome.is_optimal()
}

test "a plan that can't be beaten isn't called optimal if it's above the bound" {
  outcome = find_plan(parse("a 1 4 0 0\nb 1 4 0 0"))
  expect outcome.chosen.plan.size == 5 and outcome.lower_bound() == 2
  expect not outcome.is_optimal()
}

test "nothing beats a plan that's called optimal" (sketches: List<Sketch>) {
  sample = samples.of_sketches(sketches.first_items(4))
  outcome = find_plan(sample)
  best = samples.smallest_possible(sample.buffers)
  expect outcome.chosen.plan.size >= best
  if outcome.is_optimal() { expect outcome.chosen.plan.size == best }
}
