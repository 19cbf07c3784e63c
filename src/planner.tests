import random
import sim
import tasks
import ./plain_rules
import ./reader { parse }
import ./samples { Sketch }

test "a later order wins if the first leaves a hole" {
  outcome = find_plan(parse("a 4 1 0 0\nb 3 1 0 1\nc 3 1 1 2\nd 4 1 2 2"), 1)
  expect outcome.attempts[0].plan.size == 10
  expect outcome.chosen.method == "earliest first" and outcome.chosen.plan.size == 7
  expect outcome.is_optimal() and outcome.attempts.size == greedy.Order.all.size
}

test "the search improves on the best order, unless it's skipped" {
  sample = parse("a 5 1 0 2\nb 7 1 3 4\nc 3 1 2 3\nd 7 1 2 3\ne 4 1 4 5\nf 7 1 5 7")
  skipped = find_plan(sample, 0)
  expect skipped.chosen.plan.size == 18 and skipped.attempts.size == greedy.Order.all.size

  searched = find_plan(sample, 1)
  expect searched.chosen.method == "search 1" and searched.chosen.plan.size == 17
  expect searched.is_optimal()
}

// This test would run out of time if the search spent all of its effort.
test "the search stops at a bound that counts padding" {
  sample = parse("""
    a 39 8 0 2
    b 55 8 3 4
    c 23 8 2 3
    d 55 8 2 3
    e 31 8 4 5
    f 55 8 5 7
    """)

  outcome = find_plan(sample, u32.max_value())
  expect outcome.chosen.method == "search 1" and outcome.chosen.plan.size == 135
  expect outcome.is_optimal()
}

test "a plan that can't be beaten isn't called optimal if it's above the bound" {
  outcome = find_plan(parse("a 1 5 0 0\nb 1 5 0 0"), 1)
  expect outcome.chosen.plan.size == 6 and outcome.lower_bound() == 2
  expect not outcome.is_optimal()
}

test "a plan isn't called optimal if a less aligned buffer doesn't fit in the padding" {
  sample = parse("a 3 4 0 0\nb 3 4 0 0\nc 2 1 0 0")
  outcome = find_plan(sample, 1)
  expect outcome.chosen.plan.size == 9 and plain_rules.smallest_possible(sample.buffers) == 9
  expect outcome.lower_bound() == 8 and not outcome.is_optimal()
}

test "the search is skipped if only padding is left" {
  outcome = find_plan(parse("a 1 4 0 0\nb 1 4 0 0"), 1)
  expect outcome.chosen.plan.size == 5 and outcome.is_optimal()
  expect outcome.attempts.size == greedy.Order.all.size
}

test "nothing beats a plan that's called optimal" (first: Sketch, others: List<Sketch>) {
  sample = samples.of_sketches([first] + others.first_items(3))
  outcome = find_plan(sample, 0)
  best = plain_rules.smallest_possible(sample.buffers)
  expect outcome.chosen.plan.size >= best
  if outcome.is_optimal() { expect outcome.chosen.plan.size == best }
}

test "the search improves the plan around a pinned buffer" {
  list = "a 5 1 0 2\nb 7 1 3 4\nc 3 1 2 3\nd 7 1 2 3\ne 4 1 4 5\nf 7 1 5 7\nport 2 1 0 7 at 0"
  expect find_plan(parse(list), 0).chosen.plan.size == 20

  searched = find_plan(parse(list), 1)
  expect searched.chosen.plan.size == 19 and searched.is_optimal()
  expect searched.attempts.all(attempt => attempt.plan.offsets[6] == 0)
}

test "a lone chain among pins never gets more bytes than it needs at one shared offset" {
  sample = samples.lone_chain(each(0..12), 10, 1)
  expect find_plan(sample, 10).chosen.plan.size <= plain_rules.size_at_one_offset(sample.buffers, 1)
}

// Rows take the smaller scale, and sorted lists the larger.
test "a lone chain of any length needs no more than at one offset, with little work" (seed: u32) {
  scale = each(1, 1 << 32)
  sample = samples.lone_chain(seed, 60, scale)
  seated = seating.of(sample)
  greedy_plans = greedy_attempts(sample, seated)
  searcher = Searcher { pipeline: sample, seated, lower_bound: bound.lower_bound(sample) }
  searched = searcher.search_then_try_chains(smallest(greedy_plans).plan, 1_000)
  expect smallest(greedy_plans + searched).plan.size
    <= plain_rules.size_at_one_offset(sample.buffers, scale)
}

test "a chain in a larger pipeline is kept whole, and the searches go on from there" {
  var list = samples.list_of_buffers(samples.long_pipeline(each(0..3), 100, 20).buffers)
  list.add("header 8 1 0 0 at 0\nstatus 8 1 120 120 at 0\nframe0 100000 4 0 1\n")
  for id in 1..120 {
    list.add("frame{id} 100000 4 {id} {id + 1} overwrites frame{id - 1}\n")
  }

  sample = parse(list)
  whole = try chains.place_whole(sample, pipeline.max_bytes)
  outcome = find_plan(sample, 1)
  expect outcome.attempts.size == greedy.Order.all.size + search_count
  expect outcome.chosen.plan.size < whole.size < 105_000
}

test "a plan whose buffers are all pinned is optimal as it stands" (
  seed: u32,
  order: greedy.Order,
) {
  free = samples.varied(seed, 30, each(8, 50))
  existing = greedy.place_all(free, order)
  var buffers = copy free.buffers
  for id, edit buffer in buffers { buffer.pin = existing.offsets[id] }

  outcome = find_plan(samples.of_buffers(buffers), 1)
  expect outcome.is_optimal() and outcome.attempts.size == greedy.Order.all.size
  expect outcome.attempts.all(attempt => attempt.plan == existing)
}

test "an unsound plan stops the planner, even if it would have lost" {
  sample = parse("a 8 1 0 0\nb 8 1 0 0")
  unsound_seed = each(0..search_count)
  sim.allow_panics(1)
  expect tasks.isolated(() => attempt_each_seed(sample, seed => {
    if seed == unsound_seed {
      Plan { offsets: [0, 7], size: 99 }
    } else {
      Plan { offsets: [0, 8], size: 16 }
    }
  })) fails tasks.StopReport { .. }
}

// Near 4 GB, some of one list's plans fit in rows, and others have to use the sorted lists.
test "the attempts are the same with and without rows" (seed: u32) {
  sample = samples.near_size(seating.max_lane + each(0, 1), seed, 12, candidate => {
    smallest(greedy_attempts(candidate, none)).plan.size
  })

  seated = seating.of(sample)
  attempts = greedy_attempts(sample, seated)
  expect attempts == greedy_attempts(sample, none)

  start = smallest(attempts).plan
  with_rows = Searcher { pipeline: sample, seated, lower_bound: 0 }
  without_rows = Searcher { pipeline: sample, seated: none, lower_bound: 0 }
  expect with_rows.search_then_try_chains(start, 20_000)
    == without_rows.search_then_try_chains(start, 20_000)
}

type Trend = equal | rising | falling | alternating | empty | drawn

// A test counts CPU time in steps, so this limit is the same on every machine. Lists with drawn
// sizes take about two thirds of it.
test "the greedy orders take no longer for a long list whose sizes and lives are regular" {
  (trend, life, per_step) = (each(Trend.all), each(0, 1, 5), each(1, 3))
  var rng = random.new(0), list = ""
  for id in 0..20_000 {
    size = match trend {
      :equal => 100
      :rising => 100 + id
      :falling => 100_000 - id
      :alternating => 100 + id % 2
      :empty => 0
      :drawn => rng.below(1_000)
    }

    list.add("b{id} {size} 4 {id / per_step} {id / per_step + life}\n")
  }

  sample = parse(list)
  limits = tasks.Limits { cpu: :total(1200ms) }
  expect tasks.isolated(limits: limits, () => find_plan(sample, 0)) succeeds
}
