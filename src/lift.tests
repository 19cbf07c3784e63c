import random
import ./greedy
import ./layout { Layout }
import ./pipeline { Pipeline }
import ./samples { Sketch }

// Lifts random buffers many times over, and keeps the result whenever it fits under a random top.
fn expect_plain_drops(sample: Pipeline, seed: Int) {
  seated = seating.of(sample) else return
  eras = Eras(sample, seated)
  start = greedy.place_all(sample, :largest)
  var rows = Board.of_plan(seated, start), lift = Lift(seated, eras)
  var lists = Layout(sample), rng = random.new(seed)
  for id, offset in start.offsets { lists.place(id, offset) }

  ids = sample.by_first.filter(id => sample.buffers[id].size > 0)
  if ids.is_empty() { return }
  for _ in 0..40 {
    lifted = rng.sample(ids, rng.between(1, [3, capacity][rng.below(2)]))
    top = rows.size() + u32([1, 1_000][rng.below(2)])
    var tried = copy lists, slots_scanned = 0, is_kept = true
    for id in lifted { tried.remove(id) }
    for id in lifted {
      slots_scanned += tried.slots_to_scan(id)
      tried.place(id, tried.lowest_offset(id))
      is_kept = tried.slot(id).end < top
      if not is_kept { break }
    }

    outcome = lift.try_order(edit rows, lifted.filter_map(id => seated.seats[id]), top)
    expect outcome.is_kept == is_kept and outcome.slots_scanned == slots_scanned
    if is_kept { lists = tried }
    expect rows.plan(seated) == lists.plan()
  }
}

test "lifted buffers land where a layout would put them" (sketches: List<Sketch>, seed: u8) {
  expect_plain_drops(samples.of_sketches(sketches.first_items(20)), seed)
}

test "lifted buffers land as in a layout, at any size and alignment" (seed: u32) {
  expect_plain_drops(samples.varied(seed, 40, each(8, 24)), seed)
}

// Each of the 40 lifts may raise the top by 1,000 bytes, and it has to stay in a lane.
test "lifted buffers land as in a layout, in a region of nearly 4 GB" (seed: u32) {
  sample = samples.near_size(max_lane - 50_000, seed, 30, candidate => {
    greedy.place_all(candidate, :largest).size
  })

  if greedy.place_all(sample, :largest).size > max_lane - 50_000 { return }
  expect_plain_drops(sample, seed)
}

test "lifted buffers land as in a layout, in a long pipeline" {
  seed = each(0..3)
  expect_plain_drops(samples.long_pipeline(seed, 100, each(3, 40)), seed)
}
