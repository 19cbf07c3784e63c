import random
import ./layout { Layout }
import ./samples { Sketch }

// Places the buffers at random multiples of `spacing`, since only their order matters here.
fn expect_plain_picks(sample: Pipeline, seed: Int, levels: Int, spacing: Int) {
  seated = seating.of(sample) else return
  eras = Eras(sample, seated)
  var picker = Picker(seated, eras), rows = Board(seated), lists = Layout(sample)
  var rng = random.new(seed), order = copy sample.by_first, chosen = List<Seat>()
  rng.shuffle(edit order)
  for id in order {
    seat = seated.seats[id] else continue
    start = u32(rng.below(levels) * spacing)
    lists.place(id, start)
    rows.place(seat, start, start + seated.guests[seat].size)
    picker.note_placed(seat)
  }

  for id in order.first_items(20) {
    center = seated.seats[id] else continue
    alive = lists.alive_with(id)
    expect eras.lives[center].slots_to_scan == lists.slots_to_scan(id)
    expect seated.guests[center].neighbor_count == alive.size

    picker.all(rows, center, edit chosen)
    expect chosen.map(seat => Int(seated.guests[seat].id)) == alive.map(slot => Int(slot.id))

    for index in [0, rng.below(alive.size), alive.size - 1] {
      expect picker.neighbor_at(rows, center, index) == seated.seats[alive[index].id]
    }

    level = alive[rng.below(alive.size)].start
    count = rng.between(1, min(alive.size, 40))
    picker.nearest(rows, center, u32(level), count, edit chosen)
    expected = alive.sorted_by(slot => (slot.start - level).abs()).map(slot => Int(slot.id))
    expect chosen.map(seat => Int(seated.guests[seat].id)) == expected[..count]
  }
}

test "neighbors are picked as if from a layout's list" (sketches: List<Sketch>, seed: u8) {
  expect_plain_picks(samples.of_sketches(sketches), seed, 4, 1)
}

test "neighbors are picked as in a layout across many eras, whether offsets tie or are far apart" {
  sample = samples.long_pipeline(0, 300, each(3, 100))
  levels = each(2, 5, 1_000)
  expect_plain_picks(sample, levels, levels, each(1, (max_lane - 200) / (levels - 1)))
}
