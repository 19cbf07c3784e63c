import ./plain_bound
import ./plain_rules
import ./reader { parse }
import ./samples { Sketch }

test "each order arranges the buffers in its own way" {
  sample = parse("""
    early   1 1 0 0
    long    1 1 1 50
    wide   10 1 1 20
    large  30 1 60 60
    busy   29 1 10 10
    """)

  expect arrange(sample, :largest) == [3, 4, 2, 0, 1]
  expect arrange(sample, :longest) == [1, 2, 3, 4, 0]
  expect arrange(sample, :area) == [2, 1, 3, 4, 0]
  expect arrange(sample, :busiest) == [4, 2, 1, 3, 0]
  expect arrange(sample, :earliest) == [0, 2, 1, 4, 3]
  expect arrange(sample, :bottom_up) == [1, 0, 3, 2, 4]
}

test "every order gives a sound plan" (sketches: List<Sketch>, order: Order) {
  sample = samples.of_sketches(sketches)
  expect plan.check(sample.buffers, place_all(sample, order))
}

test "the largest sizes and steps don't overflow a greedy order" {
  far = Int.max_value()
  sample = parse("a {1 << 59} 1 0 {far}\nb {1 << 57} {(1 << 58) + 1} {far} {far}")
  expect plan.check(sample.buffers, place_all(sample, each(Order.all)))
}

fn expect_same_in_rows(sample: Pipeline, order: Order) {
  expect place_all(sample, order, seating.of(sample)) == place_all(sample, order)
}

test "rows give the same plan as sorted lists" (sketches: List<Sketch>, order: Order) {
  // At the larger scale, some plans outgrow the lanes.
  expect_same_in_rows(samples.of_sketches(sketches, each(1, 1 << 28)), order)
}

test "rows and sorted lists agree in a long pipeline" {
  expect_same_in_rows(samples.long_pipeline(each(0..2), 300, each(3, 100)), each(Order.all))
}

test "rows and sorted lists agree at the very top of the lanes" {
  size = Int(seating.max_lane) - each(0..4)
  expect_same_in_rows(parse("a {size} 1 0 0\nb 2 {each(1, 3, 1 << 58)} 0 0"), each(Order.all))
}

test "rows and sorted lists agree at any size and alignment" (seed: u32, order: Order) {
  sample = samples.varied(seed, 60, each(8, 28, 32, 50))
  expect_same_in_rows(sample, order)
  expect plan.check(sample.buffers, place_all(sample, order))
}

fn near_the_top(seed: Int, order: Order, excess: Int) -> Pipeline {
  samples.near_size(seating.max_lane + excess, seed, 20, sample => place_all(sample, order).size)
}

test "rows and sorted lists agree in a region of about 4 GB" (seed: u32, order: Order) {
  expect_same_in_rows(near_the_top(seed, order, each(-1, 0, 1)), order)
}

// Rows that always gave up would agree with the sorted lists too.
test "rows answer up to their last byte, and give way just above it" {
  excess = each(0, 1)
  var exact_count = 0
  for seed in 0..60 {
    order = Order.all[seed % Order.all.size]
    sample = near_the_top(seed, order, excess)
    expected = place_all(sample, order)
    seated = seating.of(sample) else continue
    found = place_in_rows(sample, seated, arrange(sample, order))
    expect if expected.size <= seating.max_lane { found == expected } else { found is none }
    exact_count += Int(expected.size == seating.max_lane + excess)
  }

  expect exact_count >= 20
}

test "others lie below a pinned buffer, and use its bytes before and after" {
  sample = parse("""
    before 30 1 0 0
    below  10 1 1 2
    above  11 1 1 2
    pinned 10 1 1 2 at 10
    after  30 1 3 3
    """)

  expect place_all(sample, each(Order.all)) == Plan { offsets: [0, 0, 20, 10, 0], size: 31 }
}

test "a pinned buffer overwrites or is overwritten where both alignments are met" {
  order = each(Order.all)
  expect place_all(parse("a 8 4 0 1 at 4\nb 8 4 1 2 overwrites a"), order).offsets == [4, 4]
  expect place_all(parse("a 8 4 0 1\nb 8 4 1 2 at 4 overwrites a"), order).offsets == [4, 4]
  expect place_all(parse("a 8 4 0 1 at 4\nb 8 8 1 2 overwrites a"), order).offsets == [4, 16]
}

test "unpinned buffers keep their order, and go as low as they fit around the pins" (
  sketches: List<Sketch>,
  order: Order,
  seed: u8,
) {
  free = samples.of_sketches(sketches.first_items(20))
  sample = samples.with_pins(free, seed, each(2, 20))
  var offsets = sample.buffers.map(buffer => buffer.pin)
  for id in arrange(free, order) {
    var offset = 0
    while offsets[id] is none {
      is_free = every other, taken in offsets {
        not (taken is some(start) and plain_rules.clash(sample.buffers, id, offset, other, start))
      }

      if is_free { offsets[id] = offset } else { offset += sample.buffers[id].alignment }
    }
  }

  found = place_all(sample, order, seating.of(sample))
  expect found.offsets == offsets.filter_map(offset => offset)
  expect plan.check(sample.buffers, found)
}

test "rows and sorted lists agree on pins of any magnitude" (seed: u32, order: Order) {
  sample = samples.with_pins(samples.varied(seed, 60, each(8, 28, 30, 50)), seed, 10)
  expect_same_in_rows(sample, order)
  expect plan.check(sample.buffers, place_all(sample, order))
}

test "rows and sorted lists agree on a pin at the very top of the lanes" {
  offset = Int(seating.max_lane) - each(-1..4)
  expect_same_in_rows(parse("a 2 1 0 0 at {offset}\nb {offset - 1} 1 0 0\nc 2 1 0 0"), :largest)
}

// The plain version of arrange's keys. The highest goes first, and the second number breaks ties.
fn plain_priority(buffers: [Buffer], buffer: Buffer, order: Order) -> (i128, i128) {
  size = i128(buffer.size)
  steps = i128(buffer.last - buffer.first) + 1
  var peak = 0
  for other in buffers {
    if buffer.first <= other.first <= buffer.last {
      peak = max(peak, plain_bound.unit_load_at(buffers, 1, other.first))
    }
  }

  match order {
    :largest => (size, 0)
    :longest => (steps, size)
    :area => (steps * size, size)
    :busiest => (peak, size)
    :earliest => (-buffer.first, size)
    :bottom_up => (peak, steps)
  }
}

fn expect_plain_order(sample: Pipeline, order: Order) {
  priorities = sample.buffers.map(buffer => plain_priority(sample.buffers, buffer, order))
  var ids = copy sample.by_first
  ids.sort_with((a, b) => priorities[a] > priorities[b])
  if order is :bottom_up { ids = skyline.bottom_up(sample, ids) }
  expect arrange(sample, order) == ids
}

test "each order agrees with its plain version" (sketches: List<Sketch>, order: Order) {
  expect_plain_order(samples.of_sketches(sketches.first_items(30)), order)
}

test "each order agrees with its plain version at any magnitude" (seed: u32, order: Order) {
  expect_plain_order(samples.varied(seed, 20, each(8, 50)), order)
}

test "each order agrees with its plain version on more byte-steps than an Int holds" {
  far = Int.max_value()
  list = "a 3 1 0 {far}\nb {1 << 58} 1 5 {far}\nc 9 1 1 {1 << 61}\nd 5 1 2 {1 << 62}\ne 7 1 0 0"
  expect_plain_order(parse(list), each(Order.all))
}
