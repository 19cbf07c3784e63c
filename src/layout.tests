import random
import ./plain_rules
import ./reader { parse }
import ./samples { Sketch }

// The plain version of lowest_offset, which tries each aligned offset against each placed buffer.
fn plain_lowest_offset(buffers: [Buffer], offsets: [ByteCount?], id: Id) -> Int {
  var offset = 0, other = 0
  while other < buffers.size {
    if offsets[other] is some(taken) and plain_rules.clash(buffers, id, offset, other, taken) {
      offset += buffers[id].alignment
      other = 0
    } else {
      other += 1
    }
  }

  offset
}

// The same for buffers that are too large to step through. It only tries the floor, and the first
// aligned offsets from each placed buffer's start and end.
fn lowest_edge(buffers: [Buffer], offsets: [ByteCount?], id: Id) -> Int {
  var edges: List<Int> = [0]
  for other, offset in offsets {
    if offset is some(taken) { edges.extend([Int(taken), taken + buffers[other].size]) }
  }

  for offset in edges.map(edge => edge.round_up(buffers[id].alignment)).sorted() {
    is_free = every other, taken in offsets {
      not (taken is some(start) and plain_rules.clash(buffers, id, offset, other, start))
    }

    if is_free { return offset }
  }

  panic("there's room above the highest buffer")
}

// Places the buffers in a random order, and then lifts half of them out and places them again.
fn expect_plain_offsets(sample: Pipeline, seed: Int, is_small: Bool = true) {
  buffers = sample.buffers
  var layout = Layout(sample)
  var order = pipeline.ids_by(sample.buffers, _ => 0)
  var rng = random.new(seed)
  for count in [order.size, order.size / 2] {
    rng.shuffle(edit order)
    for id in order[..count] {
      if layout.offsets[id] is not none { layout.remove(id) }
    }

    for id in order[..count] {
      offset = layout.lowest_offset(id)
      expect offset == lowest_edge(buffers, layout.offsets, id)
      if is_small {
        expect offset == plain_lowest_offset(buffers, layout.offsets, id)
      }

      layout.place(id, offset)
    }

    expect plan.check(buffers, layout.plan())
  }

  for id, buffer in buffers {
    alive = order.filter(other => {
      buffers[other].size > 0
        and buffers[other].first <= buffer.last
        and buffer.first <= buffers[other].last
    })

    expect layout.alive_with(id).map(slot => slot.id).sorted() == alive.sorted()
  }
}

fn plan_in_list_order(list: Str) -> Plan {
  var layout = Layout(parse(list))
  for id in 0..layout.items.size { layout.place(id, layout.lowest_offset(id)) }
  layout.plan()
}

test "a buffer takes the lowest gap that's still wide enough once it's aligned" {
  list = "a 3 1 0 1\ngap 6 1 0 0\nb 2 1 0 1\nwide 6 4 1 1\nfits 5 4 1 1"
  expect plan_in_list_order(list) == Plan { offsets: [0, 3, 9, 12, 4], size: 18 }
}

test "an output takes its input's offset only if that meets its own alignment" {
  start = "low 2 1 0 2\nin 8 2 0 1\n"
  expect plan_in_list_order("{start}out 8 2 1 2 overwrites in").offsets == [0, 2, 2]
  expect plan_in_list_order("{start}out 8 4 1 2 overwrites in").offsets == [0, 2, 12]
}

test "the lowest offset agrees with the plain version" (sketches: List<Sketch>, seed: u8) {
  expect_plain_offsets(samples.of_sketches(sketches), seed)
}

test "the lowest offset agrees with the plain version at any magnitude" (seed: u32) {
  expect_plain_offsets(samples.varied(seed, 40, each(8, 50)), seed, is_small: false)
}

test "the lowest offset agrees with the plain version across many eras" {
  seed = each(0..4)
  sample = samples.long_pipeline(seed, 100, each(3, 40))
  expect era_starts(sample).size > 3
  expect_plain_offsets(sample, seed)
}
