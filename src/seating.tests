import ./reader { parse }
import ./samples { Sketch }

fn ids_in(seating: Seating, guest: Guest, lanes: fn(Group) -> u16) -> List<Int> {
  var ids = List<Int>()
  for group in seating.groups_of(guest) {
    for lane in 0..row_size {
      if has_lane(lanes(group), lane) { ids.push(seating.guests[group.row * row_size + lane].id) }
    }
  }

  ids.sorted()
}

fn expect_plain_neighbors(sample: Pipeline) {
  buffers = sample.buffers
  seating = of(sample) else return
  for id, buffer in buffers {
    expect (seating.seats[id] is none) == (buffer.size == 0)
    guest = seating.guests[seating.seats[id] else continue]
    var neighbors = List<Int>(), partners = List<Int>()
    for other_id, other in buffers {
      if other.size == 0 or other.first > buffer.last or other.last < buffer.first { continue }
      neighbors.push(other_id)
      if buffer.overwrites.has(other_id) or other.overwrites.has(id) { partners.push(other_id) }
    }

    expect ids_in(seating, guest, group => group.neighbors) == neighbors
    expect ids_in(seating, guest, group => group.neighbors & ~group.strangers) == partners
    expect seating.partners_of(guest).map(seat => Int(seating.guests[seat].id)).sorted() == partners
  }
}

test "a buffer's groups hold those that share a step with it" (sketches: List<Sketch>) {
  expect_plain_neighbors(samples.of_sketches(sketches))
}

test "groups hold a buffer's neighbors with long gaps, and inputs listed after outputs" (
  seed: u32,
) {
  expect_plain_neighbors(samples.varied(seed, 100, 31))
}

test "groups hold a buffer's neighbors across many rows and tiers" {
  sample = samples.long_pipeline(each(0..2), 200, each(3, 40, 100))
  expect of(sample) is not none
  expect_plain_neighbors(sample)
}

fn crowded(count: Size, alive: Size) -> Pipeline {
  parse(List.filled_by(count, id => "b{id} 1 1 {id} {id + alive - 1}").join("\n"))
}

test "a pipeline that's too crowded or too large for rows gets no seating" {
  (count, alive) = each((100, 64), (800, 100), (2_000, 128))
  expect of(crowded(count, alive)) is not none and of(crowded(count, alive + 1)) is none
  expect of(parse("a {max_lane} 1 0 0")) is not none and of(parse("a {1 << 32} 1 0 0")) is none
}

fn with_pinned(count: Size) -> Pipeline {
  parse(List.filled_by(count, id => "b{id} 1 1 {id} {id} at 0").join("\n"))
}

test "a pipeline with many pins gets no seating" {
  expect of(with_pinned(32)) is not none and of(with_pinned(33)) is none
}

// A buffer that may overwrite this many inputs, and be overwritten by this many outputs.
fn with_partners(input_count: Size, output_count: Size) -> Pipeline {
  inputs = List.filled_by(input_count, id => "in{id}")
  lines = inputs.map(name => "{name} 1 1 0 1")
    + ["middle 1 1 1 2 overwrites {inputs.join(" ")}"]
    + List.filled_by(output_count, id => "out{id} 1 1 2 3 overwrites middle")
  parse(lines.join("\n"))
}

test "a pipeline in which a buffer has too many partners gets no seating" {
  (inputs, outputs) = each((32, 0), (16, 16), (1, 31))
  expect of(with_partners(inputs, outputs)) is not none
  expect of(with_partners(inputs, outputs + 1)) is none
}
