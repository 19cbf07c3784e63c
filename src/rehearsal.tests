import ./greedy
import ./pipeline { ByteCount }
import ./plain_rehearsal
import ./reader { parse }
import ./samples { Sketch }

fn run_at(list: Str, take offsets: List<ByteCount>) -> Int {
  run(parse(list), Plan { offsets, size: 1 << 50 })
}

test "every byte of a sound plan is read back once" {
  sample = samples.long_pipeline(each(0..3), 600, 20)
  found = greedy.place_all(sample, :largest)
  expect run(sample, found, each(100, window_bytes))
    == sample.buffers.sum(buffer => Int(buffer.size))
}

test "one shared byte is found, even at a window's edge" {
  size = each(1, 9, window_bytes, window_bytes + 1, 9 * window_bytes)
  expect run_at("a {size} 1 0 1\nb 8 1 1 2", [0, size]) == size + 8
  expect run_at("a {size} 1 0 1\nb 8 1 1 2", [0, size - 1]) fails Damage {
    id: 0,
    step: 1,
    address: size - 1,
  }
}

test "an output can overwrite its input exactly, but not at a shift" {
  list = "a 16 1 0 1\nb 12 1 1 2 overwrites a"
  expect run_at(list, [0, 0]) == 28
  expect run_at(list, [0, 4]) fails Damage { id: 0, step: 1, address: 4 }
}

test "the part of an input that its output doesn't cover is still protected" {
  list = "a 16 1 0 1\nb 8 1 1 2 overwrites a\nc 8 1 1 2"
  expect run_at(list, [0, 0, 8]) fails Damage { id: 0, step: 1, address: 8 }
}

test "a large gap between buffers costs no time or memory" {
  expect run_at("a 8 1 0 0\nb 8 1 0 0", [0, 1 << 49]) == 16
}

test "patterns tell buffers apart" {
  patterns = List.filled_by(5_000, id => pattern_of(id))
  expect Set.of(patterns).size == patterns.size
  for at in 0..8 {
    expect Set.of(patterns[..256].map(word => pattern_byte(word, at))).size == 256
  }
}

type Nudge { which: u8, offset: Int where 0 <= it <= 16 }

test "the run fails exactly when the proved check does" (
  sketches: List<Sketch>,
  nudges: List<Nudge>,
) {
  sample =
    samples.of_sketches(sketches.first_items(256).map(sketch => Sketch { ..sketch, alignment: 1 }))
  if sample.buffers.is_empty() { return }

  var moved = greedy.place_all(sample, :earliest)
  moved.size += 32
  for nudge in nudges.first_items(2) {
    moved.offsets[Int(nudge.which) % sample.buffers.size] = nudge.offset
  }

  passes = (run(sample, moved, 11) >= 0) catch _ { false }
  expect passes == plan.check(sample.buffers, moved)
}

test "damage is found in bytes that are read and overwritten at once" {
  size = 3 * block_bytes + 5
  address = each(0, 7, block_bytes - 1, block_bytes, 3 * block_bytes - 1, size - 1)
  list = "a {size} 1 0 2\nspeck 1 1 1 1\nb {size} 1 2 3 overwrites a"
  expect run_at(list, [0, size, 0]) == 2 * size + 1
  expect run_at(list, [0, address, 0]) fails Damage { id: 0, step: 2, address }
}

// Returns the sample with every size and offset `scale` times as large.
fn scaled(sketches: [Sketch], nudges: [Nudge], scale: Int) -> (Pipeline, Plan) {
  var found = greedy.place_all(samples.of_sketches(sketches), :earliest)
  for nudge in nudges {
    if found.offsets.is_empty() { break }
    found.offsets[Int(nudge.which) % sketches.size] = nudge.offset
  }

  offsets = found.offsets.map(offset => ByteCount(offset * scale))
  (samples.of_sketches(sketches, scale), Plan { offsets, size: (found.size + 32) * scale })
}

test "the run agrees with the plain version" (
  sketches: List<Sketch>,
  nudges: List<Nudge>,
  window: u16,
) {
  (sample, moved) = scaled(sketches.first_items(12), nudges.first_items(1), each(1, 301))
  window_size = 50 + Int(window)
  found = ("{run(sample, moved, window_size)}") catch damage { "{damage}" }
  expected = ("{plain_rehearsal.run(sample.buffers, moved, window_size)}") catch damage {
    "{damage}"
  }

  expect found == expected
}

test "the run agrees with the plain version if inputs are listed after their outputs" (
  seed: u32,
  nudges: List<Nudge>,
) {
  sample = samples.varied(seed, 12, each(3, 11))
  var moved = greedy.place_all(sample, :largest)
  for nudge in nudges.first_items(1) {
    // A buffer is moved onto another, or a little above it.
    id = Int(nudge.which) % sample.buffers.size
    onto = moved.offsets[Int(seed) % sample.buffers.size] + nudge.offset / 4
    moved.offsets[id] = onto.round_up(sample.buffers[id].alignment)
    moved.size = max(moved.size, moved.offsets[id] + sample.buffers[id].size)
  }

  found = ("{run(sample, moved, 1_500)}") catch damage { "{damage}" }
  expected = ("{plain_rehearsal.run(sample.buffers, moved, 1_500)}") catch damage { "{damage}" }
  expect found == expected
  expect (found == "{sample.buffers.sum(buffer => Int(buffer.size))}")
    == plan.check(sample.buffers, moved)
}
