// Pipelines for tests. Each generator makes buffers, which are written as a list and read back.
import random { Rng }
import ./pipeline { Buffer, Id, Pipeline }
import ./plain_rules { clash }
import ./reader

type Small = Int where 0 <= it <= 3

// The outline of a buffer. The ranges are narrow so that buffers often meet and tie.
pub data Sketch {
  size: Int where 0 <= it <= 12,
  alignment: Int where 1 <= it <= 4,
  first: Small,
  extra_steps: Small,
  overwrite_mask: u8,  // Bit n says whether it may overwrite the nth input that it could.
}

// The list that has these buffers.
pub fn list_of_buffers(buffers: [Buffer]) -> Text {
  var list = ""
  for buffer in buffers {
    list.add("{buffer.name} {buffer.size} {buffer.alignment} {buffer.first} {buffer.last}")
    if buffer.pin is some(offset) { list.add(" at {offset}") }
    if not buffer.overwrites.is_empty() { list.add(" overwrites") }
    for input in buffer.overwrites { list.add(" {buffers[input].name}") }
    list.add("\n")
  }

  list
}

fn of_list(list: Str) -> Pipeline {
  reader.parse(list) catch e { panic("{e.problem.message()}") }
}

pub fn of_buffers(buffers: [Buffer]) -> Pipeline { of_list(list_of_buffers(buffers)) }

fn shuffled(buffers: [Buffer], edit rng: Rng) -> Pipeline {
  list = list_of_buffers(buffers)
  var lines = list.lines()
  rng.shuffle(edit lines)
  of_list(lines.join("\n"))
}

pub fn of_sketches(sketches: [Sketch], scale: Int = 1) -> Pipeline {
  of_list(list_of(sketches, scale))
}

pub fn list_of(sketches: [Sketch], scale: Int = 1) -> Text {
  var buffers = List<Buffer>()
  for id, sketch in sketches {
    var overwrites = List<Id>(), mask = sketch.overwrite_mask
    for input_id, input in buffers {
      if not can_be_overwritten(input, sketch.first) { continue }
      if mask % 2 == 1 { overwrites.push(input_id) }
      mask /= 2
    }

    buffers.push(Buffer {
      name: "b{id}",
      size: sketch.size * scale,
      alignment: sketch.alignment,
      first: sketch.first,
      last: sketch.first + sketch.extra_steps,
      overwrites,
    })
  }

  list_of_buffers(buffers)
}

// Only a buffer that lives for several steps can be both an output and an input.
fn can_be_overwritten(input: Buffer, step: Int) -> Bool {
  input.last == step and (input.first < step or input.overwrites.is_empty())
}

// A pipeline in which a buffer starts at each step, and may often overwrite one that ends there.
pub fn long_pipeline(seed: Int, count: Size, longest_life: Size) -> Pipeline {
  var rng = random.new(seed), buffers = List<Buffer>(), ending_at = Map<Int, Id>()
  for id in 0..count {
    last = id + rng.between(1, longest_life)
    size = rng.below(200)
    alignment = [1, 3, 4, 16][rng.below(4)]
    var overwrites = List<Id>()
    if ending_at.get(id) is some(input) and rng.chance(0.5) { overwrites.push(input) }
    buffers.push(Buffer { name: "b{id}", size, alignment, first: id, last, overwrites })
    ending_at[last] = id
  }

  of_buffers(buffers)
}

// A pipeline of tiles. Each stage is one step, and may overwrite some or all of the one before it.
// Stages differ in how many tiles they have, and their tiles grow, shrink or are empty.
pub fn tiled(seed: Int, stage_count: Size, max_width: Size) -> Pipeline {
  var rng = random.new(seed), buffers = List<Buffer>(), previous_stage = List<Id>()
  share = [1.0, 1.0, 0.9, 0.3][rng.below(4)]
  for stage in 0..stage_count {
    width = [1, 3, rng.between(1, max_width), max_width, max_width][rng.below(5)]
    least = [0, 10, 1_000, 3_000, 100_000][rng.below(5)]
    spread = least * rng.below(3)
    alignment = [1, 4, 64, 256][rng.below(4)]
    for tile in 0..width {
      overwrites = previous_stage.filter(_ => rng.chance(share))
      size = least + rng.between(0, spread)
      name = "s{stage}t{tile}"
      buffers.push(Buffer { name, size, alignment, first: stage, last: stage + 1, overwrites })
    }

    previous_stage = List.filled_by(width, tile => Id(buffers.size - width + tile))
  }

  of_buffers(buffers)
}

// A few tables that outlive `count` steps. Some or all of those steps have a stair, which a pin or
// an alignment holds at a height of its own, and the tables fit between no two of the stairs. The
// steps may also have buffers that are empty, or that are free to move.
pub fn staircase(seed: Int, count: Size) -> Pipeline {
  floor = Buffer { name: "floor", size: 1 << 20, alignment: 1, first: 0, last: count, pin: 0 }
  var rng = random.new(seed), buffers: List<Buffer> = [floor]
  stair_count = [0, 31, count, count][rng.below(4)]
  is_pinned = rng.chance(0.4)
  var heights = List.filled_by(stair_count, stair => floor.size + stair * 128)
  if rng.chance(0.5) { heights.reverse() } else { rng.shuffle(edit heights) }
  for at, height in heights {
    step = at * count / stair_count
    var stair = Buffer { name: "stair{at}", size: 64, alignment: 1, first: step, last: step }
    if is_pinned { stair.pin = height } else { stair.alignment = height }
    buffers.push(stair)
  }

  size = [0, 64][rng.below(2)]
  for step in 0..count {
    buffers.push(Buffer { name: "filler{step}", size, alignment: 64, first: step, last: step })
  }

  for at in 0..rng.between(1, 6) {
    buffers.push(Buffer { name: "table{at}", size: 128 + at, alignment: 1, first: 0, last: count })
  }

  of_buffers(buffers)
}

// One chain of unpinned buffers, each of which may overwrite the one before, and otherwise only
// pinned ones. Those may overwrite its buffers or be overwritten by them too. Every size, alignment
// and pin is a multiple of `scale`.
pub fn lone_chain(seed: Int, max_length: Size, scale: Int) -> Pipeline {
  var rng = random.new(seed), buffers = List<Buffer>(), step = 0
  length = rng.between(1, [4, max_length][rng.below(2)])
  for id in 0..length {
    first = step
    step += rng.between(Int(0 < id < length - 1), 2)
    buffers.push(Buffer {
      name: "link{id}",
      size: [40, 40, 40, rng.below(41), rng.below(2)][rng.below(5)] * scale,
      alignment: [1, 1, 2, 3, 4, 8][rng.below(6)] * scale,
      first,
      last: step,
      overwrites: if id == 0 { [] } else { [id - 1] },
    })
  }

  for _ in 0..rng.below([4, 60][rng.below(2)]) {
    (id, first) = (buffers.size, rng.between(0, step))
    offset = [0, 0, 24, rng.below(100)][rng.below(4)] * scale
    buffers.push(Buffer {
      name: "pinned{id}",
      size: rng.between(1, [5, 40][rng.below(2)]) * scale,
      alignment: scale,
      first,
      last: first + [0, 1, rng.between(0, step)][rng.below(3)],
      pin: offset,
    })

    if any other in length..id { clash(buffers, id, offset, other, buffers[other].pin else 0) } {
      buffers.pop()
      continue
    }

    // Only a buffer that lives for several steps can be both an output and an input.
    for link in 0..length {
      if buffers[link].first == buffers[link].last or rng.chance(0.3) { continue }
      if buffers[link].last == first { buffers[id].overwrites.push(link) }
      if first < buffers[id].last == buffers[link].first { buffers[link].overwrites.push(id) }
    }
  }

  shuffled(buffers, edit rng)
}

// A pipeline that has what sketches lack: sizes and alignments of any magnitude up to `max_bits`,
// steps that are far apart, and inputs that are listed after their outputs.
pub fn varied(seed: Int, max_count: Size, max_bits: Size) -> Pipeline {
  var rng = random.new(seed), buffers = List<Buffer>()
  count = rng.between(1, max_count)
  step_count = rng.between(1, count)
  stride = [1, 1, 7, 1 << 50][rng.below(4)]
  alignment_bits = [0, min(max_bits, 6), max_bits][rng.below(3)]
  for id in 0..count {
    first = id * step_count / count * stride
    last = first + rng.below([2, 4, step_count][rng.below(3)]) * stride
    size = any_number(edit rng, max_bits)
    alignment = max(any_number(edit rng, alignment_bits), 1)
    var overwrites = List<Id>()
    for input_id, input in buffers {
      if can_be_overwritten(input, first) and rng.chance(0.4) { overwrites.push(input_id) }
    }

    buffers.push(Buffer { name: "b{id}", size, alignment, first, last, overwrites })
  }

  shuffled(buffers, edit rng)
}

// A varied pipeline on top of one more buffer, whose size brings the plan that `size_of` measures
// close to `target`. It often meets it exactly.
pub fn near_size(
  target: Int,
  seed: Int,
  max_count: Size,
  size_of: fn(Pipeline) -> Int,
) -> Pipeline {
  drawn = varied(seed, max_count, [4, 16, 28, 31][seed.floor_mod(4)])
  var floor_size = 0, sample = copy drawn
  for _ in 0..2 {
    floor_size = max(floor_size + target - size_of(sample), 0)
    sample = of_buffers(drawn.buffers + [lasting("floor", floor_size, 1)])
  }

  // Padding can leave the plan short. A lid's alignment puts it just above all the rest.
  size = size_of(sample)
  if not (0 < size < target) { return sample }
  of_buffers(sample.buffers + [lasting("lid", target - size, size)])
}

fn lasting(name: Str, size: Int, alignment: Int) -> Buffer {
  Buffer { name, size, alignment, first: 0, last: Int.max_value() }
}

// Favors the powers of two, and the numbers on each side of them.
fn any_number(edit rng: Rng, max_bits: Size) -> Int {
  power = 1 << max(rng.between(0, max_bits), rng.between(0, max_bits))
  [power, power, power - 1, power + 1, rng.below(power), rng.below(power)][rng.below(6)]
}

// The sample with up to `count` of its buffers pinned: on the floor, where a partner is, on top of
// another pinned buffer, or anywhere up to a few times the largest size.
pub fn with_pins(sample: Pipeline, seed: Int, count: Size) -> Pipeline {
  var buffers = copy sample.buffers, rng = random.new(seed), pinned = List<Int>()
  largest = buffers.map(buffer => buffer.size).max() else return sample
  for id in rng.sample(sample.by_first, min(count, buffers.size)) {
    var places: List<Int> = [0, rng.between(0, largest), rng.between(0, 4 * largest)]
    for other in pinned {
      start = buffers[other].pin else panic("it was pinned earlier")
      if buffers[id].overwrites.has(other) or buffers[other].overwrites.has(id) {
        places.push(start)
      }

      if other == pinned.last() { places.push(start + buffers[other].size) }
    }

    place = if buffers[id].size == 0 { 0 } else { places[rng.below(places.size)] }
    offset = place.round_up(buffers[id].alignment)
    if pinned.any(
      other => buffers[other].pin is some(start) and clash(buffers, id, offset, other, start)
    ) {
      continue
    }

    buffers[id].pin = offset
    pinned.push(id)
  }

  of_buffers(buffers)
}
