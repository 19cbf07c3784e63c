// Pipelines for tests.
import random { Rng }
import ./pipeline { Buffer, Pipeline }
import ./plain_rules { clash }
import ./reader

type Small = Int where 0 <= it <= 3

// The outline of a buffer. The ranges are narrow so that buffers often meet and tie.
pub data Sketch {
  size: Int where 0 <= it <= 12,
  alignment: Int where 1 <= it <= 4,
  first: Small,
  extra_steps: Small,
  overwrite_mask: u8,  // Bit n says whether it may overwrite the nth input that it could.
}

pub fn of_sketches(sketches: [Sketch], scale: Int = 1) -> Pipeline {
  reader.parse(list_of(sketches, scale)) catch e { panic("{e.problem.message()}") }
}

pub fn list_of(sketches: [Sketch], scale: Int = 1) -> Text {
  var list = "", is_output = List<Bool>()
  for id, sketch in sketches {
    last = sketch.first + sketch.extra_steps
    list.add("b{id} {sketch.size * scale} {sketch.alignment} {sketch.first} {last}")

    var inputs = "", mask = sketch.overwrite_mask
    for input_id, input in sketches[..id] {
      if input.first + input.extra_steps != sketch.first { continue }
      if input.extra_steps == 0 and is_output[input_id] { continue }
      if mask % 2 == 1 { inputs.add(" b{input_id}") }
      mask /= 2
    }

    is_output.push(not inputs.is_empty())
    list.add(if inputs.is_empty() { "\n" } else { " overwrites{inputs}\n" })
  }

  list
}

// A pipeline in which a buffer starts at each step, and may often overwrite one that ends there.
pub fn long_pipeline(seed: Int, count: Size, longest_life: Size) -> Pipeline {
  var rng = random.new(seed), list = "", ending_at = Map<Int, Int>()
  for id in 0..count {
    last = id + rng.between(1, longest_life)
    list.add("b{id} {rng.below(200)} {[1, 3, 4, 16][rng.below(4)]} {id} {last}")
    if ending_at.get(id) is some(input) and rng.chance(0.5) { list.add(" overwrites b{input}") }
    list.add("\n")
    ending_at[last] = id
  }

  reader.parse(list) catch e { panic("{e.problem.message()}") }
}

// A pipeline of tiles. Each stage is one step, and may overwrite some or all of the one before it.
// Stages differ in how many tiles they have, and their tiles grow, shrink or are empty.
pub fn tiled(seed: Int, stage_count: Size, max_width: Size) -> Pipeline {
  var rng = random.new(seed), lines = List<Text>(), before = 0
  share = [1.0, 1.0, 0.9, 0.3][rng.below(4)]
  for stage in 0..stage_count {
    width = [1, 3, rng.between(1, max_width), max_width, max_width][rng.below(5)]
    least = [0, 10, 1_000, 3_000, 100_000][rng.below(5)]
    spread = least * rng.below(3)
    alignment = [1, 4, 64, 256][rng.below(4)]
    for tile in 0..width {
      var inputs = ""
      for input in 0..before {
        if rng.chance(share) { inputs.add(" s{stage - 1}t{input}") }
      }

      size = least + rng.between(0, spread)
      overwrites = if inputs.is_empty() { "" } else { " overwrites{inputs}" }
      lines.push("s{stage}t{tile} {size} {alignment} {stage} {stage + 1}{overwrites}")
    }

    before = width
  }

  of_lines(lines)
}

// A few tables that outlive `count` steps. Some or all of those steps have a stair, which a pin or
// an alignment holds at a height of its own, and the tables fit between no two of the stairs. The
// steps may also have buffers that are empty, or that are free to move.
pub fn staircase(seed: Int, count: Size) -> Pipeline {
  var rng = random.new(seed), floor = 1 << 20
  var lines: List<Text> = ["floor {floor} 1 0 {count} at 0"]
  stair_count = [0, 31, count, count][rng.below(4)]
  is_pinned = rng.chance(0.4)
  var heights = List.filled_by(stair_count, stair => floor + stair * 128)
  if rng.chance(0.5) { heights.reverse() } else { rng.shuffle(edit heights) }
  for stair, height in heights {
    step = stair * count / stair_count
    holder = if is_pinned { "1 {step} {step} at {height}" } else { "{height} {step} {step}" }
    lines.push("stair{stair} 64 {holder}")
  }

  filler_size = [0, 64][rng.below(2)]
  for step in 0..count { lines.push("filler{step} {filler_size} 64 {step} {step}") }
  for table in 0..rng.between(1, 6) { lines.push("table{table} {128 + table} 1 0 {count}") }
  of_lines(lines)
}

// One chain of unpinned buffers, each of which may overwrite the one before, and otherwise only
// pinned ones. Those may overwrite its buffers or be overwritten by them too. Every size, alignment
// and pin is a multiple of `scale`.
pub fn lone_chain(seed: Int, max_length: Size, scale: Int) -> Pipeline {
  var rng = random.new(seed), buffers = List<Buffer>(), step = 0
  length = rng.between(1, [4, max_length][rng.below(2)])
  for id in 0..length {
    first = step
    step += rng.between(Int(0 < id < length - 1), 2)
    buffers.push(Buffer {
      name: "link{id}",
      size: [40, 40, 40, rng.below(41), rng.below(2)][rng.below(5)] * scale,
      alignment: [1, 1, 2, 3, 4, 8][rng.below(6)] * scale,
      first,
      last: step,
      overwrites: if id == 0 { [] } else { [id - 1] },
    })
  }

  for _ in 0..rng.below([4, 60][rng.below(2)]) {
    (id, first) = (buffers.size, rng.between(0, step))
    offset = [0, 0, 24, rng.below(100)][rng.below(4)] * scale
    buffers.push(Buffer {
      name: "pinned{id}",
      size: rng.between(1, [5, 40][rng.below(2)]) * scale,
      alignment: scale,
      first,
      last: first + [0, 1, rng.between(0, step)][rng.below(3)],
      pin: offset,
    })

    if any other in length..id { clash(buffers, id, offset, other, buffers[other].pin else 0) } {
      buffers.pop()
      continue
    }

    // Only a buffer that lives for several steps can be both an output and an input.
    for link in 0..length {
      if buffers[link].first == buffers[link].last or rng.chance(0.3) { continue }
      if buffers[link].last == first { buffers[id].overwrites.push(link) }
      if first < buffers[id].last == buffers[link].first { buffers[link].overwrites.push(id) }
    }
  }

  var lines = list_of_buffers(buffers).lines().map(line => "{line}")
  rng.shuffle(edit lines)
  of_lines(lines)
}

// A pipeline that has what sketches lack: sizes and alignments of any magnitude up to `max_bits`,
// steps that are far apart, and inputs that are listed after their outputs.
pub fn varied(seed: Int, max_count: Size, max_bits: Size) -> Pipeline {
  of_lines(varied_lines(seed, max_count, max_bits))
}

// A varied pipeline on top of one more buffer, whose size brings the plan that `size_of` measures
// close to `target`. It often meets it exactly.
pub fn near_size(
  target: Int,
  seed: Int,
  max_count: Size,
  size_of: fn(Pipeline) -> Int,
) -> Pipeline {
  lines = varied_lines(seed, max_count, [4, 16, 28, 31][seed.floor_mod(4)])
  var floor_size = 0, sample = of_lines(lines)
  for _ in 0..2 {
    floor_size = max(floor_size + target - size_of(sample), 0)
    sample = of_lines(lines + [lasting("floor", floor_size, 1)])
  }

  // Padding can leave the plan short. A lid's alignment puts it just above all the rest.
  size = size_of(sample)
  if not (0 < size < target) { return sample }
  of_lines(lines + [lasting("floor", floor_size, 1), lasting("lid", target - size, size)])
}

fn lasting(name: Str, size: Int, alignment: Int) -> Text {
  "{name} {size} {alignment} 0 {Int.max_value()}"
}

fn of_lines(lines: [Text]) -> Pipeline {
  reader.parse(lines.join("\n")) catch e { panic("{e.problem.message()}") }
}

fn varied_lines(seed: Int, max_count: Size, max_bits: Size) -> List<Text> {
  var rng = random.new(seed), lines = List<Text>(), can_be_input = List<(Int, Int)>()
  count = rng.between(1, max_count)
  step_count = rng.between(1, count)
  stride = [1, 1, 7, 1 << 50][rng.below(4)]
  alignment_bits = [0, min(max_bits, 6), max_bits][rng.below(3)]
  for id in 0..count {
    first = id * step_count / count
    last = first + rng.below([2, 4, step_count][rng.below(3)])
    size = any_number(edit rng, max_bits)
    alignment = max(any_number(edit rng, alignment_bits), 1)
    var inputs = ""
    for (input, its_last) in can_be_input {
      if its_last == first and rng.chance(0.4) { inputs.add(" b{input}") }
    }

    if inputs.is_empty() or first < last { can_be_input.push((id, last)) }
    overwrites = if inputs.is_empty() { "" } else { " overwrites{inputs}" }
    lines.push("b{id} {size} {alignment} {first * stride} {last * stride}{overwrites}")
  }

  rng.shuffle(edit lines)
  lines
}

// Favors the powers of two, and the numbers on each side of them.
fn any_number(edit rng: Rng, max_bits: Size) -> Int {
  power = 1 << max(rng.between(0, max_bits), rng.between(0, max_bits))
  [power, power, power - 1, power + 1, rng.below(power), rng.below(power)][rng.below(6)]
}

// The sample with up to `count` of its buffers pinned: on the floor, where a partner is, on top of
// another pinned buffer, or anywhere up to a few times the largest size.
pub fn with_pins(sample: Pipeline, seed: Int, count: Size) -> Pipeline {
  var buffers = copy sample.buffers, rng = random.new(seed), pinned = List<Int>()
  largest = buffers.map(buffer => buffer.size).max() else return sample
  for id in rng.sample(sample.by_first, min(count, buffers.size)) {
    var places: List<Int> = [0, rng.between(0, largest), rng.between(0, 4 * largest)]
    for other in pinned {
      start = buffers[other].pin else panic("it was pinned earlier")
      if buffers[id].overwrites.has(other) or buffers[other].overwrites.has(id) {
        places.push(start)
      }

      if other == pinned.last() { places.push(start + buffers[other].size) }
    }

    place = if buffers[id].size == 0 { 0 } else { places[rng.below(places.size)] }
    offset = place.round_up(buffers[id].alignment)
    if pinned.any(
      other => buffers[other].pin is some(start) and clash(buffers, id, offset, other, start)
    ) {
      continue
    }

    buffers[id].pin = offset
    pinned.push(id)
  }

  of_lines([list_of_buffers(buffers)])
}

// The list that has these buffers.
pub fn list_of_buffers(buffers: [Buffer]) -> Text {
  var list = ""
  for buffer in buffers {
    list.add("{buffer.name} {buffer.size} {buffer.alignment} {buffer.first} {buffer.last}")
    if buffer.pin is some(offset) { list.add(" at {offset}") }
    if not buffer.overwrites.is_empty() { list.add(" overwrites") }
    for input in buffer.overwrites { list.add(" {buffers[input].name}") }
    list.add("\n")
  }

  list
}
