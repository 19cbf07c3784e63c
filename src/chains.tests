import ./pipeline { max_bytes }
import ./plain_rules
import ./reader { parse }
import ./samples { Sketch }

fn offsets_of(list: Str) -> List<Int> {
  found = place_whole(parse(list), max_bytes) else panic("any plan beats that")
  found.offsets.map(offset => Int(offset))
}

test "a chain takes the lowest gap that each of its buffers fits at its own steps" {
  pins = "low 2 1 0 0 at 0\nroof 1 1 0 0 at 6\nlate 9 1 2 2 at {each(10, 99)}\n"
  expect offsets_of("{pins}a 4 1 0 1\nb 8 1 1 2 overwrites a")[3..] == [2, 2]
}

test "a chain shares a pinned buffer's offset only if all that meet it may" {
  chain = "a 8 1 1 2 overwrites in\nb 8 1 2 3 overwrites a"
  expect offsets_of("in 8 1 0 1 at 4\n{chain}") == [4, 4, 4]
  expect offsets_of("in 8 1 0 1 at 4\nlate 1 1 3 3 at 11\n{chain}") == [4, 11, 12, 12]
}

test "an empty buffer stays at 0, and parts its chain" {
  list = """
    header 3 1 0 0 at 0
    a 8 1 0 1
    b 8 1 1 2 overwrites a
    off 0 64 2 3 overwrites b
    c 8 1 3 4 overwrites off
    """

  expect offsets_of(list) == [0, 3, 3, 0, 0]
}

test "an output takes its largest input, and an input goes to one output" {
  list = """
    small 2 1 0 1
    large 8 1 0 1
    x 8 1 1 2 overwrites small large
    y 2 1 1 2 overwrites small large
    """

  expect offsets_of(list) == [8, 0, 0, 8]
}

test "alignments whose common multiple is beyond any region leave only offset 0" {
  chain = "a 8 {(1 << 58) + 1} 0 1\nb 8 {1 << 58} 1 2 overwrites a\nc 8 7 2 3 overwrites b"
  expect offsets_of(chain) == [0, 0, 0]
  expect place_whole(parse("{chain}\nheader 1 1 0 0 at 0"), max_bytes) is none
}

fn expect_sound_and_smaller(sample: Pipeline) {
  found = place_whole(sample, max_bytes) else return
  expect plan.check(sample.buffers, found)
  if found.size == plain_rules.pinned_end(sample) { return }

  expect place_whole(sample, found.size) is none
  expect place_whole(sample, found.size + 1) == found
}

test "a plan of whole chains is sound, and is only given if it's smaller" (
  sketches: List<Sketch>,
  seed: u8,
) {
  expect_sound_and_smaller(samples.with_pins(samples.of_sketches(sketches), seed, each(0, 5)))
}

test "whole chains are sound and smaller at any magnitude, and in stages of tiles" (seed: u32) {
  free = each(samples.varied(seed, 60, 8), samples.varied(seed, 60, 50), samples.tiled(seed, 5, 16))
  expect_sound_and_smaller(samples.with_pins(free, seed, seed % 10))
}

test "whole chains are tried for any excess, unless they're very many and it's slight" {
  lone = List.filled_by(2_000, id => "b{id + 1} 0 1 {id + 1} {id + 2} overwrites b{id}\n")
  pins = List.filled_by(2_000, id => "p{id} 1 1 {id} {id} at 0\n")
  one_chain = parse("b0 8 1 0 1\n" + lone.join("") + pins.join("")).buffers
  expect are_worth_trying(one_chain, 1_001, 1_000) and not are_worth_trying(one_chain, 1_000, 1_000)

  many = parse(List.filled_by(1_001, id => "b{id} 8 1 {id} {id}\n").join("")).buffers
  expect are_worth_trying(many[..1_000], 1_001, 1_000)
  expect are_worth_trying(many, 1_051, 1_000) and not are_worth_trying(many, 1_050, 1_000)
}
