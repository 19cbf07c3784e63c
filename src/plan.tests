import ./reader { parse }

fn accepts(list: Str, take offsets: List<ByteCount>, size: ByteCount = 99) -> Bool {
  check(parse(list).buffers, Plan { offsets, size })
}

test "buffers that share a step can touch, but can't overlap" {
  list = "a 8 1 0 1\nb 8 1 1 2"
  expect accepts(list, [0, 8]) and accepts(list, [8, 0])
  expect not accepts(list, [0, 7]) and not accepts(list, [7, 0]) and not accepts(list, [0, 0])
}

expect accepts("a 8 1 0 1\nb 8 1 2 3", [0, 0])
expect accepts("a 8 1 0 1\nempty 0 1 0 1", [0, 4])

test "a long life is compared with every buffer that starts during it" {
  expect not accepts("c 8 1 9 9\nb 8 1 1 1\na 8 1 0 9", [0, 8, 0])
}

test "an output overwrites its input exactly, or not at all" {
  list = "a 8 1 0 1\nb 4 1 1 2 overwrites a"
  expect accepts(list, [0, 0]) and accepts(list, [0, 8]) and not accepts(list, [0, 4])
}

test "two outputs can't both overwrite one input" {
  expect not accepts("a 8 1 0 1\nb 4 1 1 2 overwrites a\nc 4 1 1 2 overwrites a", [0, 0, 0])
}

test "every buffer has an aligned offset inside the region" {
  list = "a 8 3 0 0"
  expect accepts(list, [6], size: 14)
  expect not accepts(list, [4]) and not accepts(list, [6], size: 13) and not accepts(list, [])
}

test "a pinned buffer is at its offset" {
  list = "a 8 1 0 0 at 4"
  expect accepts(list, [4]) and not accepts(list, [0]) and not accepts(list, [5])
}
