import ./pipeline { parse }
import ./samples { Sketch }

test "each order arranges the buffers in its own way" {
  sample = parse("""
    early   1 1 0 0
    long    1 1 1 50
    wide   10 1 1 20
    large  30 1 60 60
    busy   29 1 10 10
    """)

  expect arrange(sample, :largest) == [3, 4, 2, 0, 1]
  expect arrange(sample, :longest) == [1, 2, 3, 4, 0]
  expect arrange(sample, :area) == [2, 1, 3, 4, 0]
  expect arrange(sample, :busiest) == [4, 2, 1, 3, 0]
  expect arrange(sample, :earliest) == [0, 2, 1, 4, 3]
  expect arrange(sample, :bottom_up) == [1, 0, 3, 2, 4]
}

test "every order gives a sound plan" (sketches: List<Sketch>, order: Order) {
  sample = samples.of_sketches(sketches)
  expect plan.check(sample.buffers, place_all(sample, order))
}

test "the largest sizes and steps don't overflow" {
  far = Int.max_value()
  sample = parse("a {1 << 59} 1 0 {far}\nb {1 << 57} {(1 << 58) + 1} {far} {far}")
  expect plan.check(sample.buffers, place_all(sample, each(Order.all)))
}
