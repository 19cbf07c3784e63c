import random
import ./samples

// Takes buffers for ledges of every width, and compares each with a look at all that are left.
test "the best buffer that lies within a ledge is taken" (seed: u32) {
  var rng = random.new(seed)
  count = [1, 2 * block_size, 4 * block_size, rng.between(1, 9 * block_size)][rng.below(4)]
  sample = samples.long_pipeline(seed, count, [1, 20, count][rng.below(3)])
  var preferred = copy sample.by_first
  match rng.below(3) {
    0 => {}
    1 => preferred.reverse()
    else => rng.shuffle(edit preferred)
  }

  var stones = Stones(sample, preferred), is_laid = List.filled(count, false)
  for _ in 0..300 {
    from = [0, rng.below(count)][rng.below(2)]
    to = [count, rng.between(from + 1, count)][rng.below(2)]
    expected = preferred.find_where(id => {
      not is_laid[id] and from <= sample.spans[id].from and sample.spans[id].to <= to
    })

    expect stones.take_best(Span { from, to }) == expected
    if expected is some(rank) { is_laid[preferred[rank]] = true }
  }
}
