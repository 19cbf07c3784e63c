// The buffers that the mason of skyline.stet has yet to lay. It finds the best one for a ledge.
//
// If the mason works his way along a ledge, as he does when the buffers tie, a look at all that's
// left of it for each stone would take quadratic time. So a tree keeps the best of each stretch.
import ./pipeline { Id, Pipeline, Span }

// The rank of a buffer that has been laid.
const laid = Int.max_value()

// A look at each buffer of a block this long costs less than more levels of the tree would.
const block_size = 128

// A buffer's rank is its place in the order of preference, so the lowest is the best. Its position
// is its place in the order of first steps.
pub type Stones {
  ranks: List<Int>,       // By position.
  ends: List<Int>,        // By position.
  positions: List<Size>,  // By rank.

  // The best rank under each node. Node n's children are 2n and 2n + 1, and each leaf is a block.
  bests: List<Int>,
}

pub fn Stones.new(pipeline: Pipeline, preferred: [Id]) -> Stones {
  var by_id = List.filled(preferred.size, Size(0)), leaf_count = 1
  for position, id in pipeline.by_first { by_id[id] = position }
  while leaf_count * block_size < preferred.size { leaf_count *= 2 }

  var stones = Stones {
    ranks: List.filled(leaf_count * block_size, laid),
    ends: pipeline.by_first.map(id => Int(pipeline.spans[id].to)),
    positions: preferred.map(id => by_id[id]),
    bests: List.filled(2 * leaf_count, laid),
  }

  for rank, position in stones.positions { stones.ranks[position] = rank }
  for block in 0..leaf_count { stones.update(block) }
  stones
}

// Removes the best of the buffers whose spans lie within the ledge, and returns its rank.
pub fn Stones.take_best(edit self, ledge: Span) -> Int? {
  rank = if ledge.to - ledge.from <= 2 * block_size {
    @best_among(ledge.from, ledge.to, ledge.to)
  } else {
    @best_under(1, Span { from: 0, to: @ranks.size }, ledge, laid)
  }

  if rank == laid { return none }

  position = @positions[rank]
  @ranks[position] = laid
  if @bests[@leaf_of(position / block_size)] == rank { @update(position / block_size) }
  rank
}

// Returns the best rank that fits among a node's positions, or `to_beat` if that's better.
fn Stones.best_under(self, node: Int, stretch: Span, ledge: Span, to_beat: Int) -> Int {
  (from, to) = (max(stretch.from, ledge.from), min(stretch.to, ledge.to))
  rank = @bests[node]
  if from >= to or rank >= to_beat { return to_beat }

  position = @positions[rank]
  if position >= ledge.from and @ends[position] <= ledge.to { return rank }
  if node >= @leaf_of(0) { return min(to_beat, @best_among(from, to, ledge.to)) }

  middle = (stretch.from + stretch.to) / 2
  on_the_left = @best_under(2 * node, Span { ..stretch, to: middle }, ledge, to_beat)
  @best_under(2 * node + 1, Span { ..stretch, from: middle }, ledge, on_the_left)
}

// Returns the best rank among the buffers at these positions that end by `limit`.
simd fn Stones.best_among(self, from: Size, to: Size, limit: Int) -> Int {
  ends = @ends[from..to]
  var best = laid
  for at, rank in @ranks[from..to] {
    best = min(best, if ends[at] <= limit { rank } else { laid })
  }

  best
}

fn Stones.leaf_of(self, block: Int) -> Int { @bests.size / 2 + block }

// Brings a block's leaf up to date, and the nodes above it.
simd fn Stones.update(edit self, block: Int) {
  var best = laid, node = @leaf_of(block)
  for rank in @ranks[block * block_size..(block + 1) * block_size] { best = min(best, rank) }

  @bests[node] = best
  while node > 1 {
    node /= 2
    @bests[node] = min(@bests[2 * node], @bests[2 * node + 1])
  }
}
