// The plain version of skyline, which always builds on the lowest ledge of all.
import ./pipeline { Id, Pipeline }

// Time is counted in buffers here: a step's position is how many buffers started before it.
type Ledge { height: Int, start: Size, end: Size }
Ledge is Ordered

// A ledge that's in the heap but not in the lists has since been merged into a wider one.
type Skyline { starting_at: List<Ledge?>, ending_at: List<Ledge?>, by_height: Heap<Ledge> }

// A buffer that hasn't been laid yet. One that has keeps its position, and never fits again.
type Stone { rank: Size, end: Int }

const laid = Int.max_value()

// Of the buffers that fit on a ledge, it takes the one that comes first in `preferred`.
pub fn bottom_up(pipeline: Pipeline, preferred: [Id]) -> List<Id> {
  buffers = pipeline.buffers
  by_first = pipeline.by_first
  firsts = by_first.map(id => buffers[id].first)
  var ranks = List.filled(buffers.size, Size(0))
  for rank, id in preferred { ranks[id] = rank }
  var stones = by_first.map(id => Stone {
    rank: ranks[id],
    end: firsts.partition_point(first => first <= buffers[id].last),
  })

  var skyline = Skyline(buffers.size), order = List<Id>()
  while order.size < buffers.size {
    ledge = skyline.take_lowest()
    at = best_fit(stones, ledge) else {
      skyline.add(Ledge { ..ledge, height: skyline.lower_side(ledge) })
      continue
    }

    id = by_first[at]
    start = firsts.partition_point(first => first < buffers[id].first)
    end = replace(edit stones[at].end, laid)
    skyline.add(Ledge { ..ledge, end: start })
    skyline.add(Ledge { ..ledge, start: end })
    skyline.add(Ledge { height: ledge.height + buffers[id].size, start, end })
    order.push(id)
  }

  order
}

fn best_fit(stones: [Stone], ledge: Ledge) -> Size? {
  var best: Size? = none, best_rank = stones.size
  for at in ledge.start..ledge.end {
    if stones[at].rank < best_rank and stones[at].end <= ledge.end {
      best = at
      best_rank = stones[at].rank
    }
  }

  best
}

fn Skyline.new(width: Size) -> Skyline {
  no_ledges: List<Ledge?> = List.filled(width + 1, none)
  var skyline = Skyline { starting_at: no_ledges, ending_at: no_ledges, by_height: Heap() }
  skyline.add(Ledge { height: 0, start: 0, end: width })
  skyline
}

// Fills a gap in the skyline, and merges the ledge with any neighbor of the same height.
fn Skyline.add(edit self, take ledge: Ledge) {
  if ledge.start == ledge.end { return }
  if @ending_at[ledge.start] is some(left) and left.height == ledge.height {
    @remove(left)
    ledge.start = left.start
  }

  if @starting_at[ledge.end] is some(right) and right.height == ledge.height {
    @remove(right)
    ledge.end = right.end
  }

  @starting_at[ledge.start] = ledge
  @ending_at[ledge.end] = ledge
  @by_height.push(ledge, (a, b) => a < b)
}

fn Skyline.remove(edit self, ledge: Ledge) {
  @starting_at[ledge.start] = none
  @ending_at[ledge.end] = none
}

fn Skyline.take_lowest(edit self) -> Ledge {
  loop {
    ledge = @by_height.pop((a, b) => a < b) else panic("every gap in the skyline is filled again")
    if @starting_at[ledge.start] == ledge {
      @remove(ledge)
      return ledge
    }
  }
}

fn Skyline.lower_side(self, ledge: Ledge) -> Int {
  sides = [@ending_at[ledge.start], @starting_at[ledge.end]].filter_map(side => side?.height)
  sides.min() else panic("any buffer fits on a ledge that has no sides")
}
