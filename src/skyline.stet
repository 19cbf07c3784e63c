// Orders buffers from the bottom of the region up, as a mason would lay stones: each one goes on a
// ledge of the skyline so far that's lower than both its sides. That leaves fewer holes than any
// order that's fixed up front.
//
// Nothing can change such a ledge before it's built on. So it makes no difference to the plan which
// of them goes first, and the mason takes the leftmost.
//
// This only proposes an order, so it can ignore alignment and overwriting.
import ./pipeline { Id, Pipeline, Span }
import ./stones { Stones }

// Time is counted in buffers here, as in a span.
type Ledge { height: Int, start: Size, end: Size }

// The ledges on each side of the mason, nearest last. Those on the left step down towards him.
type Skyline { left: List<Ledge> = [], right: List<Ledge> = [] }

// Of the buffers that fit on a ledge, it takes the one that comes first in `preferred`.
pub fn bottom_up(pipeline: Pipeline, preferred: [Id]) -> List<Id> {
  var stones = Stones(pipeline, preferred), skyline = Skyline {}, order = List<Id>()
  skyline.add(Ledge { height: 0, start: 0, end: preferred.size })
  while order.size < preferred.size {
    ledge = skyline.take_hollow()
    rank = stones.take_best(Span { from: ledge.start, to: ledge.end }) else {
      skyline.add(Ledge { ..ledge, height: skyline.lower_side() })
      continue
    }

    id = preferred[rank]
    span = pipeline.spans[id]
    top = ledge.height + pipeline.buffers[id].size
    skyline.add(Ledge { ..ledge, start: span.to })
    skyline.add(Ledge { height: top, start: span.from, end: span.to })
    skyline.add(Ledge { ..ledge, end: span.from })
    order.push(id)
  }

  order
}

// Puts a ledge just to the right of the mason, and merges it with the next if they're level.
fn Skyline.add(edit self, ledge: Ledge) {
  if ledge.start == ledge.end { return }
  if edit @right.last() is some(next) and next.height == ledge.height {
    next.start = ledge.start
  } else {
    @right.push(ledge)
  }
}

// Removes the leftmost ledge that's lower than both its sides, and leaves the mason in its place.
fn Skyline.take_hollow(edit self) -> Ledge {
  // What was added last may have made a hollow of a ledge that he has passed.
  while @left.last() is some(passed) and passed.height <= @right[@right.size - 1].height {
    @add(passed)
    @left.pop()
  }

  loop {
    ledge = @right.pop() else panic("every gap in the skyline is filled again")
    next = @right.last() else return ledge
    if next.height > ledge.height { return ledge }
    @left.push(ledge)
  }
}

fn Skyline.lower_side(self) -> Int {
  match (@left.last()?.height, @right.last()?.height) {
    (some(left), some(right)) => min(left, right)
    (some(side), none) | (none, some(side)) => side
    (none, none) => panic("any buffer fits on a ledge that has no sides")
  }
}
