// Sorts a few dozen seats by counting how many come before each. That's more comparisons than a
// sort makes, but they're done 16 at a time, and there's no branch to mispredict.
import ./seating { Seat, row_size }

// Scratch space, in whole rows.
pub type Ranking { majors: List<Int> = [], minors: List<Int> = [], seats: List<Seat> = [] }

pub fn Ranking.new() -> Ranking { Ranking {} }

// Sorts by a major and a minor key, which `keys` returns for each seat in turn, given its index.
// No two seats may tie on both, and a major key has to be less than the largest Int.
pub inline fn Ranking.sort(edit self, edit seats: [Seat], keys: fn(Size, Seat) -> (Int, Int)) {
  if seats.size > @seats.size {
    @majors.grow_to(seats.size.round_up(row_size), 0)
    @minors.grow_to(@majors.size, 0)
    @seats.grow_to(@majors.size, 0)
  }

  edit majors = @majors[..seats.size]
  edit minors = @minors[..seats.size]
  edit unsorted = @seats[..seats.size]
  for at, seat in seats {
    (majors[at], minors[at]) = keys(at, seat)
    unsorted[at] = seat
  }

  put_in_order(@majors, @minors, @seats, edit seats)
}

simd fn put_in_order(majors: [Int], minors: [Int], unsorted: [Seat], edit sorted: [Seat]) {
  require sorted.size <= majors.size, minors.size == majors.size, unsorted.size == majors.size

  count = sorted.size
  for first in 0..count by row_size {
    row_majors = majors[first..first + row_size]
    row_minors = minors[first..first + row_size]
    var ranks = [0; row_size]
    for other in 0..count {
      major = majors[other]
      minor = minors[other]
      for lane in 0..row_size {
        limit = if minor < row_minors[lane] { row_majors[lane] +% 1 } else { row_majors[lane] }
        ranks[lane] = if major < limit { ranks[lane] +% 1 } else { ranks[lane] }
      }
    }

    for lane in 0..min(row_size, count - first) { sorted[ranks[lane]] = unsorted[first + lane] }
  }
}
