// Sorts a few dozen seats by counting how many come before each. That's more comparisons than a
// sort makes, but they're done 16 at a time, and there's no branch to mispredict.
import ./seating { Seat, row_size }

// A major key leaves room for a tie to be broken.
type Major = Int where it < Int.max_value()

// Scratch space, in whole rows.
pub type Ranking { majors: List<Major> = [], minors: List<Int> = [], seats: List<Seat> = [] }

pub fn Ranking.new() -> Ranking { Ranking {} }

// Sorts by a major and a minor key, which `keys` returns for each seat in turn, given its index.
// No two seats may tie on both, and a major key has to be less than the largest Int.
pub inline fn Ranking.sort(edit self, edit seats: [Seat], keys: fn(Size, Seat) -> (Int, Int)) {
  if seats.size > @seats.size {
    @majors.grow_to(seats.size.round_up(row_size), 0)
    @minors.grow_to(@majors.size, 0)
    @seats.grow_to(@majors.size, 0)
  }

  edit majors = @majors[..seats.size]
  edit minors = @minors[..seats.size]
  edit unsorted = @seats[..seats.size]
  for at, seat in seats {
    (major, minor) = keys(at, seat)
    majors[at] = major
    minors[at] = minor
    unsorted[at] = seat
  }

  put_in_order(@majors, @minors, @seats, edit seats)
}

simd fn put_in_order(majors: [Major], minors: [Int], unsorted: [Seat], edit sorted: [Seat]) {
  require sorted.size <= majors.size, minors.size == majors.size, unsorted.size == majors.size

  count = sorted.size
  for first in 0..count by row_size {
    row_majors = majors[first..first + row_size]
    row_minors = minors[first..first + row_size]
    var ranks = [0; row_size]
    for other in 0..count {
      major = majors[other]
      minor = minors[other]
      for lane in 0..row_size {
        limit = if minor < row_minors[lane] { row_majors[lane] + 1 } else { row_majors[lane] }
        ranks[lane] += Int(major < limit)
      }
    }

    for lane in 0..min(row_size, count - first) { sorted[ranks[lane]] = unsorted[first + lane] }
  }
}
