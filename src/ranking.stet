// Sorts a few dozen seats by counting how many come before each. That's more comparisons than a
// sort makes, but they're done 16 at a time, and there's no branch to mispredict.
import hint
import ./seating { Seat, row_size }

// Seats are ordered by their major keys, and then by their minor keys. No two may tie on both.
pub type Ranking {
  majors: List<Int> = [],
  minors: List<Int> = [],
  seats: List<Seat> = [],
  pub readonly size: Size = 0,
}

pub fn Ranking.new() -> Ranking { Ranking {} }

// A major key has to leave room for a tie to be broken.
pub type Major = Int where it < Int.max_value()

pub inline fn Ranking.add(edit self, seat: Seat, major: Major, minor: Int) {
  if @size == @seats.size { @add_row() }
  @majors[@size] = major
  @minors[@size] = minor
  @seats[@size] = seat
  @size += 1
}

fn Ranking.add_row(edit self) {
  hint.no_inline()
  @majors.grow_by(row_size, 0)
  @minors.grow_by(row_size, 0)
  @seats.grow_by(row_size, 0)
}

// Empties the ranking, and leaves its seats in `sorted`.
pub simd fn Ranking.sort_into(edit self, edit sorted: List<Seat>) {
  count = replace(edit @size, 0)
  sorted.grow_to(count, 0)
  sorted.truncate(count)
  majors = @majors[..count]
  minors = @minors[..count]
  for first in 0..count by row_size {
    row_majors = @majors[first..first + row_size]
    row_minors = @minors[first..first + row_size]
    var ranks = [0; row_size]
    for other in 0..count {
      major = majors[other]
      minor = minors[other]
      for lane in 0..row_size {
        limit = if minor < row_minors[lane] { row_majors[lane] +% 1 } else { row_majors[lane] }
        ranks[lane] = if major < limit { ranks[lane] +% 1 } else { ranks[lane] }
      }
    }

    for lane in 0..min(row_size, count - first) { sorted[ranks[lane]] = @seats[first + lane] }
  }
}
