test "a ranking sorts by major key and then minor, and can be reused" (lists: List<List<i8>>) {
  var ranking = Ranking()
  for majors in lists {
    var seats = List.filled_by(majors.size, at => Seat(at))
    expected = seats.sorted_by(seat => (majors[seat] / 8, -Int(seat)))
    ranking.sort(edit seats, (at, seat) => (Int(majors[seat] / 8), -at))
    expect seats == expected
  }
}

test "a ranking puts the most extreme keys in order" {
  (low, high) = (Int.min_value(), Int.max_value())
  keys = [(high - 1, high), (high - 1, low), (low, 0)]
  var ranking = Ranking(), seats: List<Seat> = [0, 1, 2]
  ranking.sort(edit seats, (at, _) => keys[at])
  expect seats == [2, 1, 0]
}
