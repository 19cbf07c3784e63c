test "it sorts by the major key and then the minor, and can be used again" (lists: List<List<i8>>) {
  var ranking = Ranking(), sorted = List<Seat>()
  for majors in lists {
    for at, major in majors { ranking.add(Seat(at), major / 8, -at) }
    ranking.sort_into(edit sorted)
    expect sorted
      == List.filled_by(majors.size, at => Seat(at)).sorted_by(at => (majors[at] / 8, -Int(at)))
  }
}

test "the most extreme keys are in order too" {
  var ranking = Ranking(), sorted = List<Seat>()
  ranking.add(0, Int.max_value() - 1, Int.max_value())
  ranking.add(1, Int.max_value() - 1, Int.min_value())
  ranking.add(2, Int.min_value(), 0)
  ranking.sort_into(edit sorted)
  expect sorted == [2, 1, 0]
}
