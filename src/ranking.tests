expect score(0, 0) == 0
expect score(4, 0) == 2
expect score(20, 49) == -3.49

fn nights_of(pairs: [(Int, Int)]) -> List<Candidate> {
  List.filled_by(pairs.size, at => {
    Candidate { hotel: 0, night: at, rooms: pairs[at].0, last_year: pairs[at].1 }
  })
}

test "a gap stands out more on a quiet night than on a busy one" {
  candidates = nights_of([(220, 200), (30, 10), (3, 0), (10, 40), (400, 200), (30, 10), (5, 5)])
  expect rank(candidates, :ahead, 10).map(each => each.night) == [4, 1, 5]
  expect rank(candidates, :ahead, 2).map(each => each.night) == [4, 1]
  expect rank(candidates, :behind, 10).map(each => each.night) == [3]
  expect rank([], :behind, 10).is_empty()
}

test "a night is unusual if its gap is twice the root of both years' rooms" (
  rooms: u8,
  last_year: u8,
) {
  gap = Int(rooms) - last_year
  is_unusual = gap > 0 and gap * gap >= 4 * (Int(rooms) + last_year)
  expect rank(nights_of([(rooms, last_year)]), :ahead, 1).is_empty() != is_unusual
}

test "of nights that tie, the nearer is kept, and then the earlier hotel's" {
  tied = [(0, 9), (1, 7), (2, 7), (0, 8)].map(((hotel, night)) => {
    Candidate { hotel, night, rooms: 30, last_year: 10 }
  })

  expect rank(tied, :ahead, 3).map(each => (each.hotel, each.night)) == [(1, 7), (2, 7), (0, 8)]
}
