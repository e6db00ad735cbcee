import ./bookings { history_of, stay_of }
import ./history { Rooms }

// Each pair is a day, and the group's rooms that it leaves.
fn changing(pairs: [(Day, Rooms)], release: Day? = none) -> History {
  history_of(pairs.map(((day, rooms)) => (day, some(stay_of(rooms, group: 0, release: release)))))
}

fn taken(holds: [History], guests: [History]) -> List<Size> {
  rooms_taken(holds, guests, 0, 50, as_of: 9)
}

test "a reservation that's cut gives up the rooms with no hold, and then the last that got one" {
  holds = [changing([(1, 10)], release: 5), changing([(1, 10)])]
  expect [20, 15, 5].map(rooms => taken(holds, [changing([(2, 25), (9, rooms)])]))
    == [[10, 10], [10, 5], [5, 0]]
}

test "a hold that's cut loses the rooms that it got last, and they move to an open hold" {
  holds = [
    changing([(1, 10), (6, 7)], release: 5),
    changing([(1, 9)], release: 5),
    changing([(1, 9)]),
  ]
  (first, second) = (changing([(2, 6)]), changing([(3, 4)]))
  expect taken(holds, [first, second]) == [7, 0, 3]
  expect taken(holds, [first, changing([(3, 4), (7, 0)])]) == [6, 0, 0]
}

test "a hold that's cut along with its guests loses nobody else's rooms" {
  holds = [changing([(1, 10), (6, 4)], release: 5), changing([(1, 10)])]
  expect taken(holds, [changing([(2, 6), (6, 0)]), changing([(3, 4)])]) == [4, 0]
}

test "a hold can be drawn on through its release day, and again if it's extended" {
  var holds = [changing([(1, 10)], release: 5), changing([(1, 3)])]
  guests = [changing([(5, 1)]), changing([(6, 5)])]
  expect taken(holds, guests) == [1, 3]

  holds[0].changes.append(changing([(7, 10)], release: 20).changes)
  expect taken(holds, guests) == [3, 3]
}

test "a room with no hold takes the space that a cancellation leaves, unless that was released" {
  guests = [changing([(2, 10), (9, 0)]), changing([(3, 4)])]
  expect [8, 9].map(release => taken([changing([(1, 10)], release)], guests)) == [[0], [4]]
}
