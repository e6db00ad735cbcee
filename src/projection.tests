// Each type has no group rooms. Its pair is its rooms, and what it went on to gain last year.
fn project_pairs(pairs: [(Int, Int)], capacity: Size) -> List<Size> {
  courses = pairs.map(((booked, still_to_come)) => Course {
    now: Tally { rooms: booked },
    then: Tally { rooms: 200 },
    final: Tally { rooms: 200 + still_to_come },
  })

  project(courses, capacity)
}

test "each type gains what it gained last year" {
  expect project_pairs([(10, 5), (20, -4), (0, 0)], 100) == [15, 16, 0]
}

test "a type can't lose more rooms than it has" {
  expect project_pairs([(2, -30), (20, 5)], 100) == [0, 25]
}

test "a night that would sell out shares its last rooms by expected gain" {
  expect project_pairs([(60, 0), (10, 30), (10, 10)], 100) == [60, 25, 15]
}

test "the last room goes to the type that expects to gain the most, whatever their order" {
  expect project_pairs([(0, 90), (99, 0), (0, 1)], 100) == [1, 99, 0]
  expect project_pairs([(0, 1), (99, 0), (0, 90)], 100) == [0, 99, 1]
}

test "an overbooked night is projected full, and a closed one empty" {
  expect project_pairs([(90, 0), (30, 50)], 100) == [75, 25]
  expect project_pairs([(5, 5)], 0) == [0]
}

test "no type is given more than its demand, or loses booked rooms that fit" (
  pairs: List<(u8, i8)>,
  capacity: u8,
) {
  types = pairs.map(((booked, still_to_come)) => (Int(booked), Int(still_to_come)))
  fits = types.sum(((booked, _)) => booked) <= capacity
  for at, rooms in project_pairs(types, capacity) {
    (booked, still_to_come) = types[at]
    expect rooms <= max(booked + still_to_come, 0)
    if fits and still_to_come >= 0 { expect rooms >= booked }
  }
}

test "groups lower the limit, but not below the other rooms that are booked and fit" {
  expect [0, 60, 80, 95, 120].map(group_rooms => limit(100, group_rooms, booked: 20))
    == [100, 40, 20, 20, 20]
  expect limit(100, group_rooms: 95, booked: 110) == 100
  expect limit(100, group_rooms: 120, booked: 0) == 0
}

// Each type has only group rooms: those taken, those held, and what it went on to gain last year.
fn project_groups(types: [(Size, Size, Int)]) -> List<Size> {
  courses = types.map(((taken, held, still_to_come)) => Course {
    now: Tally { rooms: taken + held, held, taken },
    then: Tally { rooms: 200, held: 200 },
    final: Tally { rooms: 200 + still_to_come, taken: 200 + still_to_come },
  })

  project(courses, 100)
}

test "each type keeps its taken rooms, and shares the rest by what it would have added alone" {
  expect project_groups([(5, 20, -4), (10, 0, 8)]) == [21, 18]
  expect project_groups([(5, 10, -40), (0, 0, 30), (2, 0, 10)]) == [5, 8, 4]
  expect project_groups([(5, 10, -40), (2, 0, 10)]) == [5, 2]
}
