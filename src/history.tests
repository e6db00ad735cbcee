fn stay_of(arrival: Day, departure: Day, rooms: Rooms) -> Stay {
  Stay { arrival, departure, rooms, rate: 100, customer_type: 0 }
}

test "a stay has each night from arrival up to, and not including, departure" {
  nights = [49, 50, 51, 52, 53]
  expect nights.filter(night => stay_of(50, 52, 1).covers(night)) == [50, 51]
  expect not nights.any(night => stay_of(50, 50, 1).covers(night))
}

test "each day sees the last change that had been made by its end" {
  history = History {
    changes: [
      Change { day: 10, stay: stay_of(50, 52, 1) },
      Change { day: 12, stay: stay_of(50, 52, 2) },
      Change { day: 12, stay: stay_of(50, 52, 3) },
      Change { day: 13, stay: stay_of(60, 62, 3) },
      Change { day: 14, stay: none },
      Change { day: 15, stay: stay_of(50, 51, 4) },
    ],
  }

  days_seen = [9, 10, 11, 12, 13, 14, 15]
  expect days_seen.map(day => history.stay_on(50, day)?.rooms else 0) == [0, 1, 1, 3, 0, 0, 4]
  expect days_seen.map(day => history.stay_on(61, day)?.rooms else 0) == [0, 0, 0, 0, 3, 0, 0]
}
