import ./bookings { history_of, stay_of }

test "a stay has each night from arrival up to, and not including, departure" {
  nights = [49, 50, 51, 52, 53]
  expect nights.filter(night => stay_of(1, arrival: 50, nights: 2).covers(night)) == [50, 51]
  expect not nights.any(night => stay_of(1, arrival: 50, nights: 0).covers(night))
}

test "each day sees the last change that had been made by its end" {
  history = history_of([
    (10, stay_of(1, arrival: 50, nights: 2)),
    (12, stay_of(2, arrival: 50, nights: 2)),
    (12, stay_of(3, arrival: 50, nights: 2)),
    (13, stay_of(3, arrival: 60, nights: 2)),
    (14, none),
    (15, stay_of(4, arrival: 50, nights: 1)),
  ])

  days_seen = [9, 10, 11, 12, 13, 14, 15]
  expect days_seen.map(day => history.stay_on(50, day)?.rooms else 0) == [0, 1, 1, 3, 0, 0, 4]
  expect days_seen.map(day => history.stay_on(61, day)?.rooms else 0) == [0, 0, 0, 0, 3, 0, 0]
}
