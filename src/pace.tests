import ./bookings { booked_on, history_of, stay_of }
import ./calendar { Event }
import ./history { History, Rooms }
import ./hotel { RoomCount }
import ./snapshot { Tally }

// Night 1000 is 30 days off. Its comparison night is 636, and the same point last year is 606.
pub const view = Viewpoint { as_of: 970 }

// A three-night stay for the group 0, which is later moved to begin 30 nights on.
fn moved_group_stay(day: Day, arrival: Day, rooms: Rooms) -> History {
  history_of([
    (day, stay_of(rooms, arrival, nights: 3, rate: 2, group: 0)),
    (day + 50, stay_of(rooms, arrival + 30, nights: 3, rate: 2, group: 0)),
  ])
}

pub fn harbor() -> Hotel {
  last_year = [
    booked_on(599, stay_of(8, arrival: 636)),
    booked_on(606, stay_of(4, arrival: 636)),
    booked_on(607, stay_of(20, arrival: 636)),
  ]
  this_year = [
    booked_on(963, stay_of(5, arrival: 1000)),
    booked_on(964, stay_of(2, arrival: 1000)),
    booked_on(971, stay_of(40, arrival: 1000)),
  ]
  Hotel {
    name: "Harbor",
    room_counts: [RoomCount { first_night: 0, rooms: 100 }],
    customer_types: ["leisure"],
    ledger: Ledger { reservations: last_year[..] + this_year[..] },
    first_change: 599,
  }
}

test "a night has its rooms, its gain, last year's at the same point, and a projection" {
  expect measure(harbor(), 1000, view, gain_days: 7).total() == Figures {
    this_year: Position { booked: Tally { rooms: 7, revenue: 700_00 }, gain: 2 },
    last_year: Position { booked: Tally { rooms: 12, revenue: 1200_00 }, gain: 4 },
    finish: Finish { last_year: 32, projected: 27 },
  }
}

test "there's no comparison with a night before the records begin" {
  expect comparison.find(harbor(), 598 + 364, 900) is none
  expect comparison.find(harbor(), 599 + 364, 900) is not none
}

test "last year isn't seen from before the records begin, wherever the gain's window starts" {
  gain_days = each(1, 7, 400)
  expect measure(harbor(), 1000, Viewpoint { as_of: 598 + 364 }, gain_days).comparison is none
  total = measure(harbor(), 1000, Viewpoint { as_of: 599 + 364 }, gain_days).total()
  expect total.last_year == Position { booked: Tally { rooms: 8, revenue: 800_00 }, gain: 8 }
}

test "there's no comparison if the hotel is closed on either night" {
  closed = each(636, 1000)
  var hotel = harbor()
  hotel.room_counts.push(RoomCount { first_night: closed, rooms: 0 })
  hotel.room_counts.push(RoomCount { first_night: closed + 1, rooms: 100 })
  total = measure(hotel, 1000, view, gain_days: 7).total()
  expect total.this_year.booked.rooms == 7 and total.last_year is none and total.finish is none
}

test "there's no projection until the comparison night has happened" {
  expect measure(harbor(), 970 + 364, view, gain_days: 7).total().finish is not none
  expect measure(harbor(), 970 + 365, view, gain_days: 7).total().finish is none
}

test "nights come out the same in batches, even if an event moves their comparison far away" {
  var hotel = harbor()
  for night in 560..1060 {
    hotel.ledger.reservations.push(booked_on(night - 90, stay_of(1 + night % 5, night)))
    hotel.ledger.reservations.push(moved_group_stay(night - 80, night, night % 3))
    hotel.ledger.holds.push(moved_group_stay(night - 85, night, 3 + night % 4))
  }

  hotel.calendar.events = [
    Event { name: "Fair", first_night: 600, last_night: 603, is_movable: true },
    Event { name: "Fair", first_night: 1011, last_night: 1014, is_movable: true },
  ]

  count = each(1, batch_nights, batch_nights + 1, 80)
  nights = measure_span(hotel, Span { first: 971, last: 970 + count }, view, gain_days: 7)
  expect nights == List.filled_by(count, at => measure(hotel, 971 + at, view, gain_days: 7))
  expect nights.all(night => night.total().this_year.booked.held > 0)
}
