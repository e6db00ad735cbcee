import ./calendar { Event }
import ./history { Change, History, Rooms, Stay }
import ./hotel { RoomCount }
import ./snapshot { Tally }

// Night 1000 is 30 days off. Its comparison night is 636, and the same point last year is 606.
pub const view = Viewpoint { as_of: 970 }

fn booking(day: Day, night: Day, rooms: Rooms) -> History {
  stay = Stay { arrival: night, departure: night + 1, rooms, rate: 1, customer_type: 0 }
  History { changes: [Change { day, stay }] }
}

// A three-night stay for the group 0, which is later moved to begin 30 nights on.
fn moved_group_stay(day: Day, arrival: Day, rooms: Rooms) -> History {
  stay = Stay { arrival, departure: arrival + 3, rooms, rate: 2, customer_type: 0, group: 0 }
  moved = Stay { ..stay, arrival: arrival + 30, departure: arrival + 33 }
  History { changes: [Change { day, stay }, Change { day: day + 50, stay: moved }] }
}

pub fn harbor() -> Hotel {
  last_year = [booking(599, 636, 8), booking(606, 636, 4), booking(607, 636, 20)]
  this_year = [booking(963, 1000, 5), booking(964, 1000, 2), booking(971, 1000, 40)]
  Hotel {
    name: "Harbor",
    room_counts: [RoomCount { first_night: 0, rooms: 100 }],
    customer_types: ["leisure"],
    ledger: Ledger { reservations: last_year[..] + this_year[..] },
    first_change: 599,
  }
}

test "a night has its rooms, its gain, last year's at the same point, and a projection" {
  expect measure(harbor(), 1000, view, gain_days: 7).total() == Figures {
    this_year: Position { booked: Tally { rooms: 7, revenue: 7_00 }, gain: 2 },
    last_year: Position { booked: Tally { rooms: 12, revenue: 12_00 }, gain: 4 },
    finish: Finish { last_year: 32, projected: 27 },
  }
}

test "there's no comparison with a night before the records begin" {
  expect comparison.find(harbor(), 598 + 364, 900) is none
  expect comparison.find(harbor(), 599 + 364, 900) is not none
}

test "last year isn't seen from before the records begin, wherever the gain's window starts" {
  gain_days = each(1, 7, 400)
  expect measure(harbor(), 1000, Viewpoint { as_of: 598 + 364 }, gain_days).comparison is none
  total = measure(harbor(), 1000, Viewpoint { as_of: 599 + 364 }, gain_days).total()
  expect total.last_year == Position { booked: Tally { rooms: 8, revenue: 8_00 }, gain: 8 }
}

test "there's no comparison if the hotel is closed on either night" {
  closed = each(636, 1000)
  var hotel = harbor()
  hotel.room_counts.push(RoomCount { first_night: closed, rooms: 0 })
  hotel.room_counts.push(RoomCount { first_night: closed + 1, rooms: 100 })
  total = measure(hotel, 1000, view, gain_days: 7).total()
  expect total.this_year.booked.rooms == 7 and total.last_year is none and total.finish is none
}

test "there's no projection until the comparison night has happened" {
  expect measure(harbor(), 970 + 364, view, gain_days: 7).total().finish is not none
  expect measure(harbor(), 970 + 365, view, gain_days: 7).total().finish is none
}

test "nights come out the same in batches, even if an event moves their comparison far away" {
  var hotel = harbor()
  for night in 560..1060 {
    hotel.ledger.reservations.push(booking(night - 90, night, 1 + night % 5))
    hotel.ledger.reservations.push(moved_group_stay(night - 80, night, night % 3))
    hotel.ledger.holds.push(moved_group_stay(night - 85, night, 3 + night % 4))
  }

  hotel.calendar.events = [
    Event { name: "Fair", first_night: 600, last_night: 603, is_movable: true },
    Event { name: "Fair", first_night: 1011, last_night: 1014, is_movable: true },
  ]

  count = each(1, batch_nights, batch_nights + 1, 80)
  nights = measure_span(hotel, Span { first: 971, last: 970 + count }, view, gain_days: 7)
  expect nights == List.filled_by(count, at => measure(hotel, 971 + at, view, gain_days: 7))
  expect nights.all(night => night.total().this_year.booked.held > 0)
}
