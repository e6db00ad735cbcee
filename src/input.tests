const rooms_header = "hotel,first_night,rooms,changed_on\n"
const events_header = "event,first_night,last_night,movable,hotel\n"

fn two_hotels() -> Chain {
  Chain(File { name: "rooms", text: rooms_header + "Park,1970-01-01,9,\nHarbor,1970-01-01,5,\n" })
}

fn problem_of(read: fn() fails rows.BadInput) -> Text {
  read() catch e { return "{e}" }
  "accepted"
}

fn rooms_problem(text: Str) -> Text {
  problem_of(() => { _ = Chain(File { name: "rooms", text }) })
}

fn events_problem(lines: Str) -> Text {
  var chain = two_hotels()
  problem_of(() => chain.add_events(File { name: "events", text: events_header + lines }))
}

test "a spreadsheet's export is read, whatever its column order, spaces and extra columns" {
  text = "\u{feff}Rooms, Hotel ,note,changed_on,first_night\r\n12, Park ,x,1970-01-02,1970-01-11\r\n,,,,\r\n"
  expect Chain(File { name: "rooms", text }).into_hotels() == [
    Hotel { name: "Park", room_counts: [RoomCount { first_night: 10, rooms: 12, changed_on: 1 }] },
  ]
}

test "a bad room count is refused with its line" {
  expect rooms_problem("") == "rooms, line 1: there's no column \"hotel\""
  expect rooms_problem("hotel,first_night,rooms\n")
    == "rooms, line 1: there's no column \"changed_on\""
  expect rooms_problem(rooms_header + ",2026-01-01,5,\n") == "rooms, line 2: hotel: can't be blank"
  expect rooms_problem(rooms_header + "A,2026-01-01,-5,\n")
    == "rooms, line 2: rooms: must be 0 to 1000000"
  expect rooms_problem(rooms_header + "A,2026-02-30,5,\n")
    == "rooms, line 2: first_night: must be a date, such as 2026-01-02"
  expect rooms_problem(rooms_header + "A,2026-01-01\n")
    == "rooms, line 2: a row has a different number of cells than the header"
  expect rooms_problem(rooms_header + "A,2026-01-01,5,\nA,2026-01-01,6,\n")
    == "rooms, line 3: an earlier row has the same hotel, first_night and changed_on"
}

test "an event with no hotel is for all of them" {
  var chain = two_hotels()
  lines = "Easter,2027-03-26,2027-03-28,yes,\nGala,2027-03-01,2027-03-01,no,Park\n"
  chain.add_events(File { name: "events", text: events_header + lines })
  names = chain.into_hotels().map(hotel => hotel.calendar.events.map(event => event.name).join("+"))
  expect names == ["Easter", "Easter+Gala"]
}

test "a bad event is refused with its line" {
  expect events_problem("Gala,2027-03-02,2027-03-01,no,\n")
    == "events, line 2: last_night is before first_night"
  expect events_problem("Gala,2027-03-01,2027-03-01,no,Prak\n")
    == "events, line 2: the hotel \"Prak\" has no room count"
}
