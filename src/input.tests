import random
import ./snapshot { Tally }
import ./world { Hour, Small, date }

const rooms_header = "hotel,first_night,rooms,changed_on\n"
const events_header = "event,first_night,last_night,movable,hotel\n"
const change_columns = "hotel,id,changed_at,status,arrival,departure,rooms,rate,customer_type,group"
const two_hotels = "{rooms_header}Park,1970-01-01,9,\nHarbor,1970-01-01,5,\n"

// `rooms` is a whole file, and the others are the rows below the header.
data Sample { rooms: Text = two_hotels, events: Text = "", holds: Text = "", stays: Text = "" }

fn Sample.hotels(self) -> List<Hotel> {
  events = "{events_header}{@events}"
  holds = "{change_columns},release_on\n{@holds}"
  reservations = "{change_columns}\n{@stays}"
  read_hotels(Files {
    room_counts: File { name: "rooms", text: @rooms },
    events: File { name: "events", text: events },
    holds: File { name: "holds", text: holds },
    reservations: File { name: "stays", text: reservations },
  })
}

fn Sample.problem(self) -> Text {
  _ = @hotels() catch e { return "{e}" }
  "accepted"
}

fn rooms_problem(rooms: Str) -> Text { Sample { rooms }.problem() }
fn events_problem(events: Str) -> Text { Sample { events }.problem() }
fn stays_problem(stays: Str) -> Text { Sample { stays }.problem() }

test "a spreadsheet's export is read, whatever its column order, spaces and extra columns" {
  text = "\u{feff}Rooms, Hotel ,note,changed_on,first_night\r\n12, Park ,x,1970-01-02,1970-01-11\r\n,,,,\r\n"
  expect Sample { rooms: text }.hotels() == [
    Hotel { name: "Park", room_counts: [RoomCount { first_night: 10, rooms: 12, changed_on: 1 }] },
  ]
}

test "a bad room count is refused with its line" {
  expect rooms_problem("") == "rooms, line 1: there's no column \"hotel\""
  expect rooms_problem("hotel,first_night,rooms\n")
    == "rooms, line 1: there's no column \"changed_on\""
  expect rooms_problem(rooms_header + ",2026-01-01,5,\n") == "rooms, line 2: hotel: can't be blank"
  expect rooms_problem(rooms_header + "A,2026-01-01,-5,\n")
    == "rooms, line 2: rooms: must be 0 to 1000000"
  expect rooms_problem(rooms_header + "A,2026-02-30,5,\n")
    == "rooms, line 2: first_night: must be a date, such as 2026-01-02"
  expect rooms_problem(rooms_header + "A,2026-01-01\n")
    == "rooms, line 2: a row has a different number of cells than the header"
  expect rooms_problem(rooms_header + "A,2026-01-01,5,\nA,2026-01-01,6,\n")
    == "rooms, line 3: an earlier row has the same hotel, first_night and changed_on"
}

test "an event with no hotel is for all of them" {
  lines = "Easter,2027-03-26,2027-03-28,yes,\nGala,2027-03-01,2027-03-01,no,Park\n"
  hotels = Sample { events: lines }.hotels()
  names = hotels.map(hotel => hotel.calendar.events.map(event => event.name).join("+"))
  expect names == ["Easter", "Easter+Gala"]
}

test "a bad event is refused with its line" {
  expect events_problem("Gala,2027-03-02,2027-03-01,no,\n")
    == "events, line 2: last_night is before first_night"
  expect events_problem("Gala,2027-03-01,2027-03-01,no,Prak\n")
    == "events, line 2: the hotel \"Prak\" has no room count"
}

test "changes apply in order of time, and then in the file's order" {
  stays = """
    Park,R1,1970-01-05 10:00,booked,1970-02-01,1970-02-02,3,90,leisure,
    Park,R1,1970-01-05 09:00,booked,1970-02-01,1970-02-02,2,90,leisure,
    Park,R1,1970-01-07,booked,1970-02-01,1970-02-02,4,90,leisure,
    Park,R1,1970-01-07,{each("canceled", "cancelled", "no_show")},,,,,,
    Park,R1,1970-01-02,booked,1970-02-01,1970-02-02,1,90,leisure,
    Harbor,R1,1970-01-03,booked,1970-02-01,1970-02-02,7,90,leisure,
    """
  [harbor, park] = Sample { stays }.hotels() else panic("there are two hotels")
  expect [0, 1, 4, 6].map(day => park.ledger.snapshot(31, day).tally(0).rooms) == [0, 1, 3, 0]
  expect park.first_change == 1

  // The same id at another hotel is another reservation.
  expect harbor.ledger.snapshot(31, 6).tally(0).rooms == 7
}

test "a reservation draws on its own group's hold" {
  holds = """
    Park,H1,1970-01-01,booked,1970-02-01,1970-02-02,5,70,wedding,Lee,1970-01-21
    Park,H2,1970-01-01,booked,1970-02-01,1970-02-02,3,60.50,crew,Air,
    """
  stays = "Park,R1,1970-01-02,booked,1970-02-01,1970-02-02,2,90,wedding,Lee"
  park = Sample { holds, stays }.hotels()[1]
  expect park.customer_types == ["crew", "wedding"]
  expect park.ledger.snapshot(31, 19).tally(0) == Tally { rooms: 3, held: 3, revenue: 181_50 }
  expect park.ledger.snapshot(31, 19).tally(1)
    == Tally { rooms: 5, held: 3, taken: 2, revenue: 390_00 }
  expect park.ledger.snapshot(31, 20).tally(1)
    == Tally { rooms: 2, held: 0, taken: 2, revenue: 180_00 }
}

test "a bad reservation or hold is refused with its line" {
  good = "Park,R1,2027-01-05,booked,2027-02-01,2027-02-03,1,90.00,leisure,"
  expect stays_problem(good) == "accepted"
  expect stays_problem(good.replace("02-03", "02-01")) == "accepted"
  expect stays_problem(good.replace("02-03", "01-31"))
    == "stays, line 2: departure is before arrival"
  expect stays_problem(good.replace("Park", "Prak"))
    == "stays, line 2: the hotel \"Prak\" has no room count"
  expect stays_problem(good + "Lee") == "stays, line 2: the group \"Lee\" has no hold at this hotel"
  expect stays_problem(good.replace("90.00", ""))
    == "stays, line 2: rate: can't be blank in a booked row"
  expect stays_problem(good.replace("90.00", each("-1", "9.999")))
    .starts_with("stays, line 2: rate: ")
  expect stays_problem(good.replace("booked", "maybe")).starts_with("stays, line 2: status: ")
  expect stays_problem(good.replace("01-05", "01-05 25:00"))
    .starts_with("stays, line 2: changed_at: ")
  expect stays_problem(good + "\nPark,R1,2027-01-04,canceled,,,,,,")
    == "stays, line 3: \"R1\" is canceled before it's booked"
  expect Sample { holds: good + "," }.problem()
    == "holds, line 2: group: can't be blank in a booked row"
}

test "changes within one millisecond apply in order of time" {
  (later, earlier) = each((".000200", ".000100"), (".0002", ".00019"), (".000000001", ""))
  stays = """
    Park,R1,1970-01-05 10:00:00{later},booked,1970-02-01,1970-02-02,2,90,leisure,
    Park,R1,1970-01-05 10:00:00{earlier},booked,1970-02-01,1970-02-02,1,90,leisure,
    """
  expect Sample { stays }.hotels()[1].ledger.snapshot(31, 4).total().rooms == 2
}

test "a booked row needs each of its cells, in either file" {
  (at, column) =
    each((4, "arrival"), (5, "departure"), (6, "rooms"), (7, "rate"), (8, "customer_type"))
  var cells = "Park,R1,2027-01-05,booked,2027-02-01,2027-02-03,1,90,leisure,Lee".split(',').list()
  cells[at] = each("", " ")
  problem = "line 2: {column}: can't be blank in a booked row"
  expect stays_problem(cells.join(",")) == "stays, {problem}"
  expect Sample { holds: cells.join(",") + "," }.problem() == "holds, {problem}"
}

test "a bad row is found wherever it is, even after blank rows and with a date far ahead" {
  good = "Park,R1,2027-01-05,booked,2027-02-01,2027-02-03,1,90,leisure,\n"
  (bad, problem) = each(
    (good.replace(",1,", ",1000001,"), "rooms: must be 0 to 1000000"),
    ("Park,R2,9999-01-01,canceled,,,,,,\n", "\"R2\" is canceled before it's booked"),
    (good.replace("Park", "park"), "the hotel \"park\" has no room count"),
    (good.replace("leisure", "\"leisure"), "a quote isn't closed"),
    (",,,,,,,,,Lee\n", "hotel: can't be blank"),
  )

  blank_rows = each(0, 2)
  stays = good + ",,,,,,,,,\n".repeat(blank_rows) + bad + good.repeat(each(0, 1))
  expect stays_problem(stays) == "stays, line {3 + blank_rows}: {problem}"
}

test "a group belongs to its hotel, and a hold can't begin by being canceled" {
  stays = "Park,R1,2027-01-05,booked,2027-02-01,2027-02-03,1,90,group,Lee"
  expect Sample { stays, holds: stays.replace("Park", "Harbor") + "," }.problem()
    == "stays, line 2: the group \"Lee\" has no hold at this hotel"
  expect Sample { holds: "Park,H1,2027-01-05,canceled,,,,,,," }.problem()
    == "holds, line 2: \"H1\" is canceled before it's booked"
}

test "two columns can't have the same name, even in different cases" {
  expect rooms_problem("hotel,first_night,rooms,changed_on,Rooms\n")
    == "rooms, line 1: two columns have the same name"
}

test "a group's holds are used up oldest first, and then in order of id, compared as text" {
  holds = """
    Park,9,1970-01-01,booked,1970-02-01,1970-02-02,5,70,group,Lee,
    Park,1,1970-01-02,booked,1970-02-01,1970-02-02,2,50,group,Lee,
    Park,10,1970-01-01,booked,1970-02-01,1970-02-02,3,60,group,Lee,
    """
  stays = "Park,R1,1970-01-02,booked,1970-02-01,1970-02-02,4,90,group,Lee"
  held = Sample { holds, stays }.hotels()[1].ledger.snapshot(31, 5).held
  expect held.map(hold => "{hold.rooms} at {hold.rate}")
    == ["0 at 60.00", "4 at 70.00", "2 at 50.00"]
}

test "rooms that were taken from a released hold don't use up the group's next hold too" {
  (first, second) = each(("1", "2"), ("9", "10"))
  holds = """
    Park,{first},1970-01-01,booked,1970-02-01,1970-02-02,30,70,group,Lee,1970-01-11
    Park,{second},1970-01-{each("08", "13")},booked,1970-02-01,1970-02-02,10,80,group,Lee,
    """
  stays = """
    Park,R1,1970-01-02,booked,1970-02-01,1970-02-02,15,70,group,Lee
    Park,R2,1970-01-02,booked,1970-02-01,1970-02-02,5,70,group,Lee
    Park,R3,1970-01-16,booked,1970-02-01,1970-02-02,4,80,group,Lee
    Park,R2,1970-01-21,canceled,,,,,,
    Park,R1,1970-01-26,booked,1970-02-01,1970-02-02,16,70,group,Lee
    """
  park = Sample { holds, stays }.hotels()[1]
  totals = [12, 15, 20, 25].map(day => park.ledger.snapshot(31, day).total())
  expect totals.map(total => (total.rooms, total.held)) == [(30, 10), (30, 6), (25, 6), (25, 5)]
}

const last_easter: List<Text> = ["2026-04-03", "2026-04-04", "2026-04-05"]

fn easter_pairing(park: Hotel) -> List<Text> {
  good_friday = (time.Date.parse("2027-03-26") else panic("it's a date")).day_number()
  [0, 1, 2].map(place => date(park.calendar.comparison(good_friday + place).night))
}

test "Easter's nights are paired one by one, however its rows are written" {
  chain_wide = "Easter,2026-04-03,2026-04-05,yes,\nEaster,2027-03-26,2027-03-28,yes,\n"
  longer = "Easter,2026-04-02,2026-04-06,yes,Park\nEaster,2027-03-25,2027-03-29,yes,Park\n"
  nights = "2026-04-03 2026-04-04 2026-04-05 2027-03-26 2027-03-27 2027-03-28"
  row_per_night = nights.words().map(night => "Easter,{night},{night},yes,").join("\n")
  park = Sample { events: each(chain_wide + longer, row_per_night) }.hotels()[1]
  expect easter_pairing(park) == last_easter
}

// Another row of an event. It meets the rows so far at `place`, and reaches out from there.
data Piece { place: u8, before: Small, after: Small }

test "an event that only moves is paired night by night, whatever rows it's cut into" (
  pieces: [Piece; 5],
  own_rows: Small,
  moved: i8,
  seed: u64,
) {
  years_apart = 364 + Int(moved) % 100
  var first = 20_000, last = 20_000, lines = List<Text>()
  for at, piece in pieces {
    meets = if at == 0 { first } else { first - 1 + Int(piece.place) % (last - first + 3) }
    (from, to) = (meets - piece.before, meets + piece.after)
    (first, last) = (min(first, from), max(last, to))
    owner = if at < pieces.size - own_rows { "" } else { "Park" }
    for back in [0, years_apart] {
      lines.push("Fair,{date(from - back)},{date(to - back)},yes,{owner}")
    }
  }

  var rng = random.new(seed)
  rng.shuffle(edit lines)
  park = Sample { events: lines.join("\n") }.hotels()[1]
  for night in first..=last {
    expect night - park.calendar.comparison(night).night == years_apart
  }
}

test "a night that one hotel adds in only one year doesn't shift the chain's nights" {
  added = each("2026-04-02", "2026-04-06", "2027-03-25", "2027-03-29")
  events = """
    Easter,{added},{added},yes,Park
    Easter,2026-04-03,2026-04-05,yes,
    Easter,2027-03-26,2027-03-28,yes,
    """
  park = Sample { events }.hotels()[1]
  expect easter_pairing(park) == last_easter
}

test "a cancellation with no time is asked for one, even beside the first booking" {
  stays = """
    Park,R1,1970-01-05 {each("00:00", "09:00")},booked,1970-02-01,1970-02-02,1,90,leisure,
    Park,R1,1970-01-05,canceled,,,,,,
    """
  expect stays_problem(stays).starts_with("stays, line 3: changed_at needs a time")
  expect stays_problem(stays.replace("05,canceled", "05 09:00,canceled")) == "accepted"
}

test "rebooking on the day of a timed cancellation counts only if it has a time" {
  (clock, rooms) = each(("", 0), (" 10:00", 2))
  stays = """
    Park,R1,1970-01-02,booked,1970-02-01,1970-02-02,1,90,leisure,
    Park,R1,1970-01-05 09:00,canceled,,,,,,
    Park,R1,1970-01-05{clock},booked,1970-02-01,1970-02-02,2,90,leisure,
    """
  expect Sample { stays }.hotels()[1].ledger.snapshot(31, 4).total().rooms == rooms
}

// A row for one of two ids, on one of two days. A booking has one room.
data Timed { is_second: Bool, is_next_day: Bool, hour: Hour, is_canceled: Bool }

fn Timed.day(self) -> Int {
  if @is_next_day { 11 } else { 10 }
}

// Whether the row is a cancellation that could be before or after a booking on its day.
fn Timed.is_in_doubt(self, edits: [Timed]) -> Bool {
  @is_canceled and @hour is :not_given and edits.any(other => {
    (other.is_second, other.day()) == (@is_second, @day())
      and not other.is_canceled
      and other.hour is not :not_given
  })
}

test "a file is refused just if a cancellation's place among its day's bookings is in doubt" (
  edits: [Timed; 6],
  is_hold: Bool,
  is_no_show: Bool,
) {
  cells = "1970-02-01,1970-02-02,1,90,leisure,{if is_hold { "Lee," } else { "" }}"
  cancellation = if is_no_show { "no_show" } else { "canceled" }
  var lines = ""
  for row in edits {
    status = if row.is_canceled { cancellation } else { "booked" }
    lines.add("Park,{row.is_second},{date(row.day())}{row.hour.suffix},{status},{cells}\n")
  }

  for id in [false, true] { lines.add("Park,{id},1970-01-01 12:00,booked,{cells}\n") }

  problem = if is_hold { Sample { holds: lines }.problem() } else { stays_problem(lines) }
  file = if is_hold { "holds" } else { "stays" }
  in_doubt = List.filled_by(edits.size, at => at).filter(at => edits[at].is_in_doubt(edits))
  if in_doubt.is_empty() {
    expect problem == "accepted"
  } else {
    expect in_doubt.any(at => problem.starts_with("{file}, line {at + 2}: changed_at needs a time"))
  }
}
