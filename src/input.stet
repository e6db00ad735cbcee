// Builds the chain's hotels from its CSV files. README.md describes their columns.
import csv
import format { Flat }
import time
import ./calendar { Calendar, Event }
import ./change_log { CanceledFirst, ChangeLog, Entry, NeedsTime, Stamp }
import ./history { History, Rate, Rooms, Stay }
import ./hotel { Hotel, LastChange, RoomCount }
import ./ledger { Ledger }
import ./rows { BadRow, File }

pub data Files { room_counts: File, events: File, holds: File, reservations: File }

type Name = Text where not it.is_empty(), "can't be blank"

data RoomsRow is csv.Csv {
  hotel: Name,
  first_night: time.Date,
  rooms: Rooms,
  changed_on: time.Date?,
}

data EventRow is csv.Csv {
  event: Name,
  first_night: time.Date,
  last_night: time.Date,
  movable: Bool,
  hotel: Text?,
}

type Status = booked | canceled | cancelled | no_show

// The cells after the status only matter if it's `booked`.
data ChangeRow is csv.Csv {
  hotel: Name,
  id: Name,
  changed_at: Text,
  status: Status,
  arrival: time.Date?,
  departure: time.Date?,
  rooms: Rooms?,
  rate: Rate?,
  customer_type: Text?,
  group: Text?,
}

data HoldRow is csv.Csv { change: Flat<ChangeRow>, release_on: time.Date? }

// A hotel whose rows are still being read. Its groups and customer types are numbered as they come.
type Draft {
  hotel: Hotel,
  events: List<Event> = [],
  groups: Map<Text, Size> = Map(),
  customer_types: Map<Text, Size> = Map(),
  holds: ChangeLog = ChangeLog(),
  reservations: ChangeLog = ChangeLog(),
}

type Chain { drafts: Map<Text, Draft> = Map() }

// Returns the hotels in order of name.
pub fn read_hotels(files: Files) -> List<Hotel> {
  // The room counts say which hotels there are, and the holds say which groups there are.
  var chain = Chain {}
  rows.each_row<RoomsRow>(files.room_counts, (row, _) => chain.add_room_count(row))
  rows.each_row<EventRow>(files.events, (row, _) => chain.add_event(row))
  rows.each_row<HoldRow>(files.holds, (row, line) => chain.add_hold(row, files.holds, line))
  rows.each_row<ChangeRow>(files.reservations, (row, line) => {
    chain.add_reservation(row, files.reservations, line)
  })

  var hotels = List<Hotel>()
  for _, draft in take chain.drafts { hotels.push(draft.into_hotel(files)) }
  hotels.sort_by(hotel => hotel.name[..])
  hotels
}

fn Chain.add_room_count(edit self, row: RoomsRow) {
  count = RoomCount {
    first_night: row.first_night.day_number(),
    rooms: row.rooms,
    changed_on: row.changed_on?.day_number(),
  }

  edit draft = @drafts.get_or_insert(row.hotel, Draft { hotel: Hotel { name: row.hotel } })
  if draft.hotel.room_counts.any(other => RoomCount { ..other, rooms: count.rooms } == count) {
    fail BadRow { problem: "an earlier row has the same hotel, first_night and changed_on" }
  }

  draft.hotel.room_counts.push(count)
}

fn Chain.add_event(edit self, row: EventRow) {
  if row.last_night < row.first_night {
    fail BadRow { problem: "last_night is before first_night" }
  }

  event = Event {
    name: row.event,
    first_night: row.first_night.day_number(),
    last_night: row.last_night.day_number(),
    is_movable: row.movable,
    is_local: row.hotel is not none,
  }

  if row.hotel is some(name) {
    edit draft = @drafts.get(name) else fail unknown_hotel(name)
    draft.events.push(event)
  } else {
    for _, edit draft in @drafts { draft.events.push(event) }
  }
}

fn Chain.add_hold(edit self, hold: HoldRow, file: File, line: Int) {
  row = hold.change.value
  edit draft = @drafts.get(row.hotel) else fail unknown_hotel(row.hotel)
  var entry = draft.entry_for(row, file, line)
  if edit entry.stay is some(stay) {
    stay.group = number_of(edit draft.groups, row.group else fail blank("group"))
    stay.release = hold.release_on?.day_number()
  }

  draft.holds.add(row.id, entry)
}

fn Chain.add_reservation(edit self, row: ChangeRow, file: File, line: Int) {
  edit draft = @drafts.get(row.hotel) else fail unknown_hotel(row.hotel)
  var entry = draft.entry_for(row, file, line)
  if edit entry.stay is some(stay) and row.group is some(name) {
    // If a misspelled group were accepted, its rooms would count again on top of the hold's.
    group = draft.groups.get(name)
      else fail BadRow { problem: "the group \"{name}\" has no hold at this hotel" }
    stay.group = group
  }

  draft.reservations.add(row.id, entry)
}

fn Draft.entry_for(edit self, row: ChangeRow, file: File, line: Int) -> Entry {
  made = Stamp.read(row.changed_at) else fail BadRow {
    problem: "changed_at: must be a local date or time, such as 2026-01-02 or 2026-01-02 15:04",
  }

  @hotel.first_change = min(@hotel.first_change else made.day, made.day)
  if not (@hotel.last_change is some(last) and last.day >= made.day) {
    @hotel.last_change = LastChange { day: made.day, file: file.name, line }
  }

  match row.status {
    :booked => Entry { made, line, stay: @stay_of(row) }
    :canceled | :cancelled | :no_show => Entry { made, line, stay: none }
  }
}

fn Draft.stay_of(edit self, row: ChangeRow) -> Stay {
  arrival = row.arrival else fail blank("arrival")
  departure = row.departure else fail blank("departure")
  if departure < arrival { fail BadRow { problem: "departure is before arrival" } }

  customer_type = row.customer_type else fail blank("customer_type")
  Stay {
    arrival: arrival.day_number(),
    departure: departure.day_number(),
    rooms: row.rooms else fail blank("rooms"),
    rate: row.rate else fail blank("rate"),
    customer_type: number_of(edit @customer_types, customer_type),
  }
}

fn number_of(edit numbers: Map<Text, Size>, name: Str) -> Size {
  next = numbers.size
  numbers.get_or_insert(name, next)
}

fn unknown_hotel(name: Str) -> BadRow {
  BadRow { problem: "the hotel \"{name}\" has no room count" }
}

fn blank(column: Str) -> BadRow {
  BadRow { problem: "{column}: can't be blank in a booked row" }
}

// The customer types are renumbered in order of name. They break ties, so their order mustn't
// depend on rows from after a report's date.
fn Draft.into_hotel(take self, files: Files) -> Hotel {
  customer_types = @customer_types.keys().sorted()
  var new_numbers = List.filled(customer_types.size, Size(0))
  for at, name in customer_types { new_numbers[@customer_types[name]] = at }

  // The oldest holds are used up first, so that a new one isn't filled by rooms already taken.
  var holds = histories_of(take @holds, new_numbers, files.holds)
  holds.sort_by(hold => hold.changes[0].day)
  ledger = Ledger {
    holds,
    reservations: histories_of(take @reservations, new_numbers, files.reservations),
  }

  Hotel { ..@hotel, customer_types, groups: @groups.keys(), ledger, calendar: Calendar(@events) }
}

fn histories_of(take log: ChangeLog, new_numbers: [Size], file: File) -> List<History> {
  var histories = log.into_histories() catch failure {
    fail match failure {
      CanceledFirst(e) => file.problem_at(e.line, "\"{e.id}\" is canceled before it's booked")
      NeedsTime(e) => file.problem_at(
        e.line,
        "changed_at needs a time, since \"{e.id}\" is also booked at a time on that day",
      )
    }
  }

  for edit history in histories {
    for edit change in history.changes {
      if edit change.stay is some(stay) { stay.customer_type = new_numbers[stay.customer_type] }
    }
  }

  histories
}
