// Everything that the input says about one hotel.
import ./calendar { Calendar }
import ./days { Day }
import ./history { Rooms }
import ./ledger { Ledger }

// The rooms for sale from `first_night` on. With no `changed_on`, it has always been known.
pub data RoomCount { first_night: Day, rooms: Rooms, changed_on: Day? = none }

// The day of a hotel's latest change, and one of that day's rows.
pub data LastChange { day: Day, file: Text, line: Int }

pub data Hotel {
  name: Text,
  room_counts: List<RoomCount> = [],
  customer_types: List<Text> = [],
  groups: List<Text> = [],
  ledger: Ledger = Ledger {},
  first_change: Day? = none,  // of any reservation or hold
  last_change: LastChange? = none,
  calendar: Calendar = Calendar {},
}

fn RoomCount.is_known(self, as_of: Day) -> Bool { (@changed_on else as_of) <= as_of }

// Returns the rooms for sale on a night, as far as was known on the day `as_of`. A hotel has none
// before its first count.
pub fn Hotel.capacity(self, night: Day, as_of: Day) -> Rooms {
  // It's a count that was in force, and that no other had replaced.
  claim if any count in @room_counts { has_begun(count, night, as_of) } {
    any count in @room_counts {
      count.rooms == result and has_begun(count, night, as_of) and every other in @room_counts {
        not (has_begun(other, night, as_of) and replaces(other, count))
      }
    }
  } else {
    result == 0
  }

  counts = @room_counts.filter(count => count.is_known(as_of) and count.first_night <= night)
  latest = counts.max_by(count => (count.first_night, count.changed_on else Int.min_value()))
  latest?.rooms else 0
}

spec fn was_decided(count: RoomCount, as_of: Day) -> Bool {
  if count.changed_on is some(day) { day <= as_of } else { true }
}

spec fn has_begun(count: RoomCount, night: Day, as_of: Day) -> Bool {
  was_decided(count, as_of) and count.first_night <= night
}

// A count gives way to one from a later night, or to a later decision about the same night.
spec fn replaces(newer: RoomCount, older: RoomCount) -> Bool {
  if newer.first_night != older.first_night { return newer.first_night > older.first_night }

  newer.changed_on is some(day) and day > (older.changed_on else Int.min_value())
}

// Two hotels that differ only in the counts decided after a day have the same rooms on that day.
pub proof fn later_counts_are_ignored(a: Hotel, b: Hotel, night: Day, as_of: Day) {
  require a.room_counts.filter(count => was_decided(count, as_of))
    == b.room_counts.filter(count => was_decided(count, as_of))

  claim a.capacity(night, as_of) == b.capacity(night, as_of)

  only_decided_counts_apply(a.room_counts, night, as_of)
  only_decided_counts_apply(b.room_counts, night, as_of)
}

proof fn only_decided_counts_apply(counts: [RoomCount], night: Day, as_of: Day) {
  claim counts.filter(count => count.is_known(as_of) and count.first_night <= night)
    == counts.filter(count => was_decided(count, as_of)).filter(count => count.first_night <= night)
}

// Whether the records had begun by this day. Before then, an empty night only means "unknown".
pub fn Hotel.has_records_by(self, day: Day) -> Bool {
  @first_change is some(first) and first <= day
}

pub fn Hotel.is_known(self, as_of: Day) -> Bool {
  @has_records_by(as_of) or @room_counts.any(count => count.is_known(as_of))
}

test "a night has the latest room count that was known" {
  hotel = Hotel {
    name: "Harbor",
    room_counts: [
      RoomCount { first_night: 50, rooms: 70, changed_on: 30 },
      RoomCount { first_night: 10, rooms: 100 },
      RoomCount { first_night: 50, rooms: 80, changed_on: 20 },
    ],
  }

  expect [9, 10, 49, 50].map(night => hotel.capacity(night, 40)) == [0, 100, 100, 70]
  expect [19, 20, 29, 30].map(as_of => hotel.capacity(60, as_of)) == [100, 80, 80, 70]
}

test "a decision replaces a count that was always known, but not a later night's" {
  hotel = Hotel {
    name: "Harbor",
    room_counts: [
      RoomCount { first_night: 10, rooms: 0, changed_on: -5 },
      RoomCount { first_night: 10, rooms: 100 },
      RoomCount { first_night: 50, rooms: 80 },
    ],
  }

  expect [-6, -5].map(as_of => hotel.capacity(49, as_of)) == [100, 0]
  expect hotel.capacity(50, -5) == 80
}

test "a hotel is unknown until its first count or its first booking" {
  counts: List<RoomCount> = [RoomCount { first_night: 50, rooms: 80, changed_on: 20 }]
  planned = Hotel { name: "Harbor", room_counts: counts }
  expect [19, 20].map(day => planned.is_known(day)) == [false, true]

  selling = Hotel { ..planned, first_change: 10 }
  expect [9, 10].map(day => selling.is_known(day)) == [false, true]
}
