// Everything that the input says about one hotel.
import ./calendar { Calendar }
import ./days { Day }
import ./history { Rooms }
import ./ledger { Ledger }

// The rooms for sale from `first_night` on. With no `changed_on`, it has always been known.
pub data RoomCount { first_night: Day, rooms: Rooms, changed_on: Day? = none }

pub data Hotel {
  name: Text,
  room_counts: List<RoomCount> = [],
  customer_types: List<Text> = [],
  ledger: Ledger = Ledger {},
  first_change: Day? = none,  // of any reservation or hold
  last_change: Day? = none,
  calendar: Calendar = Calendar {},
}

fn RoomCount.is_known(self, as_of: Day) -> Bool { (@changed_on else as_of) <= as_of }

// Returns the rooms for sale on a night, as far as was known on the day `as_of`. A hotel has none
// before its first count.
pub fn Hotel.capacity(self, night: Day, as_of: Day) -> Rooms {
  claim result == 0 or any count in @room_counts {
    count.rooms == result
      and count.first_night <= night
      and if count.changed_on is some(day) { day <= as_of }
  }

  counts = @room_counts.filter(count => count.is_known(as_of) and count.first_night <= night)
  latest = counts.max_by(count => (count.first_night, count.changed_on else Int.min_value()))
  latest?.rooms else 0
}

// Whether the records had begun by this day. Before then, an empty night only means "unknown".
pub fn Hotel.has_records_by(self, day: Day) -> Bool {
  @first_change is some(first) and first <= day
}

pub fn Hotel.is_known(self, as_of: Day) -> Bool {
  @has_records_by(as_of) or @room_counts.any(count => count.is_known(as_of))
}

test "a night has the latest room count that was known" {
  hotel = Hotel {
    name: "Harbor",
    room_counts: [
      RoomCount { first_night: 50, rooms: 70, changed_on: 30 },
      RoomCount { first_night: 10, rooms: 100 },
      RoomCount { first_night: 50, rooms: 80, changed_on: 20 },
    ],
  }

  expect [9, 10, 49, 50].map(night => hotel.capacity(night, 40)) == [0, 100, 100, 70]
  expect [19, 20, 29, 30].map(as_of => hotel.capacity(60, as_of)) == [100, 80, 80, 70]
}
