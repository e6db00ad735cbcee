// Builds the chain's hotels from its CSV files. README.md describes their columns.
import csv
import time
import ./calendar { Event }
import ./history { Rooms }
import ./hotel { Hotel, RoomCount }
import ./rows { BadRow, File }

type Name = Text where not it.is_empty(), "can't be blank"

data RoomsRow is csv.Csv {
  hotel: Name,
  first_night: time.Date,
  rooms: Rooms,
  changed_on: time.Date?,
}

data EventRow is csv.Csv {
  event: Name,
  first_night: time.Date,
  last_night: time.Date,
  movable: Bool,
  hotel: Text?,
}

pub type Chain { hotels: Map<Text, Hotel> }

// The room counts say which hotels there are, so they're read first.
pub fn Chain.new(room_counts: File) -> Chain {
  var hotels = Map<Text, Hotel>()
  rows.each_row<RoomsRow>(room_counts, (row, _) => {
    count = RoomCount {
      first_night: row.first_night.day_number(),
      rooms: row.rooms,
      changed_on: row.changed_on?.day_number(),
    }

    edit counts = hotels.get_or_insert(row.hotel, Hotel { name: row.hotel }).room_counts
    if counts.any(other => RoomCount { ..other, rooms: count.rooms } == count) {
      fail BadRow { problem: "an earlier row has the same hotel, first_night and changed_on" }
    }

    counts.push(count)
  })

  Chain { hotels }
}

pub fn Chain.add_events(edit self, file: File) {
  rows.each_row<EventRow>(file, (row, _) => {
    if row.last_night < row.first_night {
      fail BadRow { problem: "last_night is before first_night" }
    }

    event = Event {
      name: row.event,
      first_night: row.first_night.day_number(),
      last_night: row.last_night.day_number(),
      is_movable: row.movable,
    }

    if row.hotel is some(name) {
      edit hotel = @hotels.get(name) else fail unknown_hotel(name)
      hotel.calendar.events.push(event)
    } else {
      for _, edit hotel in @hotels { hotel.calendar.events.push(event) }
    }
  })
}

fn unknown_hotel(name: Str) -> BadRow {
  BadRow { problem: "the hotel \"{name}\" has no room count" }
}

// Returns the hotels in order of name.
pub fn Chain.into_hotels(take self) -> List<Hotel> {
  var hotels = List<Hotel>()
  for _, hotel in take @hotels { hotels.push(hotel) }
  hotels.sort_by(hotel => hotel.name[..])
  hotels
}
