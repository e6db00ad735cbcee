// Decides whether a hotel's night can be compared with the one that its calendar gives.
import ./calendar { Match }
import ./days { Day }
import ./hotel { Hotel }

// Returns none if the hotel is closed on either night, or its records don't go back far enough.
pub fn find(hotel: Hotel, night: Day, as_of: Day) -> Match? {
  spec matched = hotel.calendar.comparison(night)
  claim if result is some(found) { found == matched }
  claim (result is not none)
    == (hotel.capacity(night, as_of) > 0
      and hotel.capacity(matched.night, as_of) > 0
      and hotel.first_change is some(first)
      and first <= matched.night
      and first <= as_of)

  found = hotel.calendar.comparison(night)
  is_open = hotel.capacity(night, as_of) > 0 and hotel.capacity(found.night, as_of) > 0
  if is_open and hotel.has_records_by(min(found.night, as_of)) { found } else { none }
}

// A curve can show just the days that have records, but a report sees last year from one day.
pub fn find_at_same_point(hotel: Hotel, night: Day, as_of: Day) -> Match? {
  // A night is compared from the very day on which last year's records begin.
  claim if find(hotel, night, as_of) is some(found)
      and hotel.first_change is some(first)
      and first <= as_of - night + found.night {
    result == found
  } else {
    result is none
  }

  found = try find(hotel, night, as_of)
  if hotel.has_records_by(same_point(night, as_of, found)) { found } else { none }
}

// Returns the day that was as long before the comparison night as `as_of` is before `night`.
pub fn same_point(night: Day, as_of: Day, found: Match) -> Day { found.night - (night - as_of) }
