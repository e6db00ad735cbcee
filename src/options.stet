// The command line, and the date, nights and hotels that it selects.
import cli
import time
import ./days { Day, DayCount, Span }
import ./hotel { Hotel }
import ./rows { BadInput }

const default_nights = 90
const max_days_late = 30  // How long after departure a change can still set the as-of date.

pub type Top = Int where it >= 1

// Compares the rooms booked for future nights with the same point last year. FOLDER has
// reservations.csv, holds.csv, rooms.csv and events.csv.
pub type Command =
  | report(folder: cli.File, Selection, Detail)  // print the pace report
  | export(folder: cli.File, Selection, Detail)  // print each night's figures as CSV
  | curve(folder: cli.File, hotel: Text, night: time.Date, CurveOptions)  // show a night filling
  | groups(folder: cli.File, Selection)  // list the groups in order of release

pub data Selection {
  as_of: time.Date?,        // look from the end of this day (default: the latest change)
  from: time.Date?,         // the first night (default: the one after --as-of)
  to: time.Date?,           // the last night (default: 90 nights in all)
  month: time.YearMonth?,   // one month's nights, such as 2027-02
  hotels: List<Text>,       // only this hotel
  gain_days: DayCount = 7,  // how many days count as recent
} where month is none or (from is none and to is none), "--month can't go with --from or --to"

// The options that the report and the export have, but the table of groups doesn't.
pub data Detail {
  by_type: Bool = false,    // split each night by customer type
  no_groups: Bool = false,  // leave out held rooms, and reservations that name a group
  top: Top = 10,            // how many nights the report ranks each way
}

pub data CurveOptions {
  as_of: time.Date?,  // look from the end of this day (default: the latest change)
  days: DayCount?,    // start this many days before arrival (default: 90, or back to --as-of)
  no_groups: Bool,    // leave out held rooms, and reservations that name a group
}

pub Command is cli.Cli
pub Detail is cli.Cli
pub CurveOptions is cli.Cli { as_of as "--as-of DATE" }

pub Selection is cli.Cli {
  as_of as "--as-of DATE"
  from as "--from DATE"
  to as "--to DATE"
  month as "--month MONTH"
  hotels as "--hotel NAME"
}

// What a report, an export or a table of groups covers.
pub data Scope { hotels: List<Hotel>, span: Span, as_of: Day, gain_days: DayCount }

// A command line that doesn't fit the data.
pub data BadRequest { problem: Text }

// Without --as-of, the data sets the date and not the clock. Otherwise an export from last week
// would look like a week with no bookings.
pub fn day_seen(as_of: time.Date?, hotels: [Hotel]) -> Day {
  if as_of is some(date) { return date.day_number() }

  changes = hotels.filter_map(hotel => hotel.last_change)
  latest = changes.max_by(change => change.day)
    else fail BadRequest { problem: "there are no reservations or holds, so --as-of is needed" }

  // Otherwise one mistyped year would move the date for the whole chain.
  if not hotels.any(hotel => hotel.ledger.has_timely_change(latest.day, max_days_late)) {
    problem = "the latest change, on {days.date_of(latest.day)}, is more than {max_days_late} days "
      + "after departure, so correct it or give --as-of"
    fail BadInput { file: latest.file, line: latest.line, problem }
  }

  latest.day
}

pub fn Selection.scope(self, take chain: List<Hotel>) -> Scope {
  as_of = day_seen(@as_of, chain)
  Scope {
    span: @span(as_of),
    hotels: choose_hotels(chain, @hotels, as_of),
    as_of,
    gain_days: @gain_days,
  }
}

fn Selection.span(self, as_of: Day) -> Span {
  claim if succeeds { result.first > as_of }

  if @month is some(month) {
    last = future_night(month.last_day().day_number(), as_of)
    return Span { first: max(month.first_day().day_number(), as_of + 1), last }
  }

  first = future_night(@from?.day_number() else (as_of + 1), as_of)
  last = future_night(@to?.day_number() else (first + default_nights - 1), as_of)
  if last < first { fail BadRequest { problem: "--to is before --from" } }

  Span { first, last }
}

fn future_night(night: Day, as_of: Day) -> Day {
  if time.DayNumber.of(night) is none {
    fail BadRequest { problem: "the nights go past the year 9999" }
  }

  if night <= as_of {
    fail BadRequest { problem: "the nights must be after the as-of date, {days.date_of(as_of)}" }
  }

  night
}

// Returns the hotels with these names, or all of them if there are no names.
pub fn choose_hotels(take hotels: List<Hotel>, names: [Text], as_of: Day) -> List<Hotel> {
  hotels.retain(hotel => hotel.is_known(as_of))
  for name in names {
    if not hotels.any(hotel => hotel.name == name) {
      fail BadRequest { problem: "there's no hotel \"{name}\" as of {days.date_of(as_of)}" }
    }
  }

  hotels.retain(hotel => names.is_empty() or names.has(hotel.name))
  hotels
}
