// One reservation or group hold, with every change that was made to it.
import ./days { Day, Span }

// The upper limit is far above any hotel's size, and keeps totals from overflowing.
pub type Rooms = Int where 0 <= it <= 1_000_000
pub type Rate = Decimal(2) where it >= 0

pub data Stay {
  arrival: Day,
  departure: Day,
  rooms: Rooms,
  rate: Rate,            // for one room, for one night
  customer_type: Size,   // a position in the hotel's list of customer types
  group: Size? = none,   // the group that a hold is for, or whose holds a reservation draws on
  release: Day? = none,  // the day by whose end a hold gives up the rooms that weren't taken
}

// A change replaces everything that came before it. A cancellation has no stay.
pub data Change { day: Day, ns_since_midnight: Int = 0, stay: Stay? }

// The changes are in the order that they were made.
pub data History { changes: List<Change> }

pub fn Stay.covers(self, night: Day) -> Bool {
  claim if night == @departure { not result }

  @arrival <= night < @departure
}

// A hold ends on its release day, and at the latest on the night itself, since a room that's only
// held isn't stayed in.
pub fn Stay.release_day(self, night: Day) -> Day { min(@release else night, night) }

pub fn Stay.is_open(self, night: Day, as_of: Day) -> Bool {
  claim result == (as_of < night and not (@release is some(day) and day <= as_of))

  as_of < @release_day(night)
}

// Returns the stay as it stood at the end of the day `as_of`, if it then included this night.
pub fn History.stay_on(self, night: Day, as_of: Day) -> Stay? {
  claim if result is some(stay) {
    stay.arrival <= night
      and night != stay.departure
      and @changes.any(change => change.day <= as_of and change.stay == stay)
  }

  // The last change by that day decides, so nothing that was canceled or moved away is counted.
  claim every at, change in @changes {
    if change.day <= as_of
        and every later in at + 1..@changes.size { @changes[later].day > as_of } {
      result
        == if change.stay is some(stay) and stay.arrival <= night < stay.departure {
          change.stay
        } else {
          none
        }
    }
  }

  latest = try @changes.last_where(change => change.day <= as_of)
  stay = try latest.stay
  if stay.covers(night) { stay } else { none }
}

pub fn stays_on(histories: [History], night: Day, as_of: Day) -> List<Stay> {
  // No booking is lost, counted twice or made up.
  claim result.size == histories.count(history => history.stay_on(night, as_of) is not none)
  claim every stay: Stay {
    result.count_of(stay) == histories.count(history => history.stay_on(night, as_of) == stay)
  }

  histories.filter_map(history => history.stay_on(night, as_of))
}

// Whether it has ever included a night in any of these spans.
pub fn History.touches(self, spans: [Span]) -> Bool {
  @changes.any(change => {
    change.stay is some(stay)
      and spans.any(span => stay.arrival <= span.last and span.first < stay.departure)
  })
}

// Whether a change on this day was at most `max_days` after departure. A cancellation goes by the
// departure that was last booked before it.
pub fn History.has_timely_change(self, day: Day, max_days: Int) -> Bool {
  claim result == any at in 0..@changes.size { is_timely(@changes, at, day, max_days) }

  var departure: Day? = none
  for at, change in @changes {
    invariant departure == last_departure(@changes, at)

    if change.stay is some(stay) { departure = stay.departure }
    if change.day == day and departure is some(due) and day - due <= max_days { return true }
  }

  false
}

spec fn is_timely(changes: [Change], at: Int, day: Day, max_days: Int) -> Bool {
  changes.get(at)?.day == day
    and last_departure(changes, at + 1) is some(departure)
    and day <= departure + max_days
}

// The departure that was last booked in the first `count` changes.
spec fn last_departure(changes: [Change], count: Int) -> Day? {
  change = try changes.get(count - 1)
  change.stay?.departure else last_departure(changes, count - 1)
}

// Two histories that differ only in what happened after a day look the same on that day.
pub proof fn later_changes_are_ignored(a: History, b: History, night: Day, as_of: Day) {
  require a.changes.filter(change => change.day <= as_of)
    == b.changes.filter(change => change.day <= as_of)

  claim a.stay_on(night, as_of) == b.stay_on(night, as_of)

  last_is_last_of_filter(a.changes, as_of)  // Each history's deciding change is the last
  last_is_last_of_filter(b.changes, as_of)  // of the changes that they share.
}

proof fn last_is_last_of_filter(changes: [Change], as_of: Day) {
  claim changes.last_where(change => change.day <= as_of)
    == changes.filter(change => change.day <= as_of).last()

  if changes.size > 0 { last_is_last_of_filter(changes[..changes.size - 1], as_of) }
}

pub proof fn earlier_filter_decides(changes: [Change], until: Day, as_of: Day) {
  require as_of <= until

  claim changes.filter(change => change.day <= until).filter(change => change.day <= as_of)
    == changes.filter(change => change.day <= as_of)

  if changes.size > 0 {
    earlier_filter_decides(changes[..changes.size - 1], until, as_of)
  }
}
