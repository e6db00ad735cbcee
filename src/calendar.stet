// Finds the night last year that a night is compared with.
import ./days { Day }

const year_of_weeks = 364    // 52 weeks back is the same weekday.
const max_event_drift = 120  // How many days an event can be from its place in the year before.

// The weeks to try, counted from 52 weeks back, when that night had a movable event.
const detours = [-1, 1, -2, 2, -3, 3, -4, 4]

pub data Event {
  name: Text,
  first_night: Day,
  last_night: Day,
  is_movable: Bool,
  is_local: Bool = false,  // listed for this hotel, and not for the whole chain
}

pub data Calendar { events: List<Event> = [] }

// `nearby_weekday` is the same weekday in a week that's clear of last year's movable events.
pub type Basis = weekday | event | nearby_weekday
pub data Match { night: Day, basis: Basis }

fn Event.covers(self, night: Day) -> Bool { @first_night <= night <= @last_night }

// A movable event may be listed in several rows, such as one for each night. Nights are paired by
// their place in a run, so each row is widened to its whole run, which is kept once.
pub fn Calendar.new(rows: [Event]) -> Calendar {
  var events = List<Event>()
  for row in rows {
    is_kept = events.any(run => run.is_local == row.is_local and run.joins(row))
    if not is_kept { events.push(whole_run(row, rows)) }
  }

  Calendar { events }
}

// A hotel's own run takes in the chain's rows, but the chain's run is the same at every hotel.
fn whole_run(row: Event, rows: [Event]) -> Event {
  var run = row
  loop {
    more = rows.first_where(other => {
      run.joins(other)
        and (run.is_local or not other.is_local)
        and not (run.covers(other.first_night) and run.covers(other.last_night))
    }) else return run

    run.first_night = min(run.first_night, more.first_night)
    run.last_night = max(run.last_night, more.last_night)
  }
}

// Whether both are the same movable event, with no night between them.
fn Event.joins(self, other: Event) -> Bool {
  claim result == (same_event(self, other) and has_no_gap(self, other))

  @first_night - other.last_night <= 1
    and other.first_night - @last_night <= 1
    and @is_movable
    and other.is_movable
    and @name == other.name
}

pub fn Calendar.comparison(self, night: Day) -> Match {
  // However the calendar is filled in, it's a night from about a year before.
  claim 364 - 120 <= night - result.night <= 364 + 120
  claim if result.basis is not :event { (night - result.night) % 7 == 0 }
  claim if result.basis is :weekday { result.night == night - 364 }

  // Every night that the calendar pairs is paired, and by the shortest event that does so.
  claim (result.basis is :event) == any event in @events { can_pair(@events, event, night) }
  claim if result.basis is :event { is_best_pairing(@events, night, result.night) }

  // Any other night moves just when it would meet a movable event, and a nearby week is clear,
  // unless it's beyond the length of last year's run of its own event.
  claim if result.basis is not :event {
    (result.basis is :nearby_weekday)
      == (not recurs_on(@events, night)
        and not is_clear(@events, night - 364)
        and any weeks in -4..=4 { is_clear(@events, night - 364 + 7 * weeks) })
  }

  // It moves to the nearest clear week, or the earlier of two.
  claim if result.basis is :nearby_weekday {
    spec moved = result.night - (night - 364)
    is_clear(@events, result.night) and moved.abs() <= 28 and every weeks in -4..=4 {
      if is_clear(@events, night - 364 + 7 * weeks) {
        moved.abs() < 7 * weeks.abs() or (moved.abs() == 7 * weeks.abs() and moved <= 7 * weeks)
      }
    }
  }

  // Only a movable event, on this night or 52 weeks before it, ever changes the match.
  claim if is_clear(@events, night) and is_clear(@events, night - 364) { result.basis is :weekday }

  if @paired_night(night) is some(paired) { return Match { night: paired, basis: :event } }

  plain = night - year_of_weeks
  if @has_movable_event(plain) and not @has_recurring_event(night) {
    if detours.first_where(weeks => not @has_movable_event(plain + 7 * weeks)) is some(weeks) {
      return Match { night: plain + 7 * weeks, basis: :nearby_weekday }
    }
  }

  Match { night: plain, basis: :weekday }
}

spec fn is_clear(events: [Event], night: Day) -> Bool {
  every event in events {
    not (event.is_movable and event.first_night <= night <= event.last_night)
  }
}

spec fn same_event(a: Event, b: Event) -> Bool {
  a.is_movable and b.is_movable and a.name == b.name
}

spec fn has_no_gap(a: Event, b: Event) -> Bool {
  a.first_night <= b.last_night + 1 and b.first_night <= a.last_night + 1
}

spec fn is_like(events: [Event], event: Event, earlier: Event) -> Bool {
  same_event(event, earlier)
    and (earlier.is_local == event.is_local or every twin in events {
      if twin.is_local == event.is_local
          and same_event(twin, earlier)
          and has_no_gap(twin, earlier) {
        twin.first_night == earlier.first_night
      }
    })
}

spec fn days_off_a_year(event: Event, earlier: Event) -> Int {
  (event.first_night - earlier.first_night - 364).abs()
}

// Whether the night is in a movable event that had a run last year, however short.
spec fn recurs_on(events: [Event], night: Day) -> Bool {
  any event in events {
    event.first_night <= night <= event.last_night and any earlier in events {
      is_like(events, event, earlier) and days_off_a_year(event, earlier) <= 120
    }
  }
}

// Whether `earlier` is last year's run of the event, and both runs have a night in this place.
spec fn pairs(events: [Event], event: Event, earlier: Event, night: Day) -> Bool {
  is_like(events, event, earlier)
    and event.first_night <= night <= event.last_night
    and night - event.first_night <= earlier.last_night - earlier.first_night
    and days_off_a_year(event, earlier) <= 120
    and every other in events {
      if is_like(events, event, other) {
        days_off_a_year(event, earlier) <= days_off_a_year(event, other)
      }
    }
}

spec fn can_pair(events: [Event], event: Event, night: Day) -> Bool {
  any earlier in events { pairs(events, event, earlier, night) }
}

spec fn pairs_with(events: [Event], event: Event, night: Day, earlier_night: Day) -> Bool {
  any earlier in events {
    pairs(events, event, earlier, night)
      and earlier_night - earlier.first_night == night - event.first_night
  }
}

spec fn is_best_pairing(events: [Event], night: Day, earlier_night: Day) -> Bool {
  any event in events {
    pairs_with(events, event, night, earlier_night) and every other in events {
      if can_pair(events, other, night) {
        event.last_night - event.first_night <= other.last_night - other.first_night
      }
    }
  }
}

// Where events overlap, the shortest one decides, as the one that says most about the night.
fn Calendar.paired_night(self, night: Day) -> Day? {
  claim (result is not none) == any event in @events { can_pair(@events, event, night) }
  claim if result is some(paired) { is_best_pairing(@events, night, paired) }

  pairing = @events.filter(event => @counterpart(event, night) is not none)
  event = try pairing.min_by(event => event.last_night - event.first_night)
  @counterpart(event, night)
}

// Returns the night that has the same place in last year's run of this event.
fn Calendar.counterpart(self, event: Event, night: Day) -> Day? {
  claim (result is not none) == can_pair(@events, event, night)
  claim if result is some(paired) { pairs_with(@events, event, night, paired) }

  if not (event.is_movable and event.covers(night)) { return none }

  runs = @events.filter(other => @may_pair(event, other))
  place = night - event.first_night

  // Of two runs that are equally near, one that's long enough comes first.
  earlier =
    try runs.min_by(other => (drift(event, other), not other.covers(other.first_night + place)))
  paired = earlier.first_night + place
  if drift(event, earlier) <= max_event_drift and earlier.covers(paired) { paired } else { none }
}

// Where the chain and the hotel both list a run, from different nights, like is paired with like.
fn Calendar.may_pair(self, event: Event, earlier: Event) -> Bool {
  claim result == is_like(@events, event, earlier)

  if not (event.is_movable and earlier.is_movable and earlier.name == event.name) { return false }

  earlier.is_local == event.is_local or not @events.any(twin => {
    twin.is_local == event.is_local
      and twin.joins(earlier)
      and twin.first_night != earlier.first_night
  })
}

fn drift(event: Event, earlier: Event) -> Int {
  (event.first_night - year_of_weeks - earlier.first_night).abs()
}

fn Calendar.has_movable_event(self, night: Day) -> Bool {
  claim result != is_clear(@events, night)

  @events.any(event => event.is_movable and event.covers(night))
}

fn Calendar.has_recurring_event(self, night: Day) -> Bool {
  claim result == recurs_on(@events, night)

  @events.any(event => {
    event.covers(night)
      and @events.any(other => @may_pair(event, other) and drift(event, other) <= max_event_drift)
  })
}

pub fn Calendar.names_on(self, night: Day) -> List<Text> {
  var names = List<Text>()
  for event in @events {
    if event.covers(night) { names.push_unique(event.name) }
  }

  names
}
