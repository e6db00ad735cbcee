// Finds the night last year that a night is compared with.
import ./days { Day }

const year_of_weeks = 364    // 52 weeks back is the same weekday.
const max_event_drift = 120  // How many days an event can be from its place in the year before.

// The weeks to try, counted from 52 weeks back, when that night had a movable event.
const detours = [-1, 1, -2, 2, -3, 3, -4, 4]

pub data Event { name: Text, first_night: Day, last_night: Day, is_movable: Bool }
pub data Calendar { events: List<Event> = [] }

// `nearby_weekday` is the same weekday in a week that's clear of last year's movable events.
pub type Basis = weekday | event | nearby_weekday
pub data Match { night: Day, basis: Basis }

fn Event.covers(self, night: Day) -> Bool { @first_night <= night <= @last_night }

pub fn Calendar.comparison(self, night: Day) -> Match {
  claim result.night < night
  claim if result.basis is not :event { (night - result.night) % 7 == 0 }
  claim if result.basis is :weekday { result.night == night - 364 }
  claim if result.basis is :event {
    any event in @events {
      any earlier in @events { pairs(event, earlier, night, result.night) }
    }
  }

  // Only a movable event, on this night or 52 weeks before it, ever changes the match.
  claim if result.basis is not :weekday {
    any event in @events {
      event.is_movable and (event.covers(night) or event.covers(night - 364))
    }
  }

  if @paired_night(night) is some(paired) { return Match { night: paired, basis: :event } }

  plain = night - year_of_weeks
  if not @has_movable_event(night) and @has_movable_event(plain) {
    if detours.first_where(weeks => not @has_movable_event(plain + 7 * weeks)) is some(weeks) {
      return Match { night: plain + 7 * weeks, basis: :nearby_weekday }
    }
  }

  Match { night: plain, basis: :weekday }
}

// Whether two nights have the same place in two runs of one movable event.
spec fn pairs(event: Event, earlier: Event, night: Day, earlier_night: Day) -> Bool {
  event.is_movable
    and earlier.is_movable
    and event.name == earlier.name
    and event.first_night <= night <= event.last_night
    and earlier.first_night <= earlier_night <= earlier.last_night
    and night - event.first_night == earlier_night - earlier.first_night
}

// Where events overlap, the shortest one decides, as the one that says most about the night.
fn Calendar.paired_night(self, night: Day) -> Day? {
  pairing = @events.filter(event => @counterpart(event, night) is not none)
  event = try pairing.min_by(event => event.last_night - event.first_night)
  @counterpart(event, night)
}

// Returns the night that has the same place in last year's run of this event.
fn Calendar.counterpart(self, event: Event, night: Day) -> Day? {
  claim if result is some(paired) {
    paired < night and any earlier in @events { pairs(event, earlier, night, paired) }
  }

  if not (event.is_movable and event.covers(night)) { return none }

  runs = @events.filter(other => other.is_movable and other.name == event.name)
  place = night - event.first_night

  // Of two runs that are equally near, one that's long enough comes first.
  earlier =
    try runs.min_by(other => (drift(event, other), not other.covers(other.first_night + place)))
  paired = earlier.first_night + place
  if drift(event, earlier) <= max_event_drift and earlier.covers(paired) { paired } else { none }
}

fn drift(event: Event, earlier: Event) -> Int {
  (event.first_night - year_of_weeks - earlier.first_night).abs()
}

fn Calendar.has_movable_event(self, night: Day) -> Bool {
  @events.any(event => event.is_movable and event.covers(night))
}

pub fn Calendar.names_on(self, night: Day) -> List<Text> {
  var names = List<Text>()
  for event in @events {
    if event.covers(night) { names.push_unique(event.name) }
  }

  names
}
