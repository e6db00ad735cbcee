// A hotel's reservations and group holds, and what they added up to on any day.
import ./days { Day, Span }
import ./history { History, Rooms, Stay }

pub data Ledger { reservations: List<History> = [], holds: List<History> = [] }

// What was booked for one night. Each of `held` has only the rooms that nobody had taken yet.
pub data Snapshot { reserved: List<Stay>, held: List<Stay> }

// `rooms` includes the `held` ones. `revenue` is in hundredths of the hotel's currency.
pub data Tally { rooms: Int = 0, held: Int = 0, revenue: i128 = 0 }

// Returns what was booked for a night at the end of the day `as_of`.
pub fn Ledger.snapshot(self, night: Day, as_of: Day) -> Snapshot {
  // A group counts as the rooms held for it or the rooms that it has taken, whichever is more.
  claim every group: Size {
    group_rooms(result.reserved, group) + group_rooms(result.held, group) == max(
      group_rooms(stays_on(@reservations, night, as_of), group),
      group_rooms(open_holds(@holds, night, as_of), group),
    )
  }

  claim result.reserved == stays_on(@reservations, night, as_of)
  claim every stay in result.reserved { stay.arrival <= night < stay.departure }
  claim every hold in result.held { hold.arrival <= night < hold.departure }

  // An untaken room keeps its hold's rate and customer type.
  spec open = open_holds(@holds, night, as_of)
  claim result.held.size == open.size and every at, hold in result.held {
    hold.rooms <= open[at].rooms and hold == Stay { ..open[at], rooms: hold.rooms }
  }

  reserved = stays_on(@reservations, night, as_of)
  held = untaken(open_holds(@holds, night, as_of), reserved)
  Snapshot { reserved, held }
}

// Deleting the changes made after a day, and the bookings first made after it, leaves that day's
// snapshots as they were.
pub proof fn later_bookings_are_ignored(a: Ledger, b: Ledger, night: Day, as_of: Day) {
  require made_by(a.reservations, as_of) == made_by(b.reservations, as_of)
  require made_by(a.holds, as_of) == made_by(b.holds, as_of)

  claim a.snapshot(night, as_of) == b.snapshot(night, as_of)

  stays_were_made_by_then(a.reservations, night, as_of)  // Both ledgers' reservations come from
  stays_were_made_by_then(b.reservations, night, as_of)  // the changes that they share,
  stays_were_made_by_then(a.holds, night, as_of)         // and so do their holds. A snapshot
  stays_were_made_by_then(b.holds, night, as_of)         // reads nothing else.
}

spec fn made_by(histories: [History], as_of: Day) -> List<History> {
  histories
    .map(whole => History { changes: whole.changes.filter(change => change.day <= as_of) })
    .filter(cut => not cut.changes.is_empty())
}

proof fn stays_were_made_by_then(histories: [History], night: Day, as_of: Day) {
  claim stays_on(histories, night, as_of)
    == made_by(histories, as_of).filter_map(cut => cut.stay_on(night, as_of))

  if histories.last() is some(whole) {
    stays_were_made_by_then(histories[..histories.size - 1], night, as_of)
    cut = History { changes: whole.changes.filter(change => change.day <= as_of) }
    history.later_changes_are_ignored(whole, cut, night, as_of)
  }
}

// Returns a smaller ledger that has the same snapshots for the nights in these spans.
pub fn Ledger.narrowed(self, spans: [Span]) -> Ledger {
  Ledger {
    reservations: @reservations.filter(history => history.touches(spans)),
    holds: @holds.filter(history => history.touches(spans)),
  }
}

pub proof fn narrowing_loses_nothing(whole: Ledger, spans: [Span], night: Day, as_of: Day) {
  require spans.any(span => span.has(night))

  claim whole.narrowed(spans).snapshot(night, as_of) == whole.snapshot(night, as_of)

  untouched_are_absent(whole.reservations, spans, night, as_of)
  untouched_are_absent(whole.holds, spans, night, as_of)
}

proof fn untouched_are_absent(histories: [History], spans: [Span], night: Day, as_of: Day) {
  require spans.any(span => span.has(night))

  claim stays_on(histories.filter(history => history.touches(spans)), night, as_of)
    == stays_on(histories, night, as_of)

  if histories.size > 0 {
    untouched_are_absent(histories[..histories.size - 1], spans, night, as_of)
  }
}

fn stays_on(histories: [History], night: Day, as_of: Day) -> List<Stay> {
  // No booking is lost, counted twice or made up.
  claim result.size == histories.count(history => history.stay_on(night, as_of) is not none)
  claim every stay: Stay {
    result.count_of(stay) == histories.count(history => history.stay_on(night, as_of) == stay)
  }

  histories.filter_map(history => history.stay_on(night, as_of))
}

// A hold ends on its release day, and at the latest on the night itself, since a room that's only
// held isn't stayed in.
fn open_holds(holds: [History], night: Day, as_of: Day) -> List<Stay> {
  claim if as_of >= night { result.is_empty() }
  claim every hold in result {
    if hold.release is some(day) { as_of < day }
  }

  // Until then, it's never left out.
  claim if as_of < night {
    result == stays_on(holds, night, as_of)
      .filter(hold => not (hold.release is some(day) and day <= as_of))
  }

  stays_on(holds, night, as_of).filter(hold => as_of < min(hold.release else night, night))
}

spec fn group_rooms(stays: [Stay], group: Size) -> Int {
  stays.sum(stay => if stay.group == group { stay.rooms } else { 0 })
}

// Returns each hold less the rooms that were taken from it. If a group has several holds on one
// night, its reservations use up the earlier ones first.
fn untaken(holds: [Stay], reserved: [Stay]) -> List<Stay> {
  claim every group: Size {
    group_rooms(result, group) == max(group_rooms(holds, group) - group_rooms(reserved, group), 0)
  }

  claim result.size == holds.size
  claim every at, hold in holds {
    result[at].rooms <= hold.rooms and result[at] == Stay { ..hold, rooms: result[at].rooms }
  }

  var remaining = List<Stay>()
  for at, hold in holds {
    // The holds so far have given up as many of each group's taken rooms as they could.
    invariant every group: Size {
      group_rooms(remaining, group)
        == max(group_rooms(holds[..at], group) - group_rooms(reserved, group), 0)
    }

    // What the group has taken beyond its earlier holds comes out of this one, as far as it goes.
    taken = rooms_with_group(reserved, hold) - rooms_with_group(holds[..at], hold)
    remaining.push(Stay { ..hold, rooms: hold.rooms - taken.clamp(0, hold.rooms) })
  }

  remaining
}

fn rooms_with_group(stays: [Stay], hold: Stay) -> Int {
  claim if hold.group is some(group) { result == group_rooms(stays, group) }

  group = hold.group else return 0
  stays.sum(stay => if stay.group == group { stay.rooms } else { 0 })
}

pub fn Snapshot.tally(self, customer_type: Size) -> Tally {
  claim result.held == type_rooms(@held, customer_type)
  claim result.rooms == type_rooms(@reserved, customer_type) + result.held
  claim result.revenue
    == type_revenue(@reserved, customer_type) + type_revenue(@held, customer_type)

  Snapshot {
    reserved: @reserved.filter(stay => stay.customer_type == customer_type),
    held: @held.filter(stay => stay.customer_type == customer_type),
  }.total()
}

pub fn Snapshot.total(self) -> Tally {
  claim result.held == @held.sum(stay => stay.rooms)
  claim result.rooms == (@reserved + @held).sum(stay => stay.rooms)
  claim result.revenue == (@reserved + @held).sum(stay => stay.rate.units * stay.rooms)

  held = @held.sum(stay => stay.rooms)
  Tally {
    rooms: @reserved.sum(stay => stay.rooms) + held,
    held,
    revenue: revenue_of(@reserved) + revenue_of(@held),
  }
}

spec fn type_rooms(stays: [Stay], customer_type: Size) -> Int {
  stays.sum(stay => if stay.customer_type == customer_type { stay.rooms } else { 0 })
}

spec fn type_revenue(stays: [Stay], customer_type: Size) -> Int {
  stays.sum(stay => if stay.customer_type == customer_type {
    stay.rate.units * stay.rooms
  } else {
    0
  })
}

fn revenue_of(stays: [Stay]) -> i128 {
  claim result == stays.sum(stay => stay.rate.units * stay.rooms)

  var revenue: i128 = 0
  for stay in stays { revenue += i128(stay.rate.units) * stay.rooms }
  revenue
}
