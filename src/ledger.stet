// A hotel's reservations and group holds, and the snapshots that they give of any night.
part proofs/ledger

import ./days { Day, Span }
import ./history { History, Stay, stays_on }
import ./sharing { share_out, taken_from_released, untaken }
import ./snapshot { Snapshot, rooms_in_group }

// The holds are in the order that they're used up.
pub data Ledger { reservations: List<History> = [], holds: List<History> = [] }

// Returns what was booked for a night at the end of the day `as_of`.
pub fn Ledger.snapshot(self, night: Day, as_of: Day) -> Snapshot {
  // A group counts as its open holds and what it took from released ones, or as all the rooms that
  // it has taken if that's more.
  spec shares = share_out(@holds, @reservations, result.reserved, night, as_of)
  claim every group: Size {
    rooms_in_group(result.reserved, group) + rooms_in_group(result.held, group) == max(
      rooms_in_group(stays_on(@reservations, night, as_of), group),
      rooms_in_group(open_holds(@holds, night, as_of), group)
        + taken_from_released(shares, group, night, as_of),
    )
  }

  claim result.reserved == stays_on(@reservations, night, as_of)
  claim every stay in result.reserved { stay.arrival <= night < stay.departure }
  claim every hold in result.held { hold.arrival <= night < hold.departure }

  // An untaken room keeps its hold's rate and customer type.
  spec open = open_holds(@holds, night, as_of)
  claim result.held.size == open.size and every at, hold in result.held {
    hold.rooms <= open[at].rooms and hold == Stay { ..open[at], rooms: hold.rooms }
  }

  reserved = stays_on(@reservations, night, as_of)
  held = untaken(share_out(@holds, @reservations, reserved, night, as_of), night, as_of)
  Snapshot { reserved, held }
}

// Returns a night's whole holds, including those that have been released.
pub fn Ledger.holds_on(self, night: Day, as_of: Day) -> List<Stay> {
  claim every stay: Stay {
    result.count_of(stay) == @holds.count(hold => hold.stay_on(night, as_of) == stay)
  }

  stays_on(@holds, night, as_of)
}

pub fn Ledger.has_timely_change(self, day: Day, max_days: Int) -> Bool {
  @reservations.any(history => history.has_timely_change(day, max_days))
    or @holds.any(history => history.has_timely_change(day, max_days))
}

// Returns a smaller ledger that has the same snapshots for the nights in these spans.
pub fn Ledger.narrowed(self, spans: [Span]) -> Ledger {
  Ledger {
    reservations: @reservations.filter(history => history.touches(spans)),
    holds: @holds.filter(history => history.touches(spans)),
  }
}

spec fn open_holds(holds: [History], night: Day, as_of: Day) -> List<Stay> {
  holds.filter_map(hold => hold.stay_on(night, as_of)).filter(hold => hold.is_open(night, as_of))
}
