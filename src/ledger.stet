// A hotel's reservations and group holds, and the snapshots that they give of any night.
part proofs/ledger

import ./allotment
import ./days { Day, Span }
import ./history { History, Rooms, Stay }
import ./snapshot { Snapshot, rooms_in_group }

// The holds are in the order that they're used up.
pub data Ledger { reservations: List<History> = [], holds: List<History> = [] }

// A hold, and how many of its group's rooms were taken from it.
data Share { hold: Stay, taken: Rooms } where taken <= hold.rooms

// Returns what was booked for a night at the end of the day `as_of`.
pub fn Ledger.snapshot(self, night: Day, as_of: Day) -> Snapshot {
  // A group counts as its open holds and what it took from released ones, or as all the rooms that
  // it has taken if that's more.
  spec shares = @shares(result.reserved, night, as_of)
  claim every group: Size {
    rooms_in_group(result.reserved, group) + rooms_in_group(result.held, group) == max(
      rooms_in_group(stays_on(@reservations, night, as_of), group),
      rooms_in_group(open_holds(@holds, night, as_of), group)
        + taken_from_released(shares, group, night, as_of),
    )
  }

  claim result.reserved == stays_on(@reservations, night, as_of)
  claim every stay in result.reserved { stay.arrival <= night < stay.departure }
  claim every hold in result.held { hold.arrival <= night < hold.departure }

  // An untaken room keeps its hold's rate and customer type.
  spec open = open_holds(@holds, night, as_of)
  claim result.held.size == open.size and every at, hold in result.held {
    hold.rooms <= open[at].rooms and hold == Stay { ..open[at], rooms: hold.rooms }
  }

  reserved = stays_on(@reservations, night, as_of)
  held = untaken(@shares(reserved, night, as_of), night, as_of)
  Snapshot { reserved, held }
}

// Returns a night's whole holds, including those that have been released.
pub fn Ledger.holds_on(self, night: Day, as_of: Day) -> List<Stay> {
  claim every stay: Stay {
    result.count_of(stay) == @holds.count(hold => hold.stay_on(night, as_of) == stay)
  }

  stays_on(@holds, night, as_of)
}

pub fn Ledger.has_timely_change(self, day: Day, max_days: Int) -> Bool {
  @reservations.any(history => history.has_timely_change(day, max_days))
    or @holds.any(history => history.has_timely_change(day, max_days))
}

// Returns a smaller ledger that has the same snapshots for the nights in these spans.
pub fn Ledger.narrowed(self, spans: [Span]) -> Ledger {
  Ledger {
    reservations: @reservations.filter(history => history.touches(spans)),
    holds: @holds.filter(history => history.touches(spans)),
  }
}

fn stays_on(histories: [History], night: Day, as_of: Day) -> List<Stay> {
  // No booking is lost, counted twice or made up.
  claim result.size == histories.count(history => history.stay_on(night, as_of) is not none)
  claim every stay: Stay {
    result.count_of(stay) == histories.count(history => history.stay_on(night, as_of) == stay)
  }

  histories.filter_map(history => history.stay_on(night, as_of))
}

fn is_open(hold: Stay, night: Day, as_of: Day) -> Bool {
  claim result == (as_of < night and not (hold.release is some(day) and day <= as_of))

  as_of < hold.release_day(night)
}

spec fn open_holds(holds: [History], night: Day, as_of: Day) -> List<Stay> {
  holds.filter_map(hold => hold.stay_on(night, as_of)).filter(hold => is_open(hold, night, as_of))
}

spec fn group_taken(shares: [Share], group: Size) -> Int {
  shares.sum(share => if share.hold.group == group { share.taken } else { 0 })
}

spec fn taken_from_released(shares: [Share], group: Size, night: Day, as_of: Day) -> Int {
  group_taken(shares.filter(share => not is_open(share.hold, night, as_of)), group)
}

fn Ledger.shares(self, reserved: [Stay], night: Day, as_of: Day) -> List<Share> {
  holds = stays_on(@holds, night, as_of)

  // Following the changes reads the ledger again. Which hold a room is in can only affect a
  // snapshot if its group has an open hold and another.
  contested = contested_groups(holds, night, as_of)
  kept = if contested.is_empty() {
    List.filled(holds.size, Size(0))
  } else {
    blocks = for_groups(@holds, night, as_of)
    guests = for_groups(@reservations, night, as_of)
    rooms_kept(blocks, guests, contested, night, as_of)
  }

  share_out(holds, kept, reserved, night, as_of)
}

fn contested_groups(holds: [Stay], night: Day, as_of: Day) -> List<Size> {
  holds
    .filter(hold => is_open(hold, night, as_of))
    .filter_map(hold => hold.group)
    .filter(group => holds.count(hold => hold.group == group) > 1)
}

fn for_groups(histories: [History], night: Day, as_of: Day) -> List<History> {
  histories.filter_map(history => for_group(history, night, as_of))
}

// Returns the changes up to `as_of`, if any of them had this night for a group.
fn for_group(history: History, night: Day, as_of: Day) -> History? {
  had_night = history.changes.any(change => {
    change.day <= as_of
      and change.stay is some(stay)
      and stay.group is not none
      and stay.covers(night)
  })

  if not had_night { return none }

  History { changes: history.changes.filter(change => change.day <= as_of) }
}

// Returns these groups' rooms in each of the holds that still have the night.
fn rooms_kept(
  holds: [History],
  guests: [History],
  groups: [Size],
  night: Day,
  as_of: Day,
) -> List<Size> {
  var taken = List.filled(holds.size, Size(0))
  for group in Set.of(groups) {
    for at, rooms in allotment.rooms_taken(holds, guests, group, night) { taken[at] += rooms }
  }

  var kept = List<Size>()
  for at, hold in holds {
    if hold.stay_on(night, as_of) is not none { kept.push(taken[at]) }
  }

  kept
}

// Each hold has the rooms that it `kept`, and a group's other rooms fill its open holds in order.
fn share_out(holds: [Stay], kept: [Size], reserved: [Stay], night: Day, as_of: Day) -> List<Share> {
  claim result.map(share => share.hold) == holds

  // No room is taken from two holds, and none is outside the holds while an open one has space.
  claim every group: Size { is_shared_out(result, reserved, group, night, as_of) }

  before = List.filled_by(holds.size, at => Share { hold: holds[at], taken: kept[at] })
  var shares = List<Share>()
  for at, Share { hold, taken } in before {
    invariant every group: Size {
      group_taken(shares, group) <= rooms_in_group(reserved, group)
    }

    invariant every group: Size {
      group_space(shares, group, night, as_of) == 0
        or group_taken(shares, group) + group_taken(before[at..], group)
          >= rooms_in_group(reserved, group)
    }

    booked = reserved.sum(stay => if stay.group == hold.group { stay.rooms } else { 0 })
    elsewhere = taken_for(shares, hold) + taken_for(before[at + 1..], hold)
    space = if is_open(hold, night, as_of) { hold.rooms } else { taken }
    shares.push(Share { hold, taken: (booked - elsewhere).clamp(0, space) })
  }

  shares
}

// Returns the rooms that this hold's group has in these shares.
fn taken_for(shares: [Share], hold: Stay) -> Int {
  shares.sum(share => if share.hold.group == hold.group { share.taken } else { 0 })
}

spec fn is_shared_out(
  shares: [Share],
  reserved: [Stay],
  group: Size,
  night: Day,
  as_of: Day,
) -> Bool {
  group_taken(shares, group) == rooms_in_group(reserved, group)
    or (group_taken(shares, group) < rooms_in_group(reserved, group)
      and group_space(shares, group, night, as_of) == 0)
}

spec fn group_space(shares: [Share], group: Size, night: Day, as_of: Day) -> Int {
  shares.sum(share => if share.hold.group == group and is_open(share.hold, night, as_of) {
    share.hold.rooms - share.taken
  } else {
    0
  })
}

// Returns each open hold less the rooms that were taken from it.
fn untaken(shares: [Share], night: Day, as_of: Day) -> List<Stay> {
  spec open = shares.map(share => share.hold).filter(hold => is_open(hold, night, as_of))
  claim result.size == open.size and every at, hold in result {
    hold.rooms <= open[at].rooms and hold == Stay { ..open[at], rooms: hold.rooms }
  }

  claim every group: Size {
    rooms_in_group(result, group) == group_space(shares, group, night, as_of)
  }

  claim every group: Size {
    group_space(shares, group, night, as_of) + group_taken(shares, group)
      == rooms_in_group(open, group) + taken_from_released(shares, group, night, as_of)
  }

  var remaining = List<Stay>()
  for Share { hold, taken } in shares {
    if is_open(hold, night, as_of) { remaining.push(Stay { ..hold, rooms: hold.rooms - taken }) }
  }

  remaining
}
