// Shares each group's reserved rooms among its holds, to find the rooms that are still held. Where
// a group's holds compete, its allotment alone decides. Any other hold has a `lone_share`.
part proofs/sharing

import ./allotment
import ./days { Day }
import ./history { History, Rooms, Stay, stays_on }
import ./snapshot { rooms_in_group }

// A hold, and how many of its group's rooms were taken from it.
pub data Share { hold: Stay, taken: Rooms } where taken <= hold.rooms

// Returns a share for each hold that has the night. A guest is a reservation.
pub fn share_out(
  holds: [History],
  guests: [History],
  reserved: [Stay],
  night: Day,
  as_of: Day,
) -> List<Share> {
  proved require reserved == stays_on(guests, night, as_of)

  claim result.map(share => share.hold) == stays_on(holds, night, as_of)

  // No room is taken from two holds, and none is outside the holds while an open one has space.
  claim every group: Size { is_shared_out(result, reserved, group, night, as_of) }

  standing = stays_on(holds, night, as_of)
  competing = competing_groups(standing, night, as_of)

  // Following the changes reads the whole ledger again, and most nights don't need it.
  if competing.is_empty() {
    shares = standing.map(hold => lone_share(hold, reserved, night, as_of))
    prove every group: Size { is_shared_out(shares, reserved, group, night, as_of) } by {
      lone_shares_are_right(shares, reserved, group, night, as_of)
    }

    return shares
  }

  hold_changes = holds.filter_map(hold => changes_so_far(hold, night, as_of, needs_group: false))
  guest_changes = guests.filter_map(guest => changes_so_far(guest, night, as_of, needs_group: true))
  proof changes_so_far_keep_the_holds(holds, night, as_of)
  prove every group: Size {
    rooms_in_group(reserved, group) == rooms_in_group(stays_on(guest_changes, night, as_of), group)
  } by {
    changes_so_far_keep_the_guests(guests, group, night, as_of)
  }

  followed_shares(hold_changes, guest_changes, competing, reserved, night, as_of)
}

// Which hold a room is in can only affect a snapshot if its group has an open hold and another.
fn competing_groups(holds: [Stay], night: Day, as_of: Day) -> List<Size> {
  claim every group: Size { result.has(group) == competes(holds, group, night, as_of) }

  holds
    .filter(hold => hold.is_open(night, as_of))
    .filter_map(hold => hold.group)
    .filter(group => holds.count(hold => hold.group == group) > 1)
}

// An open hold with no competitor has all of its group's rooms that fit. If a group's holds have
// all been released, none of them holds anything, whatever was taken from it.
fn lone_share(hold: Stay, reserved: [Stay], night: Day, as_of: Day) -> Share {
  claim result.hold == hold and is_lone(result, reserved, night, as_of)

  if not hold.is_open(night, as_of) { return Share { hold, taken: 0 } }

  booked = reserved.sum(stay => if stay.group == hold.group { stay.rooms } else { 0 })
  Share { hold, taken: min(booked, hold.rooms) }
}

// Returns a booking's changes up to `as_of`, if any of them had this night, and a group if that's
// needed.
pub fn changes_so_far(booking: History, night: Day, as_of: Day, needs_group: Bool) -> History? {
  claim if result is some(cut) { cut.stay_on(night, as_of) == booking.stay_on(night, as_of) }
  claim if result is none and booking.stay_on(night, as_of) is some(stay) {
    needs_group and stay.group is none
  }

  had_night = booking.changes.any(change => {
    change.day <= as_of
      and change.stay is some(stay)
      and (stay.group is not none or not needs_group)
      and stay.covers(night)
  })

  if not had_night { return none }

  cut = History { changes: booking.changes.filter(change => change.day <= as_of) }
  proof history.later_changes_are_ignored(booking, cut, night, as_of)
  cut
}

// A competing group's holds have the rooms that its changes left in them.
fn followed_shares(
  holds: [History],
  guests: [History],
  competing: [Size],
  reserved: [Stay],
  night: Day,
  as_of: Day,
) -> List<Share> {
  proved require allotment.ends_by(holds, as_of) and allotment.ends_by(guests, as_of)
  proved require every group: Size {
    rooms_in_group(reserved, group) == rooms_in_group(stays_on(guests, night, as_of), group)
  }

  proved require competing == competing_groups(stays_on(holds, night, as_of), night, as_of)

  claim result.map(share => share.hold) == stays_on(holds, night, as_of)
  claim every group: Size { is_shared_out(result, reserved, group, night, as_of) }

  followed = Map.of(
    Set.of(competing).keys(),
    group => (group, allotment.rooms_taken(holds, guests, group, night, as_of)),
  )
  prove every group, taken in followed {
    allotment.is_allotted(taken, holds, rooms_in_group(reserved, group), group, night, as_of)
  }

  prove every group in competing { followed.has(group) }

  var shares = List<Share>()
  for at, history in holds {
    invariant shares.map(share => share.hold)
      == holds[..at].filter_map(each => each.stay_on(night, as_of))
    invariant every group, taken in followed {
      group_taken(shares, group) == taken[..at].sum()
        and (taken.sum() == rooms_in_group(reserved, group)
          or group_space(shares, group, night, as_of) == 0)
    }

    invariant every share in shares {
      (share.hold.group is some(group) and followed.has(group))
        or is_lone(share, reserved, night, as_of)
    }

    hold = history.stay_on(night, as_of) else continue
    if hold.group is some(group) and followed.get(group) is some(taken) {
      shares.push(Share { hold, taken: taken[at] })
    } else {
      shares.push(lone_share(hold, reserved, night, as_of))
    }
  }

  prove shares.map(share => share.hold) == stays_on(holds, night, as_of)
  prove every group: Size {
    if not followed.has(group) { is_shared_out(shares, reserved, group, night, as_of) }
  } by {
    lone_shares_are_right(shares, reserved, group, night, as_of)
  }

  shares
}

// Returns each open hold less the rooms that were taken from it.
pub fn untaken(shares: [Share], night: Day, as_of: Day) -> List<Stay> {
  spec open = shares.map(share => share.hold).filter(hold => hold.is_open(night, as_of))
  claim result.size == open.size and every at, hold in result {
    hold.rooms <= open[at].rooms and hold == Stay { ..open[at], rooms: hold.rooms }
  }

  claim every group: Size {
    rooms_in_group(result, group) == group_space(shares, group, night, as_of)
  }

  // What's held and what's taken make up the open holds, and the rooms taken from released ones.
  claim every group: Size {
    rooms_in_group(result, group) + group_taken(shares, group)
      == rooms_in_group(open, group) + taken_from_released(shares, group, night, as_of)
  }

  var remaining = List<Stay>()
  for Share { hold, taken } in shares {
    if hold.is_open(night, as_of) { remaining.push(Stay { ..hold, rooms: hold.rooms - taken }) }
  }

  remaining
}

spec fn is_shared_out(
  shares: [Share],
  reserved: [Stay],
  group: Size,
  night: Day,
  as_of: Day,
) -> Bool {
  group_taken(shares, group) == rooms_in_group(reserved, group)
    or (group_taken(shares, group) < rooms_in_group(reserved, group)
      and group_space(shares, group, night, as_of) == 0)
}

spec fn group_taken(shares: [Share], group: Size) -> Int {
  shares.sum(share => if share.hold.group == group { share.taken } else { 0 })
}

spec fn group_space(shares: [Share], group: Size, night: Day, as_of: Day) -> Int {
  shares.sum(share => if share.hold.group == group and share.hold.is_open(night, as_of) {
    share.hold.rooms - share.taken
  } else {
    0
  })
}

pub spec fn taken_from_released(shares: [Share], group: Size, night: Day, as_of: Day) -> Int {
  group_taken(shares.filter(share => not share.hold.is_open(night, as_of)), group)
}
