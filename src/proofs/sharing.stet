// Proves that a hold with no competitor needs no changes followed, and that the others get theirs.
part of sharing

spec fn competes(holds: [Stay], group: Size, night: Day, as_of: Day) -> Bool {
  holds.count(hold => hold.group == group) > 1
    and any hold in holds { hold.group == group and hold.is_open(night, as_of) }
}

spec fn is_lone(share: Share, reserved: [Stay], night: Day, as_of: Day) -> Bool {
  if share.hold.group is some(group) {
    share.taken
      == if share.hold.is_open(night, as_of) {
        min(rooms_in_group(reserved, group), share.hold.rooms)
      } else {
        0
      }
  }
}

proof fn lone_shares_are_right(
  shares: [Share],
  reserved: [Stay],
  group: Size,
  night: Day,
  as_of: Day,
) {
  require not competes(shares.map(share => share.hold), group, night, as_of)
  require every share in shares {
    if share.hold.group == group { is_lone(share, reserved, night, as_of) }
  }

  claim is_shared_out(shares, reserved, group, night, as_of)
  claim if every share in shares {
    not (share.hold.group == group and share.hold.is_open(night, as_of))
  } {
    group_taken(shares, group) == 0 and group_space(shares, group, night, as_of) == 0
  }

  if shares.size > 0 {
    lone_shares_are_right(shares[..shares.size - 1], reserved, group, night, as_of)
  }
}

proof fn changes_so_far_keep_the_holds(holds: [History], night: Day, as_of: Day) {
  claim holds
      .filter_map(hold => changes_so_far(hold, night, as_of, needs_group: false))
      .filter_map(cut => cut.stay_on(night, as_of))
    == holds.filter_map(hold => hold.stay_on(night, as_of))

  if holds.size > 0 {
    changes_so_far_keep_the_holds(holds[..holds.size - 1], night, as_of)
  }
}

proof fn changes_so_far_keep_the_guests(guests: [History], group: Size, night: Day, as_of: Day) {
  claim rooms_in_group(
    guests
      .filter_map(guest => changes_so_far(guest, night, as_of, needs_group: true))
      .filter_map(cut => cut.stay_on(night, as_of)),
    group,
  ) == rooms_in_group(guests.filter_map(guest => guest.stay_on(night, as_of)), group)

  if guests.size > 0 {
    changes_so_far_keep_the_guests(guests[..guests.size - 1], group, night, as_of)
  }
}
