// Proves that following every change leaves an allotment with the bookings as they now stand.
part of allotment

spec fn steps_for(steps: [Step], owner: Int, is_hold: Bool) -> Int {
  steps.count(step => step.owner == owner and step.is_hold == is_hold)
}

spec fn are_counted(counts: [Int], steps: [Step], is_hold: Bool) -> Bool {
  every owner, count in counts { count == steps_for(steps, owner, is_hold) }
}

// Whether it has each reservation as that many of its changes left it.
spec fn Allotment.has_guests(
  self,
  guests: [History],
  counts: [Int],
  group: Size,
  night: Day,
) -> Bool {
  @booked.size == guests.size and counts.size == guests.size and every at, count in counts {
    0 <= count <= guests[at].changes.size
      and @booked[at] == (stay_after(guests[at], count, group, night)?.rooms else 0)
  }
}

spec fn Allotment.has_holds(
  self,
  holds: [History],
  counts: [Int],
  group: Size,
  night: Day,
) -> Bool {
  @holds.size == holds.size and counts.size == holds.size and every at, count in counts {
    0 <= count <= holds[at].changes.size
      and @holds[at].stands_for(stay_after(holds[at], count, group, night), night)
  }
}

spec fn Hold.stands_for(self, stay: Stay?, night: Day) -> Bool {
  @rooms == (stay?.rooms else 0) and if stay is some(hold) { @last_day == hold.release_day(night) }
}

spec fn Allotment.is_filled(self, day: Day) -> Bool {
  @waiting.is_empty() or every hold in @holds { hold.last_day < day or hold.taken == hold.rooms }
}

spec fn has_same_terms(a: [Hold], b: [Hold]) -> Bool {
  a.size == b.size and every at, hold in a {
    hold.rooms == b[at].rooms and hold.last_day == b[at].last_day
  }
}

spec fn step_count(history: History, group: Size) -> Int {
  if history.changes.any(change => change.stay?.group == group) { history.changes.size } else { 0 }
}

proof fn last_steps_leave_the_reserved_rooms(
  booked: [Size],
  guests: [History],
  group: Size,
  night: Day,
  as_of: Day,
) {
  require ends_by(guests, as_of) and booked.size == guests.size
  require every at, guest in guests {
    booked[at] == (stay_after(guest, step_count(guest, group), group, night)?.rooms else 0)
  }

  claim booked.sum()
    == rooms_in_group(guests.filter_map(guest => guest.stay_on(night, as_of)), group)

  if guests.last() is some(guest) {
    last_steps_leave_the_reserved_rooms(
      booked[..booked.size - 1],
      guests[..guests.size - 1],
      group,
      night,
      as_of,
    )
  }
}
