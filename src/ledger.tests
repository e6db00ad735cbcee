import ./bookings { booked_on, history_of, stay_of }
import ./history { Change }
import ./snapshot { Tally }

fn Ledger.rooms_on(self, days_seen: [Day]) -> List<Int> {
  days_seen.map(day => @snapshot(50, day).tally(0).rooms)
}

test "rooms taken from a hold count once, at their own rate" {
  ledger = Ledger {
    holds: [booked_on(1, stay_of(10, rate: 80, group: 0))],
    reservations: [booked_on(2, stay_of(4, rate: 100, group: 0))],
  }

  expect ledger.snapshot(50, 1).tally(0) == Tally { rooms: 10, held: 10, revenue: 800_00 }
  expect ledger.snapshot(50, 2).tally(0) == Tally { rooms: 10, held: 6, taken: 4, revenue: 880_00 }
  expect ledger.snapshot(50, 2).tally(1) == Tally {}
  expect ledger.snapshot(51, 2).tally(0) == Tally {}
}

test "a group can take more than its hold, and other guests take nothing from it" {
  ledger = Ledger {
    holds: [booked_on(1, stay_of(10, group: 0))],
    reservations: [
      booked_on(2, stay_of(1, group: none)),
      booked_on(3, stay_of(2, group: 1)),
      booked_on(4, stay_of(12, group: 0)),
    ],
  }

  expect ledger.rooms_on([0, 1, 2, 3, 4]) == [0, 10, 11, 13, 15]
}

test "a canceled reservation gives its rooms back to the hold" {
  ledger = Ledger {
    holds: [booked_on(1, stay_of(10, rate: 80, group: 0))],
    reservations: [history_of([(2, stay_of(4, rate: 100, group: 0)), (3, none)])],
  }

  expect ledger.snapshot(50, 3).tally(0) == Tally { rooms: 10, held: 10, revenue: 800_00 }
}

test "a room isn't taken from two of a group's holds" {
  ledger = Ledger {
    holds: [booked_on(1, stay_of(3, group: 0)), booked_on(1, stay_of(5, group: 0))],
    reservations: [booked_on(2, stay_of(4, group: 0))],
  }

  expect ledger.snapshot(50, 2).held.map(hold => hold.rooms) == [0, 4]
}

test "untaken rooms go on the release day, or else on the night itself" {
  reservations: List<History> = [booked_on(2, stay_of(4, group: 0))]
  released = Ledger { holds: [booked_on(1, stay_of(10, group: 0, release: 20))], reservations }
  expect released.rooms_on([19, 20, 21]) == [10, 4, 4]

  kept = Ledger {
    holds: [booked_on(1, stay_of(10, group: 0, release: each(none, 60)))],
    reservations,
  }

  expect kept.rooms_on([49, 50, 51]) == [10, 4, 4]
}

type Early = Int where 0 <= it <= 5
type Few = Int where 0 <= it <= 9

// A change to a hold or a reservation, for one of two groups.
data Drawn { day: Early, rooms: Few, is_other_group: Bool, release: Early? }

fn Drawn.change(self, is_hold: Bool) -> Change {
  group = if @is_other_group { 1 } else { 0 }
  stay = stay_of(@rooms, group: group, release: if is_hold { @release } else { none })
  Change { day: @day, stay }
}

fn histories_of(drawn: [[Drawn; 2]], is_hold: Bool) -> List<History> {
  drawn.map(pair => History {
    changes: pair.sorted_by(each => each.day).map(each => each.change(is_hold)),
  })
}

test "a release gives up that hold's untaken rooms, and leaves the other holds as they were" (
  holds: [[Drawn; 2]; 5],
  reservations: [[Drawn; 2]; 4],
  today: Early,
) {
  ledger = Ledger {
    holds: histories_of(holds, is_hold: true),
    reservations: histories_of(reservations, is_hold: false),
  }

  var extended = copy ledger
  for edit hold in extended.holds {
    for edit change in hold.changes {
      if edit change.stay is some(stay) and stay.release == today { stay.release = 40 }
    }
  }

  expect ledger.snapshot(50, today).held
    == extended.snapshot(50, today).held.filter(hold => hold.release != 40)
}

// Every drawn change is made by day 5. Each hold has its position as its customer type.
fn drawn_ledger(holds: [[Drawn; 2]], reservations: [[Drawn; 2]]) -> Ledger {
  var numbered = histories_of(holds, is_hold: true)
  for at, edit hold in numbered {
    for edit change in hold.changes {
      if edit change.stay is some(stay) { stay.customer_type = at }
    }
  }

  Ledger { holds: numbered, reservations: histories_of(reservations, is_hold: false) }
}

fn Ledger.held_in(self, hold: Size, day: Day) -> Int { @snapshot(50, day).tally(hold).held }

test "no change to one hold takes a room out of another" (
  holds: [[Drawn; 2]; 5],
  reservations: [[Drawn; 2]; 4],
  drawn: Drawn?,
) {
  changed = each(0..5)
  var ledger = drawn_ledger(holds, reservations)
  var stay = drawn?.change(is_hold: true).stay
  if edit stay is some(hold) { hold.customer_type = changed }
  ledger.holds[changed].changes.push(Change { day: 6, stay })

  for other in 0..5 {
    if other != changed { expect ledger.held_in(other, 6) <= ledger.held_in(other, 5) }
  }
}

test "a cancellation gives each hold the rooms that it took, whoever has booked since" (
  holds: [[Drawn; 2]; 5],
  reservations: [[Drawn; 2]; 2],
  first: Few,
  second: Few,
) {
  var ledger = drawn_ledger(holds, reservations)

  // The last hold has space for everyone, so no room is waiting to fill those that are given back.
  ledger.holds[4] = booked_on(0, stay_of(99, customer_type: 4, group: 0))

  canceled = history_of([(6, stay_of(first, group: 0)), (8, none)])
  ledger.reservations.append([canceled, booked_on(7, stay_of(second, group: 0))])

  for hold in 0..5 {
    took = ledger.held_in(hold, 5) - ledger.held_in(hold, 6)
    expect ledger.held_in(hold, 8) == ledger.held_in(hold, 7) + took
  }
}
