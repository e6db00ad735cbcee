// Follows one group's rooms on one night through every change, to find which hold each is in.
part proofs/allotment

import ./days { Day }
import ./history { History, Stay, stays_on }
import ./snapshot { rooms_in_group }

// A guest is a reservation. Guests and holds are numbered by their places in the caller's lists.
data Waiting { guest: Size, rooms: Size }
data Placed { guest: Size, hold: Size, rooms: Size }

// A hold can be drawn on until the end of `last_day`.
data Hold { rooms: Size = 0, taken: Size = 0, last_day: Day = 0 }

// `placed` is in the order that its rooms got their holds, and `waiting` in the order that its
// rooms were booked or lost one.
type Allotment {
  holds: List<Hold>,
  booked: List<Size>,
  placed: List<Placed> = [],
  waiting: List<Waiting> = [],
}
  // Each reserved room is in just one hold, or in none.
  claim every guest, rooms in @booked {
    rooms == placed_for(@placed, guest) + waiting_for(@waiting, guest)
  }

  claim every at, hold in @holds {
    hold.taken == placed_in(@placed, at) and hold.taken <= hold.rooms
  }

  claim @booked.sum() == @holds.sum(hold => hold.taken) + @waiting.sum(lot => lot.rooms)

spec fn waiting_for(waiting: [Waiting], guest: Int) -> Int {
  waiting.sum(lot => if lot.guest == guest { lot.rooms } else { 0 })
}

spec fn placed_for(placed: [Placed], guest: Int) -> Int {
  placed.sum(lot => if lot.guest == guest { lot.rooms } else { 0 })
}

spec fn placed_in(placed: [Placed], hold: Int) -> Int {
  placed.sum(lot => if lot.hold == hold { lot.rooms } else { 0 })
}

// The moment at which a reservation or a hold has its next change.
data Step { time: (Day, Int), is_hold: Bool, owner: Size }

// Returns the group's rooms in each of the holds, which are in the order that they're used up.
pub fn rooms_taken(
  holds: [History],
  guests: [History],
  group: Size,
  night: Day,
  as_of: Day,
) -> List<Size> {
  proved require ends_by(holds, as_of) and ends_by(guests, as_of)

  spec reserved = rooms_in_group(stays_on(guests, night, as_of), group)
  claim is_allotted(result, holds, reserved, group, night, as_of)

  allotment = follow(holds, guests, group, night)
  taken = allotment.holds.map(hold => hold.taken)
  proof last_steps_leave_the_reserved_rooms(allotment.booked, guests, group, night, as_of)

  prove taken.sum() <= allotment.booked.sum()
  taken
}

// No hold has more than it has space for, and no more come out of the holds than are `reserved`.
// Fewer do only if the open ones are full.
pub spec fn is_allotted(
  taken: [Size],
  holds: [History],
  reserved: Int,
  group: Size,
  night: Day,
  as_of: Day,
) -> Bool {
  taken.size == holds.size and taken.sum() <= reserved and every at, history in holds {
    if history.stay_on(night, as_of) is some(hold) and hold.group == group {
      taken[at] == hold.rooms
        or (taken[at] < hold.rooms and (taken.sum() == reserved or not hold.is_open(night, as_of)))
    } else {
      taken[at] == 0
    }
  }
}

pub spec fn ends_by(histories: [History], day: Day) -> Bool {
  every history in histories {
    every change in history.changes { change.day <= day }
  }
}

fn follow(holds: [History], guests: [History], group: Size, night: Day) -> Allotment {
  // It ends with each booking as its last change left it, and with no room waiting for an open
  // hold.
  claim result.has_guests(guests, guests.map(guest => step_count(guest, group)), group, night)
  claim result.has_holds(holds, holds.map(hold => step_count(hold, group)), group, night)
  claim every day: Day {
    if ends_by(holds, day) and ends_by(guests, day) { result.is_filled(day) }
  }

  // At any one time the reservations go first, so that a hold that's cut along with its guests
  // loses nobody else's rooms.
  var steps = steps_of(guests, group, is_hold: false)
  steps.append(steps_of(holds, group, is_hold: true))

  // Two stable sorts by an Int are quicker than one by both.
  steps.sort_by_int(step => step.time.1)
  steps.sort_by_int(step => step.time.0)
  prove every at, guest in guests {
    steps_for(steps, at, is_hold: false) == step_count(guest, group)
  }

  prove every at, hold in holds {
    steps_for(steps, at, is_hold: true) == step_count(hold, group)
  }

  var allotment = Allotment {
    holds: List.filled(holds.size, Hold {}),
    booked: List.filled(guests.size, 0),
  }

  // How many changes each has had so far.
  var hold_changes = List.filled(holds.size, 0), guest_changes = List.filled(guests.size, 0)
  for at, Step { time, is_hold, owner } in steps {
    invariant are_counted(guest_changes, steps[..at], is_hold: false)
    invariant are_counted(hold_changes, steps[..at], is_hold: true)
    invariant allotment.has_guests(guests, guest_changes, group, night)
    invariant allotment.has_holds(holds, hold_changes, group, night)
    invariant at < steps.size or at == 0 or allotment.is_filled(steps[at - 1].time.0)

    (day, _) = time
    if is_hold {
      hold_changes[owner] += 1
      stay = stay_after(holds[owner], hold_changes[owner], group, night)
      allotment.change_hold(owner, stay?.rooms else 0, last_day: stay?.release_day(night) else day)
    } else {
      guest_changes[owner] += 1
      stay = stay_after(guests[owner], guest_changes[owner], group, night)
      allotment.change_reservation(owner, stay?.rooms else 0)
    }

    if steps.get(at + 1)?.time != time { allotment.fill(day) }
  }

  prove every at, guest in guests { guest_changes[at] == step_count(guest, group) }
  prove every at, hold in holds { hold_changes[at] == step_count(hold, group) }
  allotment
}

// Returns the stay that the first `count` changes leave, if it's for the group's night.
fn stay_after(history: History, count: Size, group: Size, night: Day) -> Stay? {
  stay = try history.changes.get(count - 1)?.stay
  if stay.group == group and stay.covers(night) { stay } else { none }
}

fn steps_of(histories: [History], group: Size, is_hold: Bool) -> List<Step> {
  claim every step in result {
    step.is_hold == is_hold
      and step.owner < histories.size
      and any change in histories[step.owner].changes { change.day == step.time.0 }
  }

  claim every owner, history in histories {
    steps_for(result, owner, is_hold) == step_count(history, group)
  }

  var steps = List<Step>()
  for owner, history in histories {
    invariant every other, each in histories {
      steps_for(steps, other, is_hold) == if other < owner { step_count(each, group) } else { 0 }
    }

    if not history.changes.any(change => change.stay?.group == group) { continue }

    spec before = steps
    for at, change in history.changes {
      invariant every other: Int {
        steps_for(steps, other, is_hold)
          == steps_for(before, other, is_hold) + if other == owner { at } else { 0 }
      }

      steps.push(Step { time: (change.day, change.ns_since_midnight), is_hold, owner })
    }
  }

  steps
}

// A reservation that's cut gives up its rooms that have no hold, and then those that got one last.
fn Allotment.change_reservation(edit self, guest: Size, rooms: Size) {
  claim @booked.size == (old @booked).size and every at, had in old @booked {
    @booked[at] == if at == guest { rooms } else { had }
  }

  claim has_same_terms(@holds, old @holds)

  // No other reservation's room leaves its hold, and its own leave only if it has too many.
  claim @placed.size == (old @placed).size and every at, lot in old @placed {
    if lot.guest != guest { @placed[at] == lot }
  }

  claim if rooms >= (old @booked)[guest] { @placed == old @placed }

  had = replace(edit @booked[guest], rooms)
  if rooms > had { @waiting.push(Waiting { guest, rooms: rooms - had }) }
  if rooms >= had { return }

  var excess = had - rooms
  for at in reverse 0..@waiting.size {
    invariant excess >= 0 and (excess == 0 or waiting_for(@waiting[at..], guest) == 0)
    invariant @booked.sum() + excess
      == @holds.sum(hold => hold.taken) + @waiting.sum(lot => lot.rooms)

    if excess == 0 { return }
    if @waiting[at].guest != guest { continue }

    gone = min(excess, @waiting[at].rooms)
    @waiting[at].rooms -= gone
    excess -= gone
  }

  for at in reverse 0..@placed.size {
    invariant excess >= 0
      and (excess == 0 or placed_for(@placed[at..], guest) + waiting_for(@waiting, guest) == 0)

    invariant every other, count in @booked {
      count + (if other == guest { excess } else { 0 })
        == placed_for(@placed, other) + waiting_for(@waiting, other)
    }

    invariant @booked.sum() + excess
      == @holds.sum(hold => hold.taken) + @waiting.sum(lot => lot.rooms)

    if excess == 0 { return }
    if @placed[at].guest != guest { continue }

    gone = min(excess, @placed[at].rooms)
    @placed[at].rooms -= gone
    @holds[@placed[at].hold].taken -= gone
    excess -= gone
  }
}

// A hold that's cut below what was taken from it keeps the rooms that it got first.
fn Allotment.change_hold(edit self, hold: Size, rooms: Size, last_day: Day) {
  // No room leaves another hold, and this one keeps as many as it has space for.
  claim @placed.size == (old @placed).size and every at, lot in old @placed {
    if lot.hold != hold { @placed[at] == lot }
  }

  claim @holds.size == (old @holds).size and every at, was in old @holds {
    @holds[at]
      == if at == hold { Hold { rooms, taken: min(was.taken, rooms), last_day } } else { was }
  }

  claim @booked == old @booked

  taken = @holds[hold].taken
  @holds[hold] = Hold { rooms, taken: min(taken, rooms), last_day }
  if taken <= rooms { return }

  var space = rooms
  for at in 0..@placed.size {
    invariant space >= 0 and space + placed_in(@placed[..at], hold) == rooms
    invariant space == max(rooms - placed_in((old @placed)[..at], hold), 0)
    invariant @waiting.sum(lot => lot.rooms)
      == (old @waiting).sum(lot => lot.rooms) + max(placed_in((old @placed)[..at], hold) - rooms, 0)

    edit lot = @placed[at]
    if lot.hold != hold { continue }

    kept = min(space, lot.rooms)
    if kept < lot.rooms {
      @waiting.push(Waiting { guest: lot.guest, rooms: lot.rooms - kept })
    }

    lot.rooms = kept
    space -= kept
  }
}

// The rooms with no hold fill the holds that are still open on this day, each in its turn.
fn Allotment.fill(edit self, day: Day) {
  // No room leaves its hold, and none joins one that has been released.
  claim @placed.size >= (old @placed).size and @placed[..(old @placed).size] == old @placed
  claim every at, hold in old @holds {
    if hold.last_day < day { @holds[at] == hold }
  }

  claim @booked == old @booked and has_same_terms(@holds, old @holds)

  claim @waiting.is_empty()
    or every hold in @holds { hold.last_day < day or hold.taken == hold.rooms }

  for at, edit hold in @holds {
    while day <= hold.last_day and hold.taken < hold.rooms and not @waiting.is_empty() {
      Waiting { guest, rooms } = @waiting[0]
      moved = min(rooms, hold.rooms - hold.taken)
      @placed.push(Placed { guest, hold: at, rooms: moved })
      hold.taken += moved
      if moved < rooms { @waiting[0].rooms -= moved } else { _ = @waiting.remove(0) }
    }
  }
}
