// Follows one group's rooms on one night through every change, to find which hold each is in.
import ./days { Day }
import ./history { History, Rooms, Stay }

// A guest is a reservation. Guests and holds are numbered by their places in the caller's lists.
data Waiting { guest: Size, rooms: Size }
data Placed { guest: Size, hold: Size, rooms: Size }

// A hold can be drawn on until the end of `last_day`.
data Hold { rooms: Size = 0, taken: Size = 0, last_day: Day = 0 }

// `placed` is in the order that its rooms got their holds, and `waiting` in the order that its
// rooms were booked or lost one.
type Allotment {
  holds: List<Hold>,
  booked: List<Size>,
  placed: List<Placed> = [],
  waiting: List<Waiting> = [],
}
  // Each reserved room is in just one hold, or in none.
  claim every guest, rooms in @booked {
    rooms == placed_for(@placed, guest) + waiting_for(@waiting, guest)
  }

  claim every at, hold in @holds {
    hold.taken == placed_in(@placed, at) and hold.taken <= hold.rooms
  }

spec fn waiting_for(waiting: [Waiting], guest: Int) -> Int {
  waiting.sum(lot => if lot.guest == guest { lot.rooms } else { 0 })
}

spec fn placed_for(placed: [Placed], guest: Int) -> Int {
  placed.sum(lot => if lot.guest == guest { lot.rooms } else { 0 })
}

spec fn placed_in(placed: [Placed], hold: Int) -> Int {
  placed.sum(lot => if lot.hold == hold { lot.rooms } else { 0 })
}

// A change that leaves a reservation or a hold with this stay for the group's night.
data Step { time: (Day, Int), is_hold: Bool, owner: Size, stay: Stay? }

// Returns the group's rooms in each of the holds, which are in the order that they're used up.
pub fn rooms_taken(holds: [History], guests: [History], group: Size, night: Day) -> List<Size> {
  // At any one time the reservations go first, so that a hold that's cut along with its guests
  // loses nobody else's rooms.
  var steps = steps_of(guests, group, night, is_hold: false)
  steps.append(steps_of(holds, group, night, is_hold: true))
  steps.sort_by(step => step.time)

  var allotment = Allotment {
    holds: List.filled(holds.size, Hold {}),
    booked: List.filled(guests.size, 0),
  }

  for at, step in steps {
    (day, _) = step.time
    rooms = step.stay?.rooms else 0
    if step.is_hold {
      allotment.change_hold(step.owner, rooms, last_day: step.stay?.release_day(night) else day)
    } else {
      allotment.change_reservation(step.owner, rooms)
    }

    if steps.get(at + 1)?.time != step.time { allotment.fill(day) }
  }

  allotment.holds.map(hold => hold.taken)
}

fn steps_of(histories: [History], group: Size, night: Day, is_hold: Bool) -> List<Step> {
  var steps = List<Step>()
  for owner, history in histories {
    if not history.changes.any(change => change.stay?.group == group) { continue }

    for change in history.changes {
      counts = change.stay is some(stay) and stay.group == group and stay.covers(night)
      time = (change.day, change.ns_since_midnight)
      steps.push(Step { time, is_hold, owner, stay: if counts { change.stay } else { none } })
    }
  }

  steps
}

// A reservation that's cut gives up its rooms that have no hold, and then those that got one last.
fn Allotment.change_reservation(edit self, guest: Size, rooms: Size) {
  claim @booked[guest] == rooms

  // No other reservation's room leaves its hold, and its own leave only if it has too many.
  claim @placed.size == (old @placed).size and every at, lot in old @placed {
    if lot.guest != guest { @placed[at] == lot }
  }

  claim if rooms >= (old @booked)[guest] { @placed == old @placed }

  had = replace(edit @booked[guest], rooms)
  if rooms > had { @waiting.push(Waiting { guest, rooms: rooms - had }) }
  if rooms >= had { return }

  var excess = had - rooms
  for at in reverse 0..@waiting.size {
    invariant excess >= 0 and (excess == 0 or waiting_for(@waiting[at..], guest) == 0)

    if excess == 0 { return }
    if @waiting[at].guest != guest { continue }

    gone = min(excess, @waiting[at].rooms)
    @waiting[at].rooms -= gone
    excess -= gone
  }

  for at in reverse 0..@placed.size {
    invariant excess >= 0
      and (excess == 0 or placed_for(@placed[at..], guest) + waiting_for(@waiting, guest) == 0)

    invariant every other, count in @booked {
      count + (if other == guest { excess } else { 0 })
        == placed_for(@placed, other) + waiting_for(@waiting, other)
    }

    if excess == 0 { return }
    if @placed[at].guest != guest { continue }

    gone = min(excess, @placed[at].rooms)
    @placed[at].rooms -= gone
    @holds[@placed[at].hold].taken -= gone
    excess -= gone
  }
}

// A hold that's cut below what was taken from it keeps the rooms that it got first.
fn Allotment.change_hold(edit self, hold: Size, rooms: Size, last_day: Day) {
  // No room leaves another hold, and this one keeps as many as it has space for.
  claim @placed.size == (old @placed).size and every at, lot in old @placed {
    if lot.hold != hold { @placed[at] == lot }
  }

  claim @holds[hold].taken == min((old @holds)[hold].taken, rooms)
  claim @booked == old @booked

  taken = @holds[hold].taken
  @holds[hold] = Hold { rooms, taken: min(taken, rooms), last_day }
  if taken <= rooms { return }

  var space = rooms
  for at in 0..@placed.size {
    invariant space >= 0 and space + placed_in(@placed[..at], hold) == rooms
    invariant space == max(rooms - placed_in((old @placed)[..at], hold), 0)

    edit lot = @placed[at]
    if lot.hold != hold { continue }

    kept = min(space, lot.rooms)
    if kept < lot.rooms {
      @waiting.push(Waiting { guest: lot.guest, rooms: lot.rooms - kept })
    }

    lot.rooms = kept
    space -= kept
  }
}

// The rooms with no hold fill the holds that are still open on this day, each in its turn.
fn Allotment.fill(edit self, day: Day) {
  // No room leaves its hold, and none joins one that has been released.
  claim @placed.size >= (old @placed).size and @placed[..(old @placed).size] == old @placed
  claim every at, hold in old @holds {
    if hold.last_day < day { @holds[at] == hold }
  }

  claim @booked == old @booked

  claim @waiting.is_empty()
    or every hold in @holds { hold.last_day < day or hold.taken == hold.rooms }

  for at, edit hold in @holds {
    while day <= hold.last_day and hold.taken < hold.rooms and not @waiting.is_empty() {
      Waiting { guest, rooms } = @waiting[0]
      moved = min(rooms, hold.rooms - hold.taken)
      @placed.push(Placed { guest, hold: at, rooms: moved })
      hold.taken += moved
      if moved < rooms { @waiting[0].rooms -= moved } else { _ = @waiting.remove(0) }
    }
  }
}
