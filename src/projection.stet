// Projects where a night will finish, by assuming that it gains what its comparison night went on
// to gain.
import ./snapshot { Tally }

// One customer type's rooms: this year's, last year's at the same point, and last year's in the
// end.
pub data Course { now: Tally, then: Tally, final: Tally }

// One customer type's rooms, and how many it would finish with if there were no limit.
data Outlook { booked: Size, demand: Size }

// Returns the projected rooms of each customer type.
pub fn project(courses: [Course], limit: Size) -> List<Size> {
  claim result.size == courses.size
  claim result.sum() == min(expected_rooms(courses), limit)

  // It has every room that groups have taken, unless the limit is lower.
  claim result.sum() >= min(courses.sum(course => course.now.taken), limit)

  fit(outlooks_of(courses), limit)
}

// Both kinds of room gain what they went on to gain last year. Each type's other rooms stop at 0,
// and the group rooms together stop at those that are taken.
pub spec fn expected_rooms(courses: [Course]) -> Int {
  courses.sum(course => max(all_expected(course) - groups_expected(course), 0))
    + max(courses.sum(course => groups_expected(course)), courses.sum(course => course.now.taken))
}

spec fn all_expected(course: Course) -> Int {
  course.now.rooms + course.final.rooms - course.then.rooms
}

spec fn groups_expected(course: Course) -> Int {
  Course { now, then, final } = course
  now.held + now.taken + final.held + final.taken - then.held - then.taken
}

// Returns the most rooms that can be projected for the business that isn't groups.
pub fn limit(capacity: Size, group_rooms: Size, booked: Size) -> Size {
  claim result == min(capacity, max(capacity - group_rooms, booked))

  // Groups lose no room to a guest who has yet to book, and no booked guest loses one to a group.
  claim result + group_rooms <= capacity or result <= booked
  claim min(booked, capacity) <= result <= capacity
  claim result + group_rooms >= capacity

  min(max(capacity - group_rooms, booked), capacity)
}

// Each type has its other rooms and its taken ones. The rest of the group rooms are projected
// together, and the types share them by how many each would have had alone.
fn outlooks_of(courses: [Course]) -> List<Outlook> {
  claim result.size == courses.size
  claim result.sum(outlook => outlook.demand) == expected_rooms(courses)

  together = courses.sum(course => course.more_group_rooms())
  shares = if together > 0 {
    share(together, courses.map(course => Size(max(course.more_group_rooms(), 0))))
  } else {
    List.filled(courses.size, Size(0))
  }

  prove together
    == courses.sum(course => groups_expected(course)) - courses.sum(course => course.now.taken)
  prove shares.sum() == max(together, 0)

  var outlooks = List<Outlook>()
  for kind, course in courses {
    invariant outlooks.size == kind
    invariant outlooks.sum(outlook => outlook.demand)
      == courses[..kind].sum(each => max(all_expected(each) - groups_expected(each), 0))
        + courses[..kind].sum(each => each.now.taken)
        + shares[..kind].sum()

    demand = max(course.other_rooms(), 0) + course.now.taken + shares[kind]
    outlooks.push(Outlook { booked: course.now.rooms, demand })
  }

  outlooks
}

// Returns the rooms that aren't group rooms, plus what those went on to gain last year.
fn Course.other_rooms(self) -> Int {
  @now.other_rooms() + @final.other_rooms() - @then.other_rooms()
}

// Returns the group rooms to expect beyond those that are taken: the held ones, plus what all the
// group rooms went on to gain last year.
fn Course.more_group_rooms(self) -> Int { @now.held + @final.group_rooms() - @then.group_rooms() }

// Returns the projected rooms of each customer type. If they would pass the limit, the rooms
// that are already booked come first, and the types share what's left by their expected gains.
fn fit(outlooks: [Outlook], limit: Size) -> List<Size> {
  claim result.size == outlooks.size
  claim result.sum() <= limit
  claim result.sum() == min(outlooks.sum(outlook => outlook.demand), limit)

  demand = outlooks.map(outlook => outlook.demand)
  if demand.sum() <= limit { return demand }

  kept = outlooks.map(outlook => outlook.kept())
  if kept.sum() > limit { return share(limit, kept) }

  gains = outlooks.map(outlook => Size(outlook.demand - outlook.kept()))
  var projected = share(limit - kept.sum(), gains)
  for at, rooms in kept { projected[at] += rooms }

  projected
}

fn Outlook.kept(self) -> Size { min(@booked, @demand) }

// Splits whole rooms in proportion to the weights. Those left over go to the largest remainders.
fn share(rooms: Size, weights: [Size]) -> List<Size> {
  proved require weights.sum() > 0

  claim result.size == weights.size and result.sum() == rooms

  // No room could change hands and leave the shares nearer to their exact proportions.
  claim every a in 0..weights.size {
    every b in 0..weights.size {
      shortfall(rooms, weights, result, a) - shortfall(rooms, weights, result, b) <= weights.sum()
    }
  }

  whole = weights.sum()
  var shares = List<Size>(), owed = List<Int>()
  for at, weight in weights {
    invariant shares.sum() * whole <= rooms * weights[..at].sum()
    invariant every a in 0..at {
      0 <= owed[a] < whole and owed[a] == shortfall(rooms, weights, shares, a)
    }

    shares.push(rooms * weight / whole)
    owed.push(rooms * weight % whole)
  }

  for given in shares.sum()..rooms {
    invariant shares.sum() == given
    invariant every a in 0..weights.size { owed[a] == shortfall(rooms, weights, shares, a) }
    invariant every a in 0..weights.size {
      every b in 0..weights.size { owed[a] - owed[b] <= whole }
    }

    at = owed.find_max_by(remainder => remainder) else panic("there's at least one weight")
    shares[at] += 1
    owed[at] -= whole
  }

  shares
}

// How far a share is below its exact proportion, where one room is `weights.sum()`.
spec fn shortfall(rooms: Int, weights: [Size], shares: [Size], at: Int) -> Int {
  require 0 <= at < weights.size and at < shares.size

  rooms * weights[at] - shares[at] * weights.sum()
}
