// Projects where a night will finish, by assuming that it gains what its comparison night went on
// to gain.

// One customer type's rooms. `still_to_come` is negative if last year lost rooms from here on.
pub data Outlook { booked: Size, still_to_come: Int }

fn Outlook.demand(self) -> Size { max(@booked + @still_to_come, 0) }
fn Outlook.kept(self) -> Size { min(@booked, @demand()) }

// One customer type's rooms, with its group rooms apart. Whatever its group rooms went on to gain
// or lose last year is still to come for the `held` ones, since those that are `taken` are kept.
pub data Split { others: Outlook, taken: Size, held: Outlook }

// Returns each type's outlook, once the group rooms have been projected together. Each type has its
// taken rooms, and they share the rest of the group part by how many more each would have had
// alone.
pub fn combine(splits: [Split]) -> List<Outlook> {
  claim result.size == splits.size
  claim result.sum(each => max(each.booked + each.still_to_come, 0))
    == splits.sum(each => max(each.others.booked + each.others.still_to_come, 0))
      + splits.sum(each => each.taken)
      + max(splits.sum(each => each.held.booked + each.held.still_to_come), 0)

  rest = splits.sum(split => split.held.booked + split.held.still_to_come)
  shares = if rest > 0 {
    share(rest, splits.map(split => split.held.demand()))
  } else {
    List.filled(splits.size, Size(0))
  }

  prove shares.sum() == max(rest, 0)

  var outlooks = List<Outlook>()
  for kind, Split { others, taken, held } in splits {
    invariant outlooks.size == kind
    invariant outlooks.sum(each => max(each.booked + each.still_to_come, 0))
      == splits[..kind].sum(each => max(each.others.booked + each.others.still_to_come, 0))
        + splits[..kind].sum(each => each.taken)
        + shares[..kind].sum()

    booked = others.booked + taken + held.booked
    outlooks.push(Outlook {
      booked,
      still_to_come: others.demand() + taken + shares[kind] - booked,
    })
  }

  outlooks
}

// Returns the most rooms that can be projected for the business that isn't groups.
pub fn limit(capacity: Size, group_rooms: Size, booked: Size) -> Size {
  claim result == min(capacity, max(capacity - group_rooms, booked))

  // Groups lose no room to a guest who has yet to book, and no booked guest loses one to a group.
  claim result + group_rooms <= capacity or result <= booked
  claim min(booked, capacity) <= result <= capacity
  claim result + group_rooms >= capacity

  min(max(capacity - group_rooms, booked), capacity)
}

// Returns the projected rooms of each customer type. If they wouldn't fit in the hotel, the rooms
// that are already booked come first, and the types share what's left by their expected gains.
pub fn project(outlooks: [Outlook], capacity: Size) -> List<Size> {
  claim result.size == outlooks.size
  claim result.sum() <= capacity
  claim result.sum()
    == min(outlooks.sum(each => max(each.booked + each.still_to_come, 0)), capacity)

  demand = outlooks.map(outlook => outlook.demand())
  if demand.sum() <= capacity { return demand }

  kept = outlooks.map(outlook => outlook.kept())
  if kept.sum() > capacity { return share(capacity, kept) }

  gains = outlooks.map(outlook => Size(outlook.demand() - outlook.kept()))
  var projected = share(capacity - kept.sum(), gains)
  for at, rooms in kept { projected[at] += rooms }

  projected
}

// Splits whole rooms in proportion to the weights. Those left over go to the largest remainders.
fn share(rooms: Size, weights: [Size]) -> List<Size> {
  proved require weights.sum() > 0

  claim result.size == weights.size and result.sum() == rooms

  // No room could change hands and leave the shares nearer to their exact proportions.
  claim every a in 0..weights.size {
    every b in 0..weights.size {
      shortfall(rooms, weights, result, a) - shortfall(rooms, weights, result, b) <= weights.sum()
    }
  }

  whole = weights.sum()
  var shares = List<Size>(), owed = List<Int>()
  for at, weight in weights {
    invariant shares.sum() * whole <= rooms * weights[..at].sum()
    invariant every a in 0..at {
      0 <= owed[a] < whole and owed[a] == shortfall(rooms, weights, shares, a)
    }

    shares.push(rooms * weight / whole)
    owed.push(rooms * weight % whole)
  }

  for given in shares.sum()..rooms {
    invariant shares.sum() == given
    invariant every a in 0..weights.size { owed[a] == shortfall(rooms, weights, shares, a) }
    invariant every a in 0..weights.size {
      every b in 0..weights.size { owed[a] - owed[b] <= whole }
    }

    at = owed.find_max_by(remainder => remainder) else panic("there's at least one weight")
    shares[at] += 1
    owed[at] -= whole
  }

  shares
}

// How far a share is below its exact proportion, where one room is `weights.sum()`.
spec fn shortfall(rooms: Int, weights: [Size], shares: [Size], at: Int) -> Int {
  require 0 <= at < weights.size and at < shares.size

  rooms * weights[at] - shares[at] * weights.sum()
}
