// What was booked for one night at the end of one day, and what it adds up to.
import ./history { Stay }

// Each of `held` has only the rooms that nobody had taken yet.
pub data Snapshot { reserved: List<Stay>, held: List<Stay> }

// `rooms` includes those that are `held` for groups, and those that groups have `taken`. `revenue`
// is in hundredths of the hotel's currency.
pub data Tally { rooms: Int = 0, held: Int = 0, taken: Int = 0, revenue: i128 = 0 }

pub fn Tally.group_rooms(self) -> Int { @held + @taken }
pub fn Tally.other_rooms(self) -> Int { @rooms - @group_rooms() }

// With `no_groups`, this leaves out the held rooms and those whose reservation names a group.
pub fn Snapshot.counted(take self, no_groups: Bool) -> Snapshot {
  claim if no_groups {
    result.held.is_empty() and every stay: Stay {
      result.reserved.count_of(stay)
        == if stay.group is none { @reserved.count_of(stay) } else { 0 }
    }
  } else {
    result == self
  }

  if not no_groups { return self }

  Snapshot { reserved: @reserved.filter(stay => stay.group is none), held: [] }
}

// The group rooms are all that `no_groups` leaves out.
pub proof fn only_group_rooms_are_left_out(whole: Snapshot) {
  claim whole.total().group_rooms() + whole.counted(no_groups: true).total().rooms
    == whole.total().rooms

  prove whole.reserved.filter(stay => stay.group is none).sum(stay => stay.rooms)
      + whole.reserved.sum(stay => if stay.group is none { 0 } else { stay.rooms })
    == whole.reserved.sum(stay => stay.rooms)
}

pub fn Snapshot.tally(self, customer_type: Size) -> Tally {
  claim result.held == type_rooms(@held, customer_type)
  claim result.taken == type_taken(@reserved, customer_type)
  claim result.rooms == type_rooms(@reserved, customer_type) + result.held
  claim result.revenue
    == type_revenue(@reserved, customer_type) + type_revenue(@held, customer_type)

  Snapshot {
    reserved: @reserved.filter(stay => stay.customer_type == customer_type),
    held: @held.filter(stay => stay.customer_type == customer_type),
  }.total()
}

pub fn Snapshot.total(self) -> Tally {
  claim result.held == @held.sum(stay => stay.rooms)
  claim result.taken == @reserved.sum(stay => if stay.group is none { 0 } else { stay.rooms })
  claim result.rooms == (@reserved + @held).sum(stay => stay.rooms)
  claim result.revenue == (@reserved + @held).sum(stay => stay.rate.units * stay.rooms)

  held = @held.sum(stay => stay.rooms)
  Tally {
    rooms: @reserved.sum(stay => stay.rooms) + held,
    held,
    taken: @reserved.sum(stay => if stay.group is none { 0 } else { stay.rooms }),
    revenue: revenue_of(@reserved) + revenue_of(@held),
  }
}

pub spec fn rooms_in_group(stays: [Stay], group: Size) -> Int {
  stays.sum(stay => if stay.group == group { stay.rooms } else { 0 })
}

spec fn type_rooms(stays: [Stay], customer_type: Size) -> Int {
  stays.sum(stay => if stay.customer_type == customer_type { stay.rooms } else { 0 })
}

spec fn type_taken(stays: [Stay], customer_type: Size) -> Int {
  stays.sum(stay => {
    if stay.customer_type == customer_type and stay.group is not none { stay.rooms } else { 0 }
  })
}

spec fn type_revenue(stays: [Stay], customer_type: Size) -> Int {
  stays.sum(stay => if stay.customer_type == customer_type {
    stay.rate.units * stay.rooms
  } else {
    0
  })
}

fn revenue_of(stays: [Stay]) -> i128 {
  claim result == stays.sum(stay => stay.rate.units * stay.rooms)

  var revenue: i128 = 0
  for stay in stays { revenue += i128(stay.rate.units) * stay.rooms }
  revenue
}
