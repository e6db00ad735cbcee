// The numbers that the report gives for a night or a period, and how they add up.
import ./history { Rate }
import ./snapshot { Tally }

// What was booked at one point, and how many rooms that was up on a few days before.
pub data Position { booked: Tally = Tally {}, gain: Int = 0 }

// The rooms that last year's night finished with, and those that this year's is expected to.
pub data Finish { last_year: Int, projected: Int }

// `last_year` is none if there's nothing to compare with. `finish` is also none if the comparison
// night hasn't happened yet.
pub data Figures {
  this_year: Position = Position {},
  last_year: Position? = none,
  finish: Finish? = none,
}

pub type Percent = Decimal(1)

pub fn Position.rooms_before_gain(self) -> Int { @booked.rooms - @gain }

// Returns how many rooms this year is ahead by.
pub fn Figures.pace(self) -> Int? { @this_year.booked.rooms - (try @last_year).booked.rooms }

pub fn Figures.last_year_rate(self) -> Rate? { average_rate((try @last_year).booked) }

pub fn Figures.projected_occupancy(self, capacity: Int) -> Percent? {
  percent((try @finish).projected, capacity)
}

// Pairs customer types with their figures, and leaves out the types that have nothing to show.
pub fn named(customer_types: [Text], by_type: [Figures]) -> List<(Text, Figures)> {
  var pairs = List<(Text, Figures)>()
  for kind, part in by_type {
    if not part.is_empty() { pairs.push((customer_types[kind], part)) }
  }

  pairs
}

fn Figures.is_empty(self) -> Bool {
  @this_year == Position {}
    and (@last_year else Position {}) == Position {}
    and (@finish?.last_year else 0) == 0
}

// A figure that any part lacks is missing from the total too, so that no total mixes a whole
// period this year with a part of it last year.
pub fn total(parts: [Figures]) -> Figures {
  claim adds_up(result, parts)

  var sum = parts.first() else return Figures {}
  for at in 1..parts.size {
    invariant adds_up(sum, parts[..at])

    part = parts[at]
    sum = Figures {
      this_year: sum.this_year.plus(part.this_year),
      last_year: if (sum.last_year, part.last_year) is (some(a), some(b)) {
        a.plus(b)
      } else {
        none
      },
      finish: if (sum.finish, part.finish) is (some(a), some(b)) { a.plus(b) } else { none },
    }
  }

  sum
}

pub spec fn adds_up(sum: Figures, parts: [Figures]) -> Bool {
  positions_add_up(sum.this_year, parts.map(part => part.this_year))
    and (sum.last_year is not none)
      == (parts.size > 0 and every part in parts { part.last_year is not none })
    and (sum.finish is not none)
      == (parts.size > 0 and every part in parts { part.finish is not none })
    and if sum.last_year is some(position) {
      positions_add_up(position, parts.map(part => part.last_year else Position {}))
    }
    and if sum.finish is some(end) {
      end.last_year == parts.sum(part => part.finish?.last_year else 0)
        and end.projected == parts.sum(part => part.finish?.projected else 0)
    }
}

spec fn positions_add_up(sum: Position, parts: [Position]) -> Bool {
  sum.booked.rooms == parts.sum(part => part.booked.rooms)
    and sum.booked.held == parts.sum(part => part.booked.held)
    and sum.booked.taken == parts.sum(part => part.booked.taken)
    and sum.booked.revenue == parts.sum(part => part.booked.revenue)
    and sum.gain == parts.sum(part => part.gain)
}

fn Position.plus(self, other: Position) -> Position {
  booked = Tally {
    rooms: @booked.rooms + other.booked.rooms,
    held: @booked.held + other.booked.held,
    taken: @booked.taken + other.booked.taken,
    revenue: @booked.revenue + other.booked.revenue,
  }

  Position { booked, gain: @gain + other.gain }
}

fn Finish.plus(self, other: Finish) -> Finish {
  Finish { last_year: @last_year + other.last_year, projected: @projected + other.projected }
}

// Returns none if no rooms are booked.
pub fn average_rate(tally: Tally) -> Rate? {
  claim if tally.rooms == 0 { result is none }
  claim if tally.rooms > 0 {
    result is some(rate) and 2 * (rate.units * tally.rooms - tally.revenue).abs() <= tally.rooms
  }

  Rate.units(Int(try tally.revenue.div_round(tally.rooms, :half_up)))
}

// Returns none if `whole` is 0.
pub fn percent(part: Int, whole: Int) -> Percent? {
  Percent.from_ratio(part * 100, whole, :half_up)
}

expect average_rate(Tally { rooms: 3, revenue: 200_00 }) == 66.67
expect average_rate(Tally {}) is none
expect percent(-1, 16) == -6.3
expect percent(1, 0) is none

test "a total has a comparison only if every part has one" {
  position = Position { booked: Tally { rooms: 2, held: 1, revenue: 50 }, gain: -1 }
  doubled = Position { booked: Tally { rooms: 4, held: 2, revenue: 100 }, gain: -2 }
  compared = Figures { this_year: position, last_year: position }
  expect total([compared, compared]) == Figures { this_year: doubled, last_year: doubled }
  expect total([compared, Figures { this_year: position }]) == Figures { this_year: doubled }
}
