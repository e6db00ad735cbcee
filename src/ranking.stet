// Finds the nights that are running unusually ahead of last year, or behind it.
import ./days { Day }

pub type Score = Decimal(2)
pub type Direction = behind | ahead

// One hotel's night. `hotel` is its position in the report.
pub data Candidate { hotel: Size, night: Day, rooms: Size, last_year: Size }

const unusual: Score = 2

// The gap between the years, in standard deviations: if rooms were booked one at a time at the
// same rate in both, it would vary by about the square root of their total. It's rounded toward 0.
pub fn score(rooms: Size, last_year: Size) -> Score {
  claim if result > 0 { rooms > last_year }
  claim if result < 0 { rooms < last_year }
  claim if rooms == last_year {
    result == 0
  } else {
    spec size = result.units.abs()
    spec square = 10_000 * (rooms - last_year) * (rooms - last_year)
    size * size * (rooms + last_year) <= square < (size + 1) * (size + 1) * (rooms + last_year)
  }

  gap = rooms - last_year
  if gap == 0 { return 0 }

  square = (gap * 100).mul_div(gap * 100, rooms + last_year, :down)
    else panic("it's at most 10,000 times the gap")
  prove square * (rooms + last_year) <= 10_000 * gap * gap < (square + 1) * (rooms + last_year)
  root = square.isqrt()
  Score.units(gap.sign() * root)
}

// It's negative for a night that's running the other way.
fn Candidate.strength(self, direction: Direction) -> Score {
  claim (result >= unusual) == is_unusual(self, direction)
  claim if score(@rooms, @last_year) returns shown { result.units.abs() == shown.units.abs() }

  match direction {
    :ahead => score(@rooms, @last_year)
    :behind => score(@last_year, @rooms)
  }
}

// The gap is in this direction, and at least twice the square root of both years' rooms.
spec fn is_unusual(night: Candidate, direction: Direction) -> Bool {
  gap = if direction is :ahead {
    night.rooms - night.last_year
  } else {
    night.last_year - night.rooms
  }

  gap > 0 and gap * gap >= 4 * (night.rooms + night.last_year)
}

// Returns the `top` most unusual nights in one direction. Of two that tie, the nearer is first.
pub fn rank(candidates: [Candidate], direction: Direction, top: Int) -> List<Candidate> {
  require top >= 1

  claim every night in result { candidates.has(night) }
  claim if direction is :ahead {
    every night in result { night.rooms > night.last_year }
  }

  claim if direction is :behind {
    every night in result { night.rooms < night.last_year }
  }

  claim every night in result { is_unusual(night, direction) }
  claim result.size == min(top, candidates.count(night => is_unusual(night, direction)))
  claim every at in 1..result.size { not outranks(result[at], result[at - 1], direction) }

  // No night is listed twice, or left out for one that it outranks.
  claim every night in result { result.count_of(night) <= candidates.count_of(night) }
  claim every night in candidates {
    result.count_of(night) == candidates.count_of(night)
      or every listed in result { not outranks(night, listed, direction) }
  }

  var ranked = candidates.filter(night => night.strength(direction) >= unusual)
  ranked.sort_by(night => (-night.strength(direction).units, night.night))
  ranked.truncate(min(top, ranked.size))
  ranked
}

spec fn outranks(a: Candidate, b: Candidate, direction: Direction) -> Bool {
  a.strength(direction) > b.strength(direction)
    or (a.strength(direction) == b.strength(direction) and a.night < b.night)
}
