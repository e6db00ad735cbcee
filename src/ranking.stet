// Finds the nights that are running unusually ahead of last year, or behind it.
import ./days { Day }

pub type Score = Decimal(2)
pub type Direction = behind | ahead

// One hotel's night. `hotel` is its position in the report.
pub data Candidate { hotel: Size, night: Day, rooms: Size, last_year: Size }

const unusual: Score = 2

// The gap between the years, in standard deviations: if rooms were booked one at a time at the
// same rate in both, it would vary by about the square root of their total. It's rounded toward 0.
pub fn score(rooms: Size, last_year: Size) -> Score {
  claim if result > 0 { rooms > last_year }
  claim if result < 0 { rooms < last_year }

  gap = rooms - last_year
  if gap == 0 { return 0 }

  square = (gap * 100).mul_div(gap * 100, rooms + last_year, :down)
    else panic("it's at most 10,000 times the gap")
  Score.units(gap.sign() * square.isqrt())
}

// It's negative for a night that's running the other way.
fn Candidate.strength(self, direction: Direction) -> Score {
  match direction {
    :ahead => score(@rooms, @last_year)
    :behind => score(@last_year, @rooms)
  }
}

// Returns the `top` most unusual nights in one direction. Of two that tie, the nearer is first.
pub fn rank(candidates: [Candidate], direction: Direction, top: Int) -> List<Candidate> {
  require top >= 1

  claim every night in result { candidates.has(night) }
  claim if direction is :ahead {
    every night in result { night.rooms > night.last_year }
  }

  claim if direction is :behind {
    every night in result { night.rooms < night.last_year }
  }

  claim every at in 1..result.size {
    result[at - 1].strength(direction) >= result[at].strength(direction)
  }

  claim result.size == min(top, candidates.count(night => night.strength(direction) >= unusual))

  var ranked = candidates.filter(night => night.strength(direction) >= unusual)
  ranked.sort_by(night => (-night.strength(direction).units, night.night))
  ranked.truncate(min(top, ranked.size))
  ranked
}
