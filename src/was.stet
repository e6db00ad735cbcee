// Was: the score that a night had at the start of the gain window.
part proofs/was

import ./days { Day, DayCount }
import ./figures { Figures }
import ./hotel { Hotel }
import ./ledger
import ./pace { Night, measure }
import ./ranking { Score }
import ./viewpoint { Viewpoint }

// Returns none if last year would then be seen from before the hotel's records began, when the
// rooms are unknown and not 0.
pub fn score(night: Night) -> Score? {
  claim (result is not none)
    == (night.is_last_year_gain_known
      and night.by_type.size > 0
      and every part in night.by_type { part.last_year is not none })

  claim if result is some(was) {
    spec rooms = night.by_type.sum(part => rooms_less_gain(part))
    spec last_year = night.by_type.sum(part => last_year_less_gain(part))
    0 <= rooms <= 1 << 56 and 0 <= last_year <= 1 << 56 and was == ranking.score(rooms, last_year)
  }

  if not night.is_last_year_gain_known { return none }

  total = night.total()
  prove night.by_type.sum(part => last_year_less_gain(part))
    == night.by_type.sum(part => part.last_year?.booked.rooms else 0)
      - night.by_type.sum(part => part.last_year?.gain else 0)
  ranking.score(total.this_year.rooms_before_gain(), (try total.last_year).rooms_before_gain())
}

spec fn rooms_less_gain(part: Figures) -> Int { part.this_year.booked.rooms - part.this_year.gain }

spec fn last_year_less_gain(part: Figures) -> Int {
  (part.last_year?.booked.rooms else 0) - (part.last_year?.gain else 0)
}
