// How much of each group's block has been taken, and when the rest is given up.
import ./days { Day, Span }
import ./history { Stay }
import ./hotel { Hotel }
import ./ledger { Ledger }
import ./pace { Viewpoint, batch_nights }

// One group's room nights.
pub data Pickup {
  block: Int = 0,        // in its holds, released or not
  taken: Int = 0,        // in its reservations
  held: Int = 0,         // untaken, and not yet released
  gain: Int = 0,         // the recent change in `taken`
  nights: Span? = none,  // from the first to the last night on which block, taken or gain isn't 0
  release: Day? = none,  // the earliest day on which a held room goes
}

// The result is in the order of the hotel's groups.
pub fn measure_span(hotel: Hotel, span: Span, view: Viewpoint) -> List<Pickup> {
  var totals = List.filled(hotel.groups.size, Pickup {})
  for first in span.first..=span.last by batch_nights {
    batch = Span { first, last: min(first + batch_nights - 1, span.last) }
    narrowed = hotel.ledger.narrowed([batch])
    for night in batch.first..=batch.last {
      parts = measure(narrowed, totals.size, night, view)
      totals = List.filled_by(totals.size, group => totals[group].plus(parts[group]))
    }
  }

  totals
}

fn measure(books: Ledger, group_count: Size, night: Day, view: Viewpoint) -> List<Pickup> {
  now = books.snapshot(night, view.as_of)
  earlier = books.snapshot(night, view.as_of - view.gain_days)
  blocks = rooms_by_group(books.holds_on(night, view.as_of), group_count)
  taken = rooms_by_group(now.reserved, group_count)
  taken_earlier = rooms_by_group(earlier.reserved, group_count)
  held = rooms_by_group(now.held, group_count)
  List.filled_by(group_count, group => {
    gain = taken[group] - taken_earlier[group]
    is_listed = blocks[group] != 0 or taken[group] != 0 or gain != 0
    Pickup {
      block: blocks[group],
      taken: taken[group],
      held: held[group],
      gain,
      nights: if is_listed { Span { first: night, last: night } } else { none },
      release: if held[group] > 0 { first_release(now.held, group, night) } else { none },
    }
  })
}

fn rooms_by_group(stays: [Stay], group_count: Size) -> List<Int> {
  var rooms = List.filled(group_count, 0)
  for stay in stays {
    if stay.group is some(group) { rooms[group] += stay.rooms }
  }

  rooms
}

// A hold with nothing untaken has nothing to release.
fn first_release(held: [Stay], group: Size, night: Day) -> Day? {
  held
    .filter(hold => hold.group == group and hold.rooms > 0)
    .map(hold => ledger.release_day(hold, night))
    .min()
}

fn Pickup.plus(self, other: Pickup) -> Pickup {
  Pickup {
    block: @block + other.block,
    taken: @taken + other.taken,
    held: @held + other.held,
    gain: @gain + other.gain,
    nights: if (@nights, other.nights) is (some(a), some(b)) {
      Span { first: min(a.first, b.first), last: max(a.last, b.last) }
    } else {
      @nights else other.nights
    },
    release: if (@release, other.release) is (some(a), some(b)) {
      min(a, b)
    } else {
      @release else other.release
    },
  }
}
