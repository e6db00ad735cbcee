// How much of each group's block has been taken, and when the rest is given up.
import ./days { Day, DayCount, Span }
import ./history { History, Stay }
import ./hotel { Hotel }
import ./ledger { Ledger }
import ./snapshot { rooms_in_group }

const batch_stretches = 21  // This only affects speed.

// One group's room nights.
pub data Pickup {
  block: Int = 0,        // in its holds, released or not
  taken: Int = 0,        // in its reservations
  held: Int = 0,         // untaken, and not yet released
  gain: Int = 0,         // the recent change in `taken`
  nights: Span? = none,  // from the first to the last night on which block, taken or gain isn't 0
  release: Day? = none,  // the earliest day on which a held room goes
}

// The result is in the order of the hotel's groups.
pub fn measure_span(hotel: Hotel, span: Span, as_of: Day, gain_days: DayCount) -> List<Pickup> {
  // Otherwise a hold could be open on only some of a stretch's nights.
  require span.first > as_of

  claim before Ledger.snapshot(_, _, seen_on) { seen_on <= as_of }
  claim before Ledger.holds_on(_, _, seen_on) { seen_on <= as_of }

  var totals = List.filled(hotel.groups.size, Pickup {})
  stretches = stretches_of(hotel.ledger, span)
  for batch in stretches.chunks(batch_stretches) {
    measured = Span { first: batch[0].first, last: batch[batch.size - 1].first }
    narrowed = hotel.ledger.narrowed([measured])
    for stretch in batch {
      parts = measure(narrowed, totals.size, stretch.first, as_of, gain_days)
      totals = List.filled_by(totals.size, group => totals[group].plus(parts[group].over(stretch)))
    }
  }

  totals
}

// Cuts the span wherever a group's stay has ever begun or ended. A stretch's nights then all have
// the same group rooms, so only its first has to be measured.
fn stretches_of(books: Ledger, span: Span) -> List<Span> {
  var edges = Set.of([span.first, span.last + 1])
  add_edges(edit edges, books.holds)
  add_edges(edit edges, books.reservations)
  cuts = edges.keys().filter(day => span.first <= day <= span.last + 1).sorted()
  List.filled_by(cuts.size - 1, at => Span { first: cuts[at], last: cuts[at + 1] - 1 })
}

fn add_edges(edit edges: Set<Day>, histories: [History]) {
  for history in histories {
    for change in history.changes {
      if change.stay is some(stay) and stay.group is not none {
        edges.extend([stay.arrival, stay.departure])
      }
    }
  }
}

fn measure(
  books: Ledger,
  group_count: Size,
  night: Day,
  as_of: Day,
  gain_days: DayCount,
) -> List<Pickup> {
  spec seen = books.snapshot(night, as_of)
  spec before_gain = books.snapshot(night, as_of - gain_days)
  claim result.size == group_count
  claim every group, part in result {
    part.block == rooms_in_group(books.holds_on(night, as_of), group)
      and part.taken == rooms_in_group(seen.reserved, group)
      and part.held == rooms_in_group(seen.held, group)
      and part.gain == part.taken - rooms_in_group(before_gain.reserved, group)
  }

  // The groups have every room that `--no-groups` leaves out, and no others.
  claim if seen.total() returns whole {
    if every hold in seen.held { hold.group is not none } {
      result.sum(part => part.taken) + result.sum(part => part.held) == whole.group_rooms()
    }
  }

  claim every group, part in result {
    if part.held > 0 {
      part.release == first_release(seen.held, group, night)
    } else {
      part.release is none
    }
  }

  now = books.snapshot(night, as_of)
  earlier = books.snapshot(night, as_of - gain_days)
  blocks = rooms_by_group(books.holds_on(night, as_of), group_count)
  taken = rooms_by_group(now.reserved, group_count)
  taken_earlier = rooms_by_group(earlier.reserved, group_count)
  held = rooms_by_group(now.held, group_count)
  parts = List.filled_by(group_count, group => {
    gain = taken[group] - taken_earlier[group]
    is_listed = blocks[group] != 0 or taken[group] != 0 or gain != 0
    Pickup {
      block: blocks[group],
      taken: taken[group],
      held: held[group],
      gain,
      nights: if is_listed { Span { first: night, last: night } } else { none },
      release: if held[group] > 0 { first_release(now.held, group, night) } else { none },
    }
  })

  prove parts.sum(part => part.taken) == taken.sum()
  prove parts.sum(part => part.held) == held.sum()

  parts
}

fn rooms_by_group(stays: [Stay], group_count: Size) -> List<Int> {
  claim result.size == group_count
  claim every group, rooms in result { rooms == rooms_in_group(stays, group) }
  claim result.sum() == stays.sum(stay => if stay.group is none { 0 } else { stay.rooms })

  var rooms = List.filled(group_count, 0)
  for stay in stays {
    if stay.group is some(group) { rooms[group] += stay.rooms }
  }

  rooms
}

// A hold with nothing untaken has nothing to release.
fn first_release(held: [Stay], group: Size, night: Day) -> Day? {
  // No held room goes before this day, and some go on it.
  claim if result is some(day) {
    (any hold in held {
      is_held_for(hold, group) and (day == night or day == hold.release)
    })
      and every hold in held {
        if is_held_for(hold, group) { day <= night and day <= (hold.release else night) }
      }
  } else {
    every hold in held { not is_held_for(hold, group) }
  }

  held
    .filter(hold => hold.group == group and hold.rooms > 0)
    .map(hold => hold.release_day(night))
    .min()
}

spec fn is_held_for(hold: Stay, group: Size) -> Bool { hold.group == group and hold.rooms > 0 }

// Returns a stretch's total, given its first night's. No later night's held rooms go sooner.
fn Pickup.over(self, stretch: Span) -> Pickup {
  count = stretch.last - stretch.first + 1
  Pickup {
    block: @block * count,
    taken: @taken * count,
    held: @held * count,
    gain: @gain * count,
    nights: if @nights is none { none } else { stretch },
    release: @release,
  }
}

fn Pickup.plus(self, other: Pickup) -> Pickup {
  Pickup {
    block: @block + other.block,
    taken: @taken + other.taken,
    held: @held + other.held,
    gain: @gain + other.gain,
    nights: if (@nights, other.nights) is (some(a), some(b)) {
      Span { first: min(a.first, b.first), last: max(a.last, b.last) }
    } else {
      @nights else other.nights
    },
    release: if (@release, other.release) is (some(a), some(b)) {
      min(a, b)
    } else {
      @release else other.release
    },
  }
}
