import ./bookings { booked_on, history_of, stay_of }
import ./history { Rooms }

fn pickup_of(books: Ledger, first: Day, last: Day) -> Pickup {
  hotel = Hotel { name: "Harbor", groups: ["Choir"], ledger: books }
  measure_span(hotel, Span { first, last }, as_of: 20, gain_days: 7)[0]
}

test "only the chosen nights count, however many there are" {
  books = Ledger {
    holds: [booked_on(1, stay_of(10, arrival: 25, nights: 175, group: 0, release: 150))],
    reservations: [
      booked_on(13, stay_of(3, arrival: 25, nights: 175, group: 0)),
      booked_on(14, stay_of(1, arrival: 25, nights: 175, group: 0)),
    ],
  }

  count = each(1, batch_stretches, batch_stretches + 1, 80)
  expect pickup_of(books, 30, 29 + count) == Pickup {
    block: 10 * count,
    taken: 4 * count,
    held: 6 * count,
    gain: count,
    nights: Span { first: 30, last: 29 + count },
    release: 30,
  }
}

test "no night is lost between batches, when each night has a reservation of its own" {
  books = Ledger {
    reservations: List.filled_by(99, at => booked_on(1, stay_of(at, arrival: 21 + at, group: 0))),
  }

  count = each(batch_stretches, batch_stretches + 1, 80)
  expect pickup_of(books, 22, 21 + count)
    == Pickup { taken: count * (count + 1) / 2, nights: Span { first: 22, last: 21 + count } }
}

test "a hold that's full or released is in the block, but doesn't set the release" {
  books = Ledger {
    holds: [
      booked_on(1, stay_of(4, arrival: 50, group: 0, release: 25)),
      booked_on(2, stay_of(5, arrival: 50, group: 0, release: 20)),
      booked_on(3, stay_of(6, arrival: 50, group: 0, release: 40)),
    ],
    reservations: [booked_on(4, stay_of(4, arrival: 50, group: 0))],
  }

  expect pickup_of(books, 21, 99)
    == Pickup { block: 15, taken: 4, held: 6, nights: Span { first: 50, last: 50 }, release: 40 }
}

test "a night that only lost rooms is one of the group's nights, even if another gained them" {
  moved =
    history_of([(1, stay_of(5, arrival: 30, group: 0)), (14, stay_of(5, arrival: 90, group: 0))])
  expect pickup_of(Ledger { reservations: [moved] }, 21, 99)
    == Pickup { taken: 5, nights: Span { first: 30, last: 90 } }
}

test "a hold of no rooms has no nights" {
  expect pickup_of(
    Ledger { holds: [booked_on(1, stay_of(0, arrival: 30, nights: 2, group: 0))] },
    21,
    99,
  ) == Pickup {}
}

// It's far too many nights to visit one by one.
const age = 1_000_000_000_000

type Ages = Int where 0 <= it <= 9

// Nights that begin some ages from now, and last for up to nine more.
data Far { start: Ages, ages: Ages, extra_nights: u8 }

fn Far.nights(self) -> Span {
  first = 21 + @start * age
  Span { first, last: first + @ages * age + @extra_nights }
}

fn Far.booking(self, day: Day, rooms: Rooms) -> History {
  Span { first, last } = @nights()
  booked_on(day, stay_of(rooms, arrival: first, nights: last - first + 1, group: 0))
}

fn Far.nights_in(self, span: Span) -> Int {
  max(min(@nights().last, span.last) - max(@nights().first, span.first) + 1, 0)
}

test "the work doesn't grow with the nights chosen, or with how far off or long the stays are" (
  holds: [Far; 3],
  reservations: [Far; 3],
  chosen: Far,
) {
  books = Ledger {
    holds: holds.map(far => far.booking(1, 10)),
    reservations: reservations.map(far => far.booking(14, 2)),
  }

  span = chosen.nights()
  found = pickup_of(books, span.first, span.last)
  expect found.block == 10 * holds.sum(far => far.nights_in(span))
  expect found.taken == 2 * reservations.sum(far => far.nights_in(span))
  expect found.gain == found.taken

  inside = (holds[..] + reservations[..]).filter(far => far.nights_in(span) > 0)
  expect found.nights?.first == inside.map(far => max(far.nights().first, span.first)).min()
  expect found.nights?.last == inside.map(far => min(far.nights().last, span.last)).max()
}
