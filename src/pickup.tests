import ./history { Change, History, Rooms }

// A change that books the nights from `first` to `last` for the only group.
fn booked(day: Day, first: Day, last: Day, rooms: Rooms, release: Day? = none) -> Change {
  stay = Stay { arrival: first, departure: last + 1, rooms, rate: 1, customer_type: 0, group: 0 }
  Change { day, stay: Stay { ..stay, release } }
}

fn once(change: Change) -> History { History { changes: [change] } }

fn pickup_of(books: Ledger, first: Day, last: Day) -> Pickup {
  hotel = Hotel { name: "Harbor", groups: ["Choir"], ledger: books }
  measure_span(hotel, Span { first, last }, as_of: 20, gain_days: 7)[0]
}

test "only the chosen nights count, however many there are" {
  books = Ledger {
    holds: [once(booked(1, 25, 199, 10, release: 150))],
    reservations: [once(booked(13, 25, 199, 3)), once(booked(14, 25, 199, 1))],
  }

  count = each(1, batch_stretches, batch_stretches + 1, 80)
  expect pickup_of(books, 30, 29 + count) == Pickup {
    block: 10 * count,
    taken: 4 * count,
    held: 6 * count,
    gain: count,
    nights: Span { first: 30, last: 29 + count },
    release: 30,
  }
}

test "no night is lost between batches, when each night has a reservation of its own" {
  books = Ledger { reservations: List.filled_by(99, at => once(booked(1, 21 + at, 21 + at, at))) }
  count = each(batch_stretches, batch_stretches + 1, 80)
  expect pickup_of(books, 22, 21 + count)
    == Pickup { taken: count * (count + 1) / 2, nights: Span { first: 22, last: 21 + count } }
}

test "a hold that's full or released is in the block, but doesn't set the release" {
  books = Ledger {
    holds: [
      once(booked(1, 50, 50, 4, release: 25)),
      once(booked(2, 50, 50, 5, release: 20)),
      once(booked(3, 50, 50, 6, release: 40)),
    ],
    reservations: [once(booked(4, 50, 50, 4))],
  }

  expect pickup_of(books, 21, 99)
    == Pickup { block: 15, taken: 4, held: 6, nights: Span { first: 50, last: 50 }, release: 40 }
}

test "a night that only lost rooms is one of the group's nights, even if another gained them" {
  moved = History { changes: [booked(1, 30, 30, 5), booked(14, 90, 90, 5)] }
  expect pickup_of(Ledger { reservations: [moved] }, 21, 99)
    == Pickup { taken: 5, nights: Span { first: 30, last: 90 } }
}

test "a hold of no rooms has no nights" {
  expect pickup_of(Ledger { holds: [once(booked(1, 30, 31, 0))] }, 21, 99) == Pickup {}
}

// It's far too many nights to visit one by one.
const age = 1_000_000_000_000

type Ages = Int where 0 <= it <= 9

// Nights that begin some ages from now, and last for up to nine more.
data Far { start: Ages, ages: Ages, extra_nights: u8 }

fn Far.nights(self) -> Span {
  first = 21 + @start * age
  Span { first, last: first + @ages * age + @extra_nights }
}

fn Far.booking(self, day: Day, rooms: Rooms) -> History {
  once(booked(day, @nights().first, @nights().last, rooms))
}

fn Far.nights_in(self, span: Span) -> Int {
  max(min(@nights().last, span.last) - max(@nights().first, span.first) + 1, 0)
}

test "the work doesn't grow with the nights chosen, or with how far off or long the stays are" (
  holds: [Far; 3],
  reservations: [Far; 3],
  chosen: Far,
) {
  books = Ledger {
    holds: holds.map(far => far.booking(1, 10)),
    reservations: reservations.map(far => far.booking(14, 2)),
  }

  span = chosen.nights()
  found = pickup_of(books, span.first, span.last)
  expect found.block == 10 * holds.sum(far => far.nights_in(span))
  expect found.taken == 2 * reservations.sum(far => far.nights_in(span))
  expect found.gain == found.taken

  inside = (holds[..] + reservations[..]).filter(far => far.nights_in(span) > 0)
  expect found.nights?.first == inside.map(far => max(far.nights().first, span.first)).min()
  expect found.nights?.last == inside.map(far => min(far.nights().last, span.last)).max()
}
