// Sets each future night beside the same point last year.
part proofs/pace

import ./calendar { Match }
import ./comparison
import ./days { Day, DayCount, Span }
import ./figures { Figures, Finish, Position }
import ./hotel { Hotel }
import ./ledger { Ledger }
import ./projection { Course }
import ./snapshot { Snapshot }
import ./viewpoint { Viewpoint }

const batch_nights = 21  // This only affects speed.

// The group rooms that a night's figures leave out, now and at the same point last year.
pub data LeftOut { this_year: Size = 0, last_year: Size = 0 }

// `by_type` is in the order of the hotel's customer types.
pub data Night {
  day: Day,
  capacity: Size,
  comparison: Match?,
  by_type: List<Figures>,
  left_out: LeftOut,
  is_last_year_gain_known: Bool = false,  // the records had begun when last year's window did
}

pub fn Night.total(self) -> Figures {
  claim figures.adds_up(result, @by_type)

  figures.total(@by_type)
}

// Gains are over the last `gain_days`. A snapshot reads the whole ledger, so the nights go in
// batches, each with only the bookings that can affect it.
pub fn measure_span(hotel: Hotel, span: Span, view: Viewpoint, gain_days: DayCount) -> List<Night> {
  claim before Ledger.snapshot(_, _, seen_on) { seen_on <= view.as_of }

  // Every night is there, as the whole ledger gives it, so the rules of `measure` hold of each.
  claim result.size == span.last - span.first + 1
  claim every at, night in result {
    if measure(hotel, span.first + at, view, gain_days) returns whole { night == whole }
  }

  var nights = List<Night>(), narrowed = Hotel { ..hotel, ledger: Ledger {} }
  for first in span.first..=span.last by batch_nights {
    invariant nights.size == first - span.first
    invariant every at, night in nights {
      if measure(hotel, span.first + at, view, gain_days) returns whole { night == whole }
    }

    batch = Span { first, last: min(first + batch_nights - 1, span.last) }
    spans = [batch, comparison_span(hotel, batch)]
    narrowed.ledger = hotel.ledger.narrowed(spans)
    for night in batch.first..=batch.last {
      nights.push(measure(narrowed, night, view, gain_days))
      proof narrowing_keeps_night(hotel, narrowed, spans, night, view, gain_days)
    }
  }

  nights
}

fn comparison_span(hotel: Hotel, span: Span) -> Span {
  claim every night in span.first..=span.last { result.has(hotel.calendar.comparison(night).night) }

  start = hotel.calendar.comparison(span.first).night
  var found = Span { first: start, last: start }
  for night in span.first..span.last + 1 {
    earlier = hotel.calendar.comparison(night).night
    found = Span { first: min(found.first, earlier), last: max(found.last, earlier) }
  }

  found
}

// What its figures are is proved rule by rule, in proofs/pace.stet.
pub fn measure(hotel: Hotel, night: Day, view: Viewpoint, gain_days: DayCount) -> Night {
  claim before Ledger.snapshot(_, _, seen_on) { seen_on <= view.as_of }
  claim result.day == night and result.capacity == hotel.capacity(night, view.as_of)
  claim result.comparison == comparison.find_at_same_point(hotel, night, view.as_of)
  claim result.by_type.size == hotel.customer_types.size

  capacity = hotel.capacity(night, view.as_of)
  this_year = positions(hotel, night, view, gain_days)
  var left_out = LeftOut { this_year: view.rooms_left_out(hotel.ledger, night) }
  found = comparison.find_at_same_point(hotel, night, view.as_of) else {
    by_type = this_year.map(position => Figures { this_year: position })
    return Night { day: night, capacity, comparison: none, by_type, left_out }
  }

  last_view = Viewpoint { ..view, as_of: comparison.same_point(night, view.as_of, found) }
  last_year = positions(hotel, found.night, last_view, gain_days)
  left_out.last_year = last_view.rooms_left_out(hotel.ledger, found.night)
  var by_type = List.filled_by(this_year.size, kind => Figures {
    this_year: this_year[kind],
    last_year: last_year[kind],
  })

  if found.night <= view.as_of {
    final = view.counted(hotel.ledger, found.night, view.as_of)
    by_type = finished(by_type, final, capacity, left_out.this_year)
  }

  is_last_year_gain_known = hotel.has_records_by(last_view.as_of - gain_days)
  Night { day: night, capacity, comparison: found, by_type, left_out, is_last_year_gain_known }
}

fn positions(hotel: Hotel, night: Day, view: Viewpoint, gain_days: DayCount) -> List<Position> {
  now = view.counted(hotel.ledger, night, view.as_of)
  earlier = view.counted(hotel.ledger, night, view.as_of - gain_days)
  List.filled_by(hotel.customer_types.size, kind => {
    booked = now.tally(kind)
    Position { booked, gain: booked.rooms - earlier.tally(kind).rooms }
  })
}

// Adds last year's `final` rooms, and the projection, to figures that have both years.
fn finished(by_type: [Figures], final: Snapshot, capacity: Size, left_out: Size) -> List<Figures> {
  claim result.size == by_type.size and every kind, part in result {
    part.this_year == by_type[kind].this_year
      and part.last_year == by_type[kind].last_year
      and part.finish is some(end)
      and end.last_year == final.tally(kind).rooms
      and end.projected >= 0
  }

  spec total = result.sum(part => part.finish?.projected else 0)
  spec not_for_groups = max(capacity - left_out, result.sum(part => part.this_year.booked.rooms))
  claim if courses_of(result, final) returns courses {
    total == min(projection.expected_rooms(courses), min(capacity, not_for_groups))
  }

  claim if left_out == 0 {
    total >= min(result.sum(part => part.this_year.booked.taken), capacity)
  }

  courses = courses_of(by_type, final)
  booked = by_type.sum(part => part.this_year.booked.rooms)
  projected = projection.project(courses, projection.limit(capacity, left_out, booked))
  parts = List.filled_by(by_type.size, kind => Figures {
    ..by_type[kind],
    finish: Finish { last_year: courses[kind].final.rooms, projected: projected[kind] },
  })

  prove parts.sum(part => part.finish?.projected else 0) == projected.sum()
  prove parts.sum(part => part.this_year.booked.rooms) == booked
  parts
}

fn courses_of(by_type: [Figures], final: Snapshot) -> List<Course> {
  // The claims on a projection rest on this function, so it has one of its own.
  claim result.size == by_type.size and every kind, course in result {
    course.now == by_type[kind].this_year.booked
      and course.then == by_type[kind].last_year?.booked
      and course.final == final.tally(kind)
  }

  List.filled_by(by_type.size, kind => Course {
    now: by_type[kind].this_year.booked,
    then: by_type[kind].last_year?.booked else panic("a projected night has a comparison"),
    final: final.tally(kind),
  })
}
