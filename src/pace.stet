// Sets each future night beside the same point last year.
import ./calendar { Match }
import ./days { Day, DayCount, Span }
import ./figures { Figures, Finish, Position }
import ./hotel { Hotel }
import ./ledger { Ledger }
import ./projection { Course }
import ./snapshot { Snapshot }
import ./viewpoint { Viewpoint }

const batch_nights = 21  // This only affects speed.

// The group rooms that a night's figures leave out, now and at the same point last year.
pub data LeftOut { this_year: Size = 0, last_year: Size = 0 }

// `by_type` is in the order of the hotel's customer types.
pub data Night {
  day: Day,
  capacity: Size,
  comparison: Match?,
  by_type: List<Figures>,
  left_out: LeftOut,
  is_last_year_gain_known: Bool = false,  // the records had begun when last year's window did
}

pub fn Night.total(self) -> Figures {
  claim figures.adds_up(result, @by_type)

  figures.total(@by_type)
}

// Returns none if the hotel is closed on either night, or its records don't go back far enough.
pub fn comparison(hotel: Hotel, night: Day, as_of: Day) -> Match? {
  spec matched = hotel.calendar.comparison(night)
  claim if result is some(found) { found == matched }
  claim (result is not none)
    == (hotel.capacity(night, as_of) > 0
      and hotel.capacity(matched.night, as_of) > 0
      and hotel.first_change is some(first)
      and first <= matched.night
      and first <= as_of)

  found = hotel.calendar.comparison(night)
  is_open = hotel.capacity(night, as_of) > 0 and hotel.capacity(found.night, as_of) > 0
  if is_open and hotel.has_records_by(min(found.night, as_of)) { found } else { none }
}

// Returns the day that was as long before the comparison night as `as_of` is before `night`.
fn same_point(night: Day, as_of: Day, found: Match) -> Day { found.night - (night - as_of) }

// A curve can show just the days that have records, but a report sees last year from one day.
fn comparison_at_same_point(hotel: Hotel, night: Day, as_of: Day) -> Match? {
  found = try comparison(hotel, night, as_of)
  if hotel.has_records_by(same_point(night, as_of, found)) { found } else { none }
}

// Gains are over the last `gain_days`. A snapshot reads the whole ledger, so the nights go in
// batches, each with only the bookings that can affect it.
pub fn measure_span(hotel: Hotel, span: Span, view: Viewpoint, gain_days: DayCount) -> List<Night> {
  claim before Ledger.snapshot(_, _, seen_on) { seen_on <= view.as_of }

  // Every night is there, as the whole ledger gives it, so the claims on `measure` hold of each.
  claim result.size == span.last - span.first + 1
  claim every at, night in result {
    if measure(hotel, span.first + at, view, gain_days) returns whole { night == whole }
  }

  var nights = List<Night>(), narrowed = Hotel { ..hotel, ledger: Ledger {} }
  for first in span.first..=span.last by batch_nights {
    invariant nights.size == first - span.first
    invariant every at, night in nights {
      if measure(hotel, span.first + at, view, gain_days) returns whole { night == whole }
    }

    batch = Span { first, last: min(first + batch_nights - 1, span.last) }
    spans = [batch, comparison_span(hotel, batch)]
    narrowed.ledger = hotel.ledger.narrowed(spans)
    for night in batch.first..=batch.last {
      nights.push(measure(narrowed, night, view, gain_days))
      proof narrowing_keeps_night(hotel, narrowed, spans, night, view, gain_days)
    }
  }

  nights
}

// A night is measured only from snapshots of itself and of its comparison night.
proof fn narrowing_keeps_night(
  whole: Hotel,
  narrowed: Hotel,
  spans: [Span],
  night: Day,
  view: Viewpoint,
  gain_days: DayCount,
) {
  require narrowed == Hotel { ..whole, ledger: whole.ledger.narrowed(spans) }
  require spans.any(span => span.has(night))
  require spans.any(span => span.has(whole.calendar.comparison(night).night))

  claim if measure(narrowed, night, view, gain_days) returns a {
    if measure(whole, night, view, gain_days) returns b { a == b }
  }

  earlier = whole.calendar.comparison(night).night
  prove every day: Day {
    if narrowed.ledger.snapshot(night, day) returns a {
      if whole.ledger.snapshot(night, day) returns b { a == b }
    }
  } by {
    ledger.narrowing_loses_nothing(whole.ledger, spans, night, day)
  }

  prove every day: Day {
    if narrowed.ledger.snapshot(earlier, day) returns a {
      if whole.ledger.snapshot(earlier, day) returns b { a == b }
    }
  } by {
    ledger.narrowing_loses_nothing(whole.ledger, spans, earlier, day)
  }
}

fn comparison_span(hotel: Hotel, span: Span) -> Span {
  claim every night in span.first..=span.last { result.has(hotel.calendar.comparison(night).night) }

  start = hotel.calendar.comparison(span.first).night
  var found = Span { first: start, last: start }
  for night in span.first..span.last + 1 {
    earlier = hotel.calendar.comparison(night).night
    found = Span { first: min(found.first, earlier), last: max(found.last, earlier) }
  }

  found
}

pub fn measure(hotel: Hotel, night: Day, view: Viewpoint, gain_days: DayCount) -> Night {
  claim before Ledger.snapshot(_, _, seen_on) { seen_on <= view.as_of }
  claim result.day == night and result.capacity == hotel.capacity(night, view.as_of)
  claim result.by_type.size == hotel.customer_types.size

  // A night is compared from the very day on which last year's records begin.
  claim if comparison(hotel, night, view.as_of) is some(found)
      and hotel.first_change is some(first)
      and first <= view.as_of - night + found.night {
    result.comparison == found
  } else {
    result.comparison is none
  }

  // Like any score, Was never rests on a day before the records began, but is there from that day.
  claim result.is_last_year_gain_known
    == (result.comparison is some(found)
      and hotel.first_change is some(first)
      and first <= view.as_of - gain_days - night + found.night)

  claim every kind, each in result.by_type {
    spec before_gain = view.counted(hotel.ledger, night, view.as_of - gain_days).tally(kind)
    each.this_year.booked == view.counted(hotel.ledger, night, view.as_of).tally(kind)
      and each.this_year.gain == each.this_year.booked.rooms - before_gain.rooms
  }

  // A comparison always gives last year's figures, and a projection once that night has come.
  claim every each in result.by_type {
    (each.last_year is not none) == (result.comparison is not none)
      and (each.finish is not none)
        == (result.comparison is some(found) and found.night <= view.as_of)
  }

  // No pace, score or projection rests on a day before the hotel's records began.
  claim every each in result.by_type {
    if each.last_year is not none or each.finish is not none {
      hotel.first_change is some(first)
        and first <= view.as_of
        and first <= view.as_of - night + hotel.calendar.comparison(night).night
    }
  }

  // Last year is seen from the same number of days before arrival, and no later.
  claim every kind, each in result.by_type {
    if each.last_year is some(position) {
      spec earlier = hotel.calendar.comparison(night).night
      spec seen_on = view.as_of - night + earlier
      spec before_gain = view.counted(hotel.ledger, earlier, seen_on - gain_days).tally(kind)
      position.booked == view.counted(hotel.ledger, earlier, seen_on).tally(kind)
        and position.gain == position.booked.rooms - before_gain.rooms
    }
  }

  claim every kind, each in result.by_type {
    if each.finish is some(end) {
      spec earlier = hotel.calendar.comparison(night).night
      spec final = view.counted(hotel.ledger, earlier, view.as_of).tally(kind)
      end.last_year == final.rooms and end.projected >= 0
    }
  }

  claim result.left_out
    == if view.no_groups {
      LeftOut {
        this_year: hotel.ledger.snapshot(night, view.as_of).total().group_rooms(),
        last_year: if result.comparison is some(found) {
          hotel.ledger.snapshot(found.night, view.as_of - night + found.night).total().group_rooms()
        } else {
          0
        },
      }
    } else {
      LeftOut {}
    }

  // A projection stays within the hotel, and has only the rooms that groups leave, or those booked.
  spec not_for_groups = max(
    result.capacity - result.left_out.this_year,
    result.by_type.sum(each => each.this_year.booked.rooms),
  )
  claim if result.comparison is some(found) and found.night <= view.as_of {
    spec final = view.counted(hotel.ledger, found.night, view.as_of)
    if courses_of(result.by_type, final) returns courses {
      result.by_type.sum(each => each.finish?.projected else 0)
        == min(projection.expected_rooms(courses), min(result.capacity, not_for_groups))
    }
  }

  // It has every room that groups have taken, unless the hotel has fewer.
  claim if not view.no_groups and result.comparison is some(found) and found.night <= view.as_of {
    result.by_type.sum(each => each.finish?.projected else 0)
      >= min(result.by_type.sum(each => each.this_year.booked.taken), result.capacity)
  }

  capacity = hotel.capacity(night, view.as_of)
  this_year = positions(hotel, night, view, gain_days)
  var left_out = LeftOut { this_year: view.rooms_left_out(hotel.ledger, night) }
  found = comparison_at_same_point(hotel, night, view.as_of) else {
    by_type = this_year.map(position => Figures { this_year: position })
    return Night { day: night, capacity, comparison: none, by_type, left_out }
  }

  last_view = Viewpoint { ..view, as_of: same_point(night, view.as_of, found) }
  last_year = positions(hotel, found.night, last_view, gain_days)
  left_out.last_year = last_view.rooms_left_out(hotel.ledger, found.night)
  var by_type = List.filled_by(this_year.size, kind => Figures {
    this_year: this_year[kind],
    last_year: last_year[kind],
  })

  if found.night <= view.as_of {
    booked = this_year.sum(position => position.booked.rooms)
    limit = projection.limit(capacity, left_out.this_year, booked)
    by_type = finished(by_type, view.counted(hotel.ledger, found.night, view.as_of), limit)
    prove by_type.sum(each => each.this_year.booked.rooms) == booked
  }

  is_last_year_gain_known = hotel.has_records_by(last_view.as_of - gain_days)
  Night { day: night, capacity, comparison: found, by_type, left_out, is_last_year_gain_known }
}

// Without groups, two hotels that differ only in their holds have the same rooms in both years,
// which are all that a pace, a score and the ranking go by.
pub proof fn holds_change_no_pace(
  a: Hotel,
  b: Hotel,
  night: Day,
  view: Viewpoint,
  gain_days: DayCount,
) {
  require view.no_groups
  require b == Hotel { ..a, ledger: Ledger { ..a.ledger, holds: b.ledger.holds } }

  claim if measure(a, night, view, gain_days) returns one {
    if measure(b, night, view, gain_days) returns other {
      one.comparison == other.comparison
        and one.by_type.size == other.by_type.size
        and every kind, part in one.by_type {
          part.this_year == other.by_type[kind].this_year
            and part.last_year == other.by_type[kind].last_year
        }
    }
  }
}

fn positions(hotel: Hotel, night: Day, view: Viewpoint, gain_days: DayCount) -> List<Position> {
  now = view.counted(hotel.ledger, night, view.as_of)
  earlier = view.counted(hotel.ledger, night, view.as_of - gain_days)
  List.filled_by(hotel.customer_types.size, kind => {
    booked = now.tally(kind)
    Position { booked, gain: booked.rooms - earlier.tally(kind).rooms }
  })
}

// Adds last year's `final` rooms, and the projection, to figures that have both years.
fn finished(by_type: [Figures], final: Snapshot, limit: Size) -> List<Figures> {
  claim result.size == by_type.size and every kind, part in result {
    part.this_year == by_type[kind].this_year
      and part.last_year == by_type[kind].last_year
      and part.finish is some(end)
      and end.last_year == final.tally(kind).rooms
      and end.projected >= 0
  }

  spec total = result.sum(part => part.finish?.projected else 0)
  claim if courses_of(result, final) returns courses {
    total == min(projection.expected_rooms(courses), limit)
  }

  claim total >= min(result.sum(part => part.this_year.booked.taken), limit)

  courses = courses_of(by_type, final)
  projected = projection.project(courses, limit)
  parts = List.filled_by(by_type.size, kind => Figures {
    ..by_type[kind],
    finish: Finish { last_year: courses[kind].final.rooms, projected: projected[kind] },
  })

  prove parts.sum(part => part.finish?.projected else 0) == projected.sum()
  prove parts.sum(part => part.this_year.booked.taken) == courses.sum(course => course.now.taken)
  prove if courses_of(parts, final) returns same { same == courses }
  parts
}

fn courses_of(by_type: [Figures], final: Snapshot) -> List<Course> {
  // The claims on a projection rest on this function, so it has one of its own.
  claim result.size == by_type.size and every kind, course in result {
    course.now == by_type[kind].this_year.booked
      and course.then == by_type[kind].last_year?.booked
      and course.final == final.tally(kind)
  }

  List.filled_by(by_type.size, kind => Course {
    now: by_type[kind].this_year.booked,
    then: by_type[kind].last_year?.booked else panic("a projected night has a comparison"),
    final: final.tally(kind),
  })
}
