// Proves what a measured night's figures are, and what can't affect them.
part of pace

// Each type's figures are those of the night's snapshots, now and before the gain window.
pub proof fn this_year_is_as_booked(hotel: Hotel, day: Day, view: Viewpoint, gain_days: DayCount) {
  claim if measure(hotel, day, view, gain_days) returns night {
    every kind, each in night.by_type {
      spec before_gain = view.counted(hotel.ledger, day, view.as_of - gain_days).tally(kind)
      each.this_year.booked == view.counted(hotel.ledger, day, view.as_of).tally(kind)
        and each.this_year.gain == each.this_year.booked.rooms - before_gain.rooms
    }
  }
}

// Last year is seen from the same number of days before arrival, and no later.
pub proof fn last_year_is_at_the_same_point(
  hotel: Hotel,
  day: Day,
  view: Viewpoint,
  gain_days: DayCount,
) {
  claim if measure(hotel, day, view, gain_days) returns night {
    every kind, each in night.by_type {
      if each.last_year is some(position) {
        spec earlier = hotel.calendar.comparison(day).night
        spec seen_on = view.as_of - day + earlier
        spec before_gain = view.counted(hotel.ledger, earlier, seen_on - gain_days).tally(kind)
        position.booked == view.counted(hotel.ledger, earlier, seen_on).tally(kind)
          and position.gain == position.booked.rooms - before_gain.rooms
      }
    }
  }
}

// A comparison always gives last year's figures, and a projection once that night has come.
pub proof fn comparisons_give_figures(
  hotel: Hotel,
  day: Day,
  view: Viewpoint,
  gain_days: DayCount,
) {
  claim if measure(hotel, day, view, gain_days) returns night {
    every each in night.by_type {
      (each.last_year is not none) == (night.comparison is not none)
        and (each.finish is not none)
          == (night.comparison is some(found) and found.night <= view.as_of)
    }
  }
}

// No pace, score or projection rests on a day before the hotel's records began.
pub proof fn unknown_days_are_not_used(
  hotel: Hotel,
  day: Day,
  view: Viewpoint,
  gain_days: DayCount,
) {
  claim if measure(hotel, day, view, gain_days) returns night {
    every each in night.by_type {
      if each.last_year is not none or each.finish is not none {
        hotel.first_change is some(first)
          and first <= view.as_of
          and first <= view.as_of - day + hotel.calendar.comparison(day).night
      }
    }
  }
}

// Nor does Was, which needs last year's gain. That's known from the day that they began.
pub proof fn gain_needs_records(hotel: Hotel, day: Day, view: Viewpoint, gain_days: DayCount) {
  claim if measure(hotel, day, view, gain_days) returns night {
    night.is_last_year_gain_known
      == (night.comparison is some(found)
        and hotel.first_change is some(first)
        and first <= view.as_of - gain_days - day + found.night)
  }
}

// Without groups, a night says how many group rooms each year had.
pub proof fn group_rooms_are_noted(hotel: Hotel, day: Day, view: Viewpoint, gain_days: DayCount) {
  claim if measure(hotel, day, view, gain_days) returns night {
    night.left_out
      == if view.no_groups {
        LeftOut {
          this_year: hotel.ledger.snapshot(day, view.as_of).total().group_rooms(),
          last_year: if night.comparison is some(found) {
            hotel.ledger.snapshot(found.night, view.as_of - day + found.night).total().group_rooms()
          } else {
            0
          },
        }
      } else {
        LeftOut {}
      }
  }
}

// Last year's final is seen from the as-of date, and no type is projected below zero.
pub proof fn final_is_as_booked(hotel: Hotel, day: Day, view: Viewpoint, gain_days: DayCount) {
  claim if measure(hotel, day, view, gain_days) returns night {
    every kind, each in night.by_type {
      if each.finish is some(end) {
        spec earlier = hotel.calendar.comparison(day).night
        spec final = view.counted(hotel.ledger, earlier, view.as_of).tally(kind)
        end.last_year == final.rooms and end.projected >= 0
      }
    }
  }
}

// A projection stays within the hotel, and has only the rooms that groups leave, or those booked.
pub proof fn projection_is_as_expected(
  hotel: Hotel,
  day: Day,
  view: Viewpoint,
  gain_days: DayCount,
) {
  claim if measure(hotel, day, view, gain_days) returns night {
    if night.comparison is some(found) and found.night <= view.as_of {
      spec final = view.counted(hotel.ledger, found.night, view.as_of)
      spec not_for_groups = max(
        night.capacity - night.left_out.this_year,
        night.by_type.sum(each => each.this_year.booked.rooms),
      )
      if courses_of(night.by_type, final) returns courses {
        night.by_type.sum(each => each.finish?.projected else 0)
          == min(projection.expected_rooms(courses), min(night.capacity, not_for_groups))
      }
    }
  }
}

// It has every room that groups have taken, unless the hotel has fewer.
pub proof fn projection_keeps_taken_rooms(
  hotel: Hotel,
  day: Day,
  view: Viewpoint,
  gain_days: DayCount,
) {
  claim if measure(hotel, day, view, gain_days) returns night {
    if not view.no_groups and night.comparison is some(found) and found.night <= view.as_of {
      night.by_type.sum(each => each.finish?.projected else 0)
        >= min(night.by_type.sum(each => each.this_year.booked.taken), night.capacity)
    }
  }
}

// Without groups, two hotels that differ only in their holds have the same rooms in both years,
// which are all that a pace, a score and the ranking go by.
pub proof fn holds_change_no_pace(
  a: Hotel,
  b: Hotel,
  night: Day,
  view: Viewpoint,
  gain_days: DayCount,
) {
  require view.no_groups
  require b == Hotel { ..a, ledger: Ledger { ..a.ledger, holds: b.ledger.holds } }

  claim if measure(a, night, view, gain_days) returns one {
    if measure(b, night, view, gain_days) returns other {
      one.comparison == other.comparison
        and one.by_type.size == other.by_type.size
        and every kind, part in one.by_type {
          part.this_year == other.by_type[kind].this_year
            and part.last_year == other.by_type[kind].last_year
        }
    }
  }

  this_year_is_as_booked(a, night, view, gain_days)
  this_year_is_as_booked(b, night, view, gain_days)
  last_year_is_at_the_same_point(a, night, view, gain_days)
  last_year_is_at_the_same_point(b, night, view, gain_days)
  comparisons_give_figures(a, night, view, gain_days)
  comparisons_give_figures(b, night, view, gain_days)
}

// A night is measured only from snapshots of itself and of its comparison night.
proof fn narrowing_keeps_night(
  whole: Hotel,
  narrowed: Hotel,
  spans: [Span],
  night: Day,
  view: Viewpoint,
  gain_days: DayCount,
) {
  require narrowed == Hotel { ..whole, ledger: whole.ledger.narrowed(spans) }
  require spans.any(span => span.has(night))
  require spans.any(span => span.has(whole.calendar.comparison(night).night))

  claim if measure(narrowed, night, view, gain_days) returns a {
    if measure(whole, night, view, gain_days) returns b { a == b }
  }

  earlier = whole.calendar.comparison(night).night
  prove every day: Day {
    if narrowed.ledger.snapshot(night, day) returns a {
      if whole.ledger.snapshot(night, day) returns b { a == b }
    }
  } by {
    ledger.narrowing_loses_nothing(whole.ledger, spans, night, day)
  }

  prove every day: Day {
    if narrowed.ledger.snapshot(earlier, day) returns a {
      if whole.ledger.snapshot(earlier, day) returns b { a == b }
    }
  } by {
    ledger.narrowing_loses_nothing(whole.ledger, spans, earlier, day)
  }
}
