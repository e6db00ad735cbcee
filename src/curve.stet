// One night's booking curve: what was booked at each number of days before arrival, in both years.
import time
import ./comparison
import ./days { Day }
import ./figures
import ./hotel { Hotel }
import ./layout
import ./ledger { Ledger }
import ./options { BadRequest }
import ./snapshot { Tally }
import ./viewpoint { Viewpoint }

const default_days = 90

// One row of the curve. A year has no tally if its day hasn't come. Nor has last year if there's no
// night to compare, or its day is before the hotel's records began.
data Point { days_before: Int, this_year: Tally?, last_year: Tally? }

pub fn render(hotel: Hotel, night: Day, view: Viewpoint, days_back: Int?) -> Text {
  claim before Ledger.snapshot(_, _, seen_on) { seen_on <= view.as_of }

  earlier = comparison.find(hotel, night, view.as_of)?.night
  longest = days_back else max(default_days, night - view.as_of)
  if time.DayNumber.of((earlier else night) - longest) is none {
    fail BadRequest { problem: "the curve would begin before the year 0" }
  }

  var rows: List<List<Text>> = [
    ["Seen on", "Days before", "Rooms", "Held", "Rate", "LY", "LY held", "LY rate", "Pace"],
  ]
  curve = points(hotel, night, view, longest)
  for Point { days_before, this_year, last_year } in curve {
    gap = if (this_year, last_year) is (some(a), some(b)) { a.rooms - b.rooms } else { none }
    labels: List<Text> = [layout.date(night - days_before), "{days_before}"]
    rows.push(labels + cells(this_year) + cells(last_year) + [layout.signed(gap)])
  }

  against = if earlier is some(day) { "LY is {layout.date(day)}" } else { "with no comparison" }
  "Booking curve as of {layout.date(view.as_of)}{layout.groups_remark(view.no_groups)}\n"
    + layout.heading("{hotel.name}, {layout.date(night)}, {against}")
    + layout.columns(rows, labels: 1, numbers: 8)
}

fn points(hotel: Hotel, night: Day, view: Viewpoint, longest: Int) -> List<Point> {
  require longest >= 0

  claim result.size == longest + 1
  claim every at, point in result { point.days_before == longest - at }

  // In both years, a row is the snapshot of its own day, so it uses no change from after that.
  claim every point in result {
    spec seen_on = night - point.days_before
    if seen_on <= view.as_of {
      point.this_year == hotel.ledger.snapshot(night, seen_on).counted(view.no_groups).total()
    } else {
      point.this_year is none
    }
  }

  claim every point in result {
    if comparison.find(hotel, night, view.as_of) is some(found)
        and hotel.first_change is some(first)
        and first <= found.night - point.days_before <= view.as_of {
      spec seen_on = found.night - point.days_before
      point.last_year == hotel.ledger.snapshot(found.night, seen_on).counted(view.no_groups).total()
    } else {
      point.last_year is none
    }
  }

  // No pace rests on a day before the hotel's records began.
  claim every point in result {
    if point.last_year is not none {
      hotel.first_change is some(first)
        and first <= night - point.days_before
        and first <= hotel.calendar.comparison(night).night - point.days_before
    }
  }

  earlier = comparison.find(hotel, night, view.as_of)?.night
  List.filled_by(longest + 1, at => {
    days_before = longest - at
    Point {
      days_before,
      this_year: tally_before(hotel, night, days_before, view),
      last_year: if earlier is some(day) and hotel.has_records_by(day - days_before) {
        tally_before(hotel, day, days_before, view)
      } else {
        none
      },
    }
  })
}

// Returns none for a day that hasn't come yet.
fn tally_before(hotel: Hotel, night: Day, days_before: Int, view: Viewpoint) -> Tally? {
  seen_on = night - days_before
  if seen_on > view.as_of { none } else { view.counted(hotel.ledger, night, seen_on).total() }
}

fn cells(tally: Tally?) -> List<Text> {
  rate = if tally is some(known) { figures.average_rate(known) } else { none }
  [layout.count(tally?.rooms), layout.count(tally?.held), layout.rate(rate)]
}
