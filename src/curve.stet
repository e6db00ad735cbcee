// One night's booking curve: what was booked at each number of days before arrival, in both years.
import time
import ./days { Day }
import ./figures
import ./hotel { Hotel }
import ./layout
import ./ledger { Ledger, Tally }
import ./options { BadRequest }
import ./pace

const default_days = 90

pub fn render(hotel: Hotel, night: Day, as_of: Day, days_back: Int?) -> Text {
  claim before Ledger.snapshot(_, _, seen_on) { seen_on <= as_of }

  earlier = pace.comparison(hotel, night, as_of)?.night
  longest = days_back else max(default_days, night - as_of)
  if time.DayNumber.of((earlier else night) - longest) is none {
    fail BadRequest { problem: "the curve would begin before the year 0" }
  }

  var rows: List<List<Text>> = [
    ["Seen on", "Days before", "Rooms", "Held", "Rate", "LY", "LY held", "LY rate", "Pace"],
  ]
  for days_before in reverse 0..=longest {
    this_year = point(hotel, night, days_before, as_of)
    last_year = if earlier is some(day) { point(hotel, day, days_before, as_of) } else { none }
    gap = if (this_year, last_year) is (some(a), some(b)) { a.rooms - b.rooms } else { none }
    labels: List<Text> = [layout.date(night - days_before), "{days_before}"]
    rows.push(labels + cells(this_year) + cells(last_year) + [layout.signed(gap)])
  }

  against = if earlier is some(day) { "LY is {layout.date(day)}" } else { "with no comparison" }
  "Booking curve as of {layout.date(as_of)}\n"
    + layout.heading("{hotel.name}, {layout.date(night)}, {against}")
    + layout.columns(rows, labels: 1, numbers: 8)
}

// Returns none for a day that hadn't come by `as_of`.
fn point(hotel: Hotel, night: Day, days_before: Int, as_of: Day) -> Tally? {
  seen_on = night - days_before
  if seen_on > as_of { return none }

  hotel.ledger.snapshot(night, seen_on).total()
}

fn cells(tally: Tally?) -> List<Text> {
  rate = if tally is some(known) { figures.average_rate(known) } else { none }
  [layout.count(tally?.rooms), layout.count(tally?.held), layout.rate(rate)]
}
