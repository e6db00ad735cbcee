// The report for people: the chain's unusual nights, and then each hotel's months and nights.
import ./days { DayCount, Span }
import ./figures { Figures }
import ./hotel { Hotel }
import ./layout
import ./options { Detail, Scope }
import ./pace { LeftOut, Night }
import ./ranking { Candidate, Direction }
import ./viewpoint { Viewpoint }
import ./was

const figure_headings: List<Text> = [
  "Rooms", "Held", "Occ", "LY", "Pace", "Gain", "LY gain", "Rate", "LY rate", "LY final",
  "Proj occ",
]

pub fn render(scope: Scope, detail: Detail) -> Text {
  Scope { hotels, span, as_of, gain_days } = scope
  Detail { by_type, no_groups, top } = detail
  view = Viewpoint { as_of, no_groups }
  measured = hotels.map(hotel => pace.measure_span(hotel, span, view, gain_days))
  candidates = candidates_of(measured)

  var report = introduction(span, view, gain_days)
  for direction in Direction.all {
    ranked = ranking.rank(candidates, direction, top)
    report.add(layout.heading("Unusually {direction}"))
    report.add(ranking_table(hotels, measured, ranked))
  }

  for at, hotel in hotels {
    nights = measured[at]
    report.add(layout.heading("{hotel.name}, by month") + period_table(hotel, nights))
    report.add(layout.heading("{hotel.name}, by night") + night_table(hotel, nights, by_type))
  }

  report
}

fn introduction(span: Span, view: Viewpoint, gain_days: DayCount) -> Text {
  held = if view.no_groups { "" } else { "Rooms include those Held for groups. " }
  window = gain_days.with_noun("day", "days")
  """
    Booking pace as of {layout.date(view.as_of)}, for {layout.date(span.first)} to {layout.date(span.last)}{layout.groups_remark(view.no_groups)}
    {held}LY is last year, the same number of days before arrival.
    Gain is over the last {window}. A Score of 2 or more, either way, is unusual.
    Was is the Score {window} earlier.

    """
}

fn candidates_of(measured: [List<Night>]) -> List<Candidate> {
  // Every night that has a comparison is offered for ranking, with its own hotel and totals.
  claim every hotel, nights in measured {
    every night in nights {
      if is_compared(night) {
        any candidate in result { stands_for(candidate, hotel, night) }
      }
    }
  }

  claim every candidate in result {
    candidate.hotel < measured.size
      and any night in measured[candidate.hotel] { stands_for(candidate, candidate.hotel, night) }
  }

  claim result.size == measured.sum(nights => nights.count(night => is_compared(night)))

  var candidates = List<Candidate>()
  for hotel, nights in measured {
    for night in nights {
      total = night.total()
      last_year = total.last_year?.booked.rooms else continue
      rooms = total.this_year.booked.rooms
      candidates.push(Candidate { hotel, night: night.day, rooms, last_year })
    }
  }

  candidates
}

spec fn is_compared(night: Night) -> Bool {
  night.by_type.size > 0 and every part in night.by_type { part.last_year is not none }
}

spec fn stands_for(candidate: Candidate, hotel: Int, night: Night) -> Bool {
  candidate.hotel == hotel
    and candidate.night == night.day
    and candidate.rooms == night.by_type.sum(part => part.this_year.booked.rooms)
    and candidate.last_year == night.by_type.sum(part => part.last_year?.booked.rooms else 0)
}

fn ranking_table(hotels: [Hotel], measured: [List<Night>], ranked: [Candidate]) -> Text {
  if ranked.is_empty() { return "No nights.\n" }

  var rows: List<List<Text>> = [
    [
      "Hotel", "Night", "Score", "Was", "Rooms", "LY", "Pace", "Gain", "Proj occ", "Mostly",
      "Notes",
    ],
  ]
  for candidate in ranked {
    hotel = hotels[candidate.hotel]
    nights = measured[candidate.hotel]
    night = nights[candidate.night - nights[0].day]
    total = night.total()
    rows.push([
      hotel.name,
      layout.date(night.day),
      layout.score(ranking.score(candidate.rooms, candidate.last_year)),
      layout.score(was.score(night)),
      layout.count(candidate.rooms),
      layout.count(candidate.last_year),
      layout.signed(total.pace()),
      layout.signed(total.this_year.gain),
      layout.percent(total.projected_occupancy(night.capacity)),
      main_cause(hotel, night),
      notes(hotel, night),
    ])
  }

  layout.columns(rows, labels: 2, numbers: 7)
}

// Names the customer type that has moved furthest in the same direction as a ranked night.
fn main_cause(hotel: Hotel, night: Night) -> Text {
  gaps = night.by_type.map(part => part.pace() else panic("a ranked night has a comparison"))
  direction = gaps.sum().sign()
  kind = gaps.find_max_by(gap => gap * direction) else panic("a ranked night has rooms")
  "{hotel.customer_types[kind]} {layout.signed(gaps[kind])}"
}

// A month is split where last year's figures start or stop, so each total compares like with like.
fn period_table(hotel: Hotel, nights: [Night]) -> Text {
  periods = nights.chunks_by(night => {
    total = night.total()
    (days.date_of(night.day).year_month(), total.last_year is none, total.finish is none)
  })

  var rows: List<List<Text>> = [["Nights", "Type"] + figure_headings]
  for period in periods {
    capacity = period.sum(night => night.capacity)
    by_type = List.filled_by(hotel.customer_types.size, kind => {
      figures.total(period.map(night => night.by_type[kind]))
    })

    rows.push([period_name(period), "all"] + figure_cells(figures.total(by_type), capacity))
    for (name, part) in figures.named(hotel.customer_types, by_type) {
      rows.push(["", name] + figure_cells(part, capacity))
    }
  }

  layout.columns(rows, labels: 2, numbers: figure_headings.size)
}

fn period_name(period: [Night]) -> Text {
  first = days.date_of(period[0].day)
  last = days.date_of(period[period.size - 1].day)
  if first == last { "{first}" } else { "{first} to {last.day.zero_pad(2)}" }
}

fn night_table(hotel: Hotel, nights: [Night], by_type: Bool) -> Text {
  var rows: List<List<Text>> = [["Night"] + figure_headings + ["Notes"]]
  for night in nights {
    cells = figure_cells(night.total(), night.capacity)
    rows.push([layout.date(night.day)] + cells + [notes(hotel, night)])
    if by_type {
      for (name, part) in figures.named(hotel.customer_types, night.by_type) {
        rows.push(["  {name}"] + figure_cells(part, night.capacity))
      }
    }
  }

  layout.columns(rows, labels: 1, numbers: figure_headings.size)
}

fn figure_cells(part: Figures, capacity: Int) -> List<Text> {
  booked = part.this_year.booked
  [
    layout.count(booked.rooms),
    layout.count(booked.held),
    layout.percent(figures.percent(booked.rooms, capacity)),
    layout.count(part.last_year?.booked.rooms),
    layout.signed(part.pace()),
    layout.signed(part.this_year.gain),
    layout.signed(part.last_year?.gain),
    layout.rate(figures.average_rate(booked)),
    layout.rate(part.last_year_rate()),
    layout.count(part.finish?.last_year),
    layout.percent(part.projected_occupancy(capacity)),
  ]
}

// Names both years' events, the comparison night if it isn't 52 weeks back, and any rooms left out.
fn notes(hotel: Hotel, night: Night) -> Text {
  var remarks = hotel.calendar.names_on(night.day)
  if night.capacity == 0 { remarks.push("closed") }
  if night.comparison is some(found) {
    if found.basis is not :weekday { remarks.push("vs {layout.date(found.night)}") }
    for name in hotel.calendar.names_on(found.night) {
      if not remarks.has(name) { remarks.push("LY {name}") }
    }
  }

  LeftOut { this_year, last_year } = night.left_out
  if this_year > 0 { remarks.push("groups {layout.count(this_year)}") }
  if last_year > 0 { remarks.push("LY groups {layout.count(last_year)}") }

  remarks.join(", ")
}
