// The report for people: each hotel's months by customer type, and then its nights.
import ./days
import ./figures { Figures }
import ./hotel { Hotel }
import ./layout
import ./options { Scope }
import ./pace { Night, Span, Viewpoint }

const figure_headings: List<Text> = [
  "Rooms", "Held", "Occ", "LY", "Pace", "Gain", "LY gain", "Rate", "LY rate", "LY final",
  "Proj occ",
]

pub fn render(scope: Scope) -> Text {
  Scope { hotels, span, view, by_type } = scope
  var sections = ""
  for hotel in hotels {
    nights = pace.measure_span(hotel, span, view)
    sections.add(layout.heading("{hotel.name}, by month") + period_table(hotel, nights))
    sections.add(layout.heading("{hotel.name}, by night") + night_table(hotel, nights, by_type))
  }

  introduction(span, view) + sections
}

fn introduction(span: Span, view: Viewpoint) -> Text {
  """
    Booking pace as of {layout.date(view.as_of)}, for {layout.date(span.first)} to {layout.date(span.last)}
    Rooms include those Held for groups. LY is last year, the same number of days before arrival.
    Gain is over the last {view.gain_days.with_noun("day", "days")}.

    """
}

// A month is split where last year's figures start or stop, so each total compares like with like.
fn period_table(hotel: Hotel, nights: [Night]) -> Text {
  periods = nights.chunks_by(night => {
    total = night.total()
    (days.date_of(night.day).year_month(), total.last_year is none, total.finish is none)
  })

  var rows: List<List<Text>> = [["Nights", "Type"] + figure_headings]
  for period in periods {
    capacity = period.sum(night => night.capacity)
    by_type = List.filled_by(hotel.customer_types.size, kind => {
      figures.total(period.map(night => night.by_type[kind]))
    })

    rows.push([period_name(period), "all"] + figure_cells(figures.total(by_type), capacity))
    for (name, part) in figures.named(hotel.customer_types, by_type) {
      rows.push(["", name] + figure_cells(part, capacity))
    }
  }

  layout.columns(rows, labels: 2, numbers: figure_headings.size)
}

fn period_name(period: [Night]) -> Text {
  first = days.date_of(period[0].day)
  last = days.date_of(period[period.size - 1].day)
  if first == last { "{first}" } else { "{first} to {last.day.zero_pad(2)}" }
}

fn night_table(hotel: Hotel, nights: [Night], by_type: Bool) -> Text {
  var rows: List<List<Text>> = [["Night"] + figure_headings + ["Notes"]]
  for night in nights {
    cells = figure_cells(night.total(), night.capacity)
    rows.push([layout.date(night.day)] + cells + [notes(hotel, night)])
    if by_type {
      for (name, part) in figures.named(hotel.customer_types, night.by_type) {
        rows.push(["  {name}"] + figure_cells(part, night.capacity))
      }
    }
  }

  layout.columns(rows, labels: 1, numbers: figure_headings.size)
}

fn figure_cells(part: Figures, capacity: Int) -> List<Text> {
  booked = part.this_year.booked
  [
    layout.count(booked.rooms),
    layout.count(booked.held),
    layout.percent(figures.percent(booked.rooms, capacity)),
    layout.count(part.last_year?.booked.rooms),
    layout.signed(part.pace()),
    layout.signed(part.this_year.gain),
    layout.signed(part.last_year?.gain),
    layout.rate(figures.average_rate(booked)),
    layout.rate(part.last_year_rate()),
    layout.count(part.finish?.last_year),
    layout.percent(part.projected_occupancy(capacity)),
  ]
}

// Names both years' events, and the comparison night if it isn't 52 weeks back.
fn notes(hotel: Hotel, night: Night) -> Text {
  var remarks = hotel.calendar.names_on(night.day)
  if night.capacity == 0 { remarks.push("closed") }
  if night.comparison is some(found) {
    if found.basis is not :weekday { remarks.push("vs {layout.date(found.night)}") }
    for name in hotel.calendar.names_on(found.night) {
      if not remarks.has(name) { remarks.push("LY {name}") }
    }
  }

  remarks.join(", ")
}
