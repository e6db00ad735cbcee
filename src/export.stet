// Writes each night's figures as CSV, for a spreadsheet.
import csv
import time
import ./calendar { Basis }
import ./days { Day }
import ./figures { Figures, Percent }
import ./history { Rate }
import ./hotel { Hotel }
import ./options { Detail, Scope }
import ./pace { Night }
import ./ranking { Score }
import ./viewpoint { Viewpoint }

data Row is csv.Csv {
  hotel: Text,
  night: time.Date,
  days_before: Int,
  customer_type: Text?,
  capacity: Int,
  rooms: Int,
  held: Int,
  occupancy: Percent?,
  gain: Int,
  average_rate: Rate?,
  last_year_night: time.Date?,
  matched_by: Basis?,
  last_year_rooms: Int?,
  pace: Int?,
  score: Score?,
  last_year_gain: Int?,
  last_year_average_rate: Rate?,
  last_year_final: Int?,
  projected_rooms: Int?,
  projected_occupancy: Percent?,
  events: Text,
}

// It lists every night, so `detail.top` plays no part.
pub fn render(scope: Scope, detail: Detail) -> Text {
  Scope { hotels, span, as_of, gain_days } = scope
  view = Viewpoint { as_of, no_groups: detail.no_groups }
  var sheet = csv.Writer.for_people(',', line_ending: :lf)
  sheet.write_header<Row>()
  for hotel in hotels {
    for night in pace.measure_span(hotel, span, view, gain_days) {
      for row in rows_of(hotel, night, as_of, detail.by_type) {
        sheet.write_record(row) catch e { panic("every field has a column: {e}") }
      }
    }
  }

  sheet.take_text()
}

fn rows_of(hotel: Hotel, night: Night, as_of: Day, by_type: Bool) -> List<Row> {
  if not by_type { return [row_of(hotel, night, as_of, night.total())] }

  figures.named(hotel.customer_types, night.by_type).map(((name, part)) => {
    Row { ..row_of(hotel, night, as_of, part), customer_type: name }
  })
}

fn row_of(hotel: Hotel, night: Night, as_of: Day, part: Figures) -> Row {
  booked = part.this_year.booked
  Row {
    hotel: hotel.name,
    night: days.date_of(night.day),
    days_before: night.day - as_of,
    customer_type: none,
    capacity: night.capacity,
    rooms: booked.rooms,
    held: booked.held,
    occupancy: figures.percent(booked.rooms, night.capacity),
    gain: part.this_year.gain,
    average_rate: figures.average_rate(booked),
    last_year_night: night.comparison.map(found => days.date_of(found.night)),
    matched_by: night.comparison?.basis,
    last_year_rooms: part.last_year?.booked.rooms,
    pace: part.pace(),
    score: part.last_year.map(earlier => ranking.score(booked.rooms, earlier.booked.rooms)),
    last_year_gain: part.last_year?.gain,
    last_year_average_rate: part.last_year_rate(),
    last_year_final: part.finish?.last_year,
    projected_rooms: part.finish?.projected,
    projected_occupancy: part.projected_occupancy(night.capacity),
    events: hotel.calendar.names_on(night.day).join("; "),
  }
}
