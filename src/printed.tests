// Helpers for the tests that read a printed table, or the export.
import csv
import ./world

const weekdays: List<Text> = ["Thu", "Fri", "Sat", "Sun", "Mon", "Tue", "Wed"]

// Returns the rows of the table with this title, with one space between cells.
pub fn rows(output: Str, title: Str) -> List<Text> {
  (_, some(rest)) = output.cut_text("== {title} ==\n") else panic("no such section")
  (section, _) = rest.cut_text("\n\n")
  section.lines()[1..].map(line => squeezed(line))
}

// The first cells of a ranked row. `night` has the hotel's name too.
pub data Ranked { night: Text, score: Text, was: Text, rooms: Text, last_year: Text, pace: Text }

// Returns the report's nights that are behind, and then those that are ahead.
pub fn ranked(report: Str) -> List<Ranked> {
  (rows(report, "Unusually behind") + rows(report, "Unusually ahead")).map(row => {
    cells = row.words().list()
    [score, was, rooms, last_year, pace, ..] = cells[3..] else panic("the row is too short")
    Ranked { night: cells[..3].join(" "), score, was, rooms, last_year, pace }
  })
}

// Returns the rows of the table of groups, with one space between cells.
pub fn group_rows(output: Str) -> List<Text> { output.lines()[4..].map(line => squeezed(line)) }

fn squeezed(line: Str) -> Text { line.words().list().join(" ") }

// Returns the cells of one of the export's columns.
pub fn column(export: Str, name: Str) -> List<Text> {
  var sheet = csv.named_reader(export, ','), cells = List<Text>()
  while sheet.next() { cells.push(sheet.get(name) else panic("no such column")) }
  cells
}

pub fn weekday_date(day: Int) -> Text { "{weekdays[day % 7]} {world.date(day)}" }

pub fn signed(value: Int) -> Text { "{if value > 0 { "+" } else { "" }}{value.with_commas()}" }
