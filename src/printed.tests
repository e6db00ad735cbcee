// Helpers for the tests that read a printed table.
import ./world

const weekdays: List<Text> = ["Thu", "Fri", "Sat", "Sun", "Mon", "Tue", "Wed"]

// Returns the rows of the table with this title, with one space between cells.
pub fn rows(output: Str, title: Str) -> List<Text> {
  (_, some(rest)) = output.cut_text("== {title} ==\n") else panic("no such section")
  (section, _) = rest.cut_text("\n\n")
  section.lines()[1..].map(line => line.words().list().join(" "))
}

pub fn weekday_date(day: Int) -> Text { "{weekdays[day % 7]} {world.date(day)}" }

pub fn signed(value: Int) -> Text { "{if value > 0 { "+" } else { "" }}{value.with_commas()}" }
