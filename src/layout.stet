// How dates, numbers and tables look in the terminal.
import printf
import unicode { Align }
import zone
import ./days { Day }
import ./figures { Percent }
import ./history { Rate }
import ./ranking { Score }

pub const missing = "-"

pub fn date(day: Day) -> Text { zone.format("%a %Y-%m-%d", days.date_of(day).start_of_day()) }

pub fn count(value: Int?) -> Text { (value else return missing).with_commas() }

pub fn signed(value: Int?) -> Text {
  if value is some(number) and number > 0 { "+{count(number)}" } else { count(value) }
}

pub fn rate(value: Rate?) -> Text { (value else return missing).text().with_commas() }

pub fn percent(value: Percent?) -> Text { "{value else return missing}%" }

pub fn score(value: Score?) -> Text { "{value else return missing}" }

// Ends the first line of the report and of the curve.
pub fn groups_remark(no_groups: Bool) -> Str {
  if no_groups { ", without groups" } else { "" }
}

// The title may hold a name from the input, so it's made safe to show.
pub fn heading(title: Str) -> Text { "\n== {printf.replace_control_chars(title)} ==\n" }

// The first `labels` columns are aligned left, the `numbers` after them right, and any others left.
pub fn columns(rows: [List<Text>], labels: Size, numbers: Size) -> Text {
  unicode.format_table(rows, List.filled(labels, Align.left) + List.filled(numbers, Align.right))
}

expect date(0) == "Thu 1970-01-01"
expect [signed(1200), signed(0), signed(-3), signed(none)] == ["+1,200", "0", "-3", "-"]
expect [rate(1234.50), percent(7.0), percent(none)] == ["1,234.50", "7.0%", "-"]
expect [score(-1234.5), score(0), score(none)] == ["-1234.50", "0.00", "-"]
expect not heading("a\u{1b}[2J").contains("\u{1b}")
