// The chain's groups, with those whose held rooms go soonest first.
import ./days { Span }
import ./figures
import ./layout
import ./options { Scope }
import ./pickup { Pickup }

data Row { hotel: Text, group: Text, nights: Span, pickup: Pickup }

pub fn render(scope: Scope) -> Text {
  Scope { span, as_of, gain_days, .. } = scope
  introduction = """
    Groups as of {layout.date(as_of)}, for {layout.date(span.first)} to {layout.date(span.last)}
    Figures are room nights. Gain is over the last {gain_days.with_noun("day", "days")}.
    """
  "{introduction}\n\n{group_table(in_order(rows_of(scope)))}"
}

fn rows_of(scope: Scope) -> List<Row> {
  var rows = List<Row>()
  for hotel in scope.hotels {
    for group, total in pickup.measure_span(hotel, scope.span, scope.as_of, scope.gain_days) {
      nights = total.nights else continue
      rows.push(Row { hotel: hotel.name, group: hotel.groups[group], nights, pickup: total })
    }
  }

  rows
}

fn in_order(rows: [Row]) -> List<Row> {
  claim is_permutation(result, rows)

  // No group is listed below one whose rooms go later, or that has none to release.
  claim every at in 1..result.size {
    if result[at].pickup.release is some(day) {
      result[at - 1].pickup.release is some(earlier) and earlier <= day
    }
  }

  rows.sorted_by(row => {
    release = row.pickup.release
    (release is none, release else 0, row.nights.first, row.hotel[..], row.group[..])
  })
}

fn group_table(rows: [Row]) -> Text {
  if rows.is_empty() { return "No groups.\n" }

  headings: List<Text> = [
    "Hotel", "Group", "First night", "Last night", "Block", "Taken", "Held", "Pickup", "Gain",
    "Release",
  ]
  layout.columns([headings] + rows.map(row => cells(row)), labels: 4, numbers: 5)
}

fn cells(row: Row) -> List<Text> {
  Pickup { block, taken, held, gain, release, .. } = row.pickup
  [
    row.hotel,
    row.group,
    layout.date(row.nights.first),
    layout.date(row.nights.last),
    layout.count(block),
    layout.count(taken),
    layout.count(held),
    layout.percent(figures.percent(taken, block)),
    layout.signed(gain),
    release.map(day => layout.date(day)) else layout.missing,
  ]
}
