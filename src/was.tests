import ./pace { harbor, view }

fn earlier_score_over(gain_days: DayCount) -> Score? {
  score(measure(harbor(), 1000, view, gain_days))
}

test "a night's earlier score is from the rooms that both years had before their gains" {
  expect earlier_score_over(6) == -0.25  // 7 rooms against 8
  expect earlier_score_over(7) == -0.83  // 5 against 8, on the day that last year's records begin
}

test "there's no earlier score if last year's gain is counted from before the records begin" {
  gain_days = each(8, 400, 3_652_425)
  expect earlier_score_over(gain_days) is none
}

test "there's no earlier score without a comparison" {
  expect score(measure(harbor(), 1000, view, gain_days: 7)) is not none
  closed = Hotel { ..harbor(), room_counts: [] }
  expect score(measure(closed, 1000, view, gain_days: 7)) is none
}
