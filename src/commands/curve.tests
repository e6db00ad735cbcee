// The booking curve.
import server/scenarios { run_command }
import ../main { refusal, table_of, with_example }

with scenarios

test "a curve stops at the as-of date this year, and goes on last year" {
  with_example(() => {
    title = "Harbor, Mon 2027-03-29, LY is Mon 2026-03-30"
    expect table_of("curve in Harbor 2027-03-29 --days 34", title)[..5] == [
      "Tue 2027-02-23 34 40 18 120.75 22 2 118.64 +18",
      "Wed 2027-02-24 33 46 18 123.00 22 2 118.64 +24",
      "Thu 2027-02-25 32 46 18 123.00 22 2 118.64 +24",
      "Fri 2027-02-26 31 46 18 123.00 22 2 118.64 +24",
      "Sat 2027-02-27 30 - - - 22 2 118.64 -",
    ]
    whole = table_of("curve in Harbor 2027-03-29", title)
    expect whole.size == 91 and whole[90] == "Mon 2027-03-29 0 - - - 51 0 132.16 -"
  })
}

test "a past night has a curve, even with nothing to compare it with" {
  with_example(() => {
    title = "Park, Fri 2026-03-27, with no comparison"
    expect table_of("curve in Park 2026-03-27", title)[90] == "Fri 2026-03-27 0 17 0 92.50 - - - -"
    expect run_command("curve in Park 0000-01-05")
      == refusal(2, "the curve would begin before the year 0")
  })
}
