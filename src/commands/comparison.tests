// Which night last year a night is compared with, and when it has none.
import server/scenarios { run_command, write_file }
import ../main { Rows, bay, example_events, exported, table_of, with_example, with_rows }

with scenarios

const loaded_in_march = """
  Bay,1,2026-03-01,booked,2026-03-04,2026-03-05,40,100.00,leisure,
  Bay,2,2026-03-03,booked,2026-03-04,2026-03-05,10,150.00,leisure,
  Bay,3,2027-01-10,booked,2027-03-03,2027-03-04,40,120.00,leisure,
  """

test "Good Friday is compared with last Good Friday, 28 days before each" {
  with_example(() => {
    expect exported("--hotel Harbor --from 2027-03-26 --to 2027-03-26") == [
      "Harbor,2027-03-26,28,,80,20,0,25.0,-15,160.00,2026-04-03,event,40,-20,-2.58,0,156.75,68,48,60.0,Easter",
    ]
  })
}

test "a night with a new event still avoids last Easter" {
  stays = """
    Bay,1,2026-01-05,booked,2026-04-04,2026-04-05,80,180.00,leisure,
    Bay,2,2026-01-06,booked,2026-03-28,2026-03-29,20,100.00,leisure,
    Bay,3,2027-01-10,booked,2027-04-03,2027-04-04,29,120.00,leisure,
    """
  events = """
    Easter,2026-04-03,2026-04-05,yes,
    Easter,2027-03-26,2027-03-28,yes,
    Gig,2027-04-03,2027-04-03,yes,
    """
  with_rows(Rows { rooms: bay, stays, events }, () => {
    expect exported("--as-of 2027-02-26 --from 2027-04-03 --to 2027-04-03") == [
      "Bay,2027-04-03,36,,100,29,0,29.0,0,120.00,2026-03-28,nearby_weekday,20,9,1.28,0,100.00,20,29,29.0,Gig",
    ]
  })
}

test "adding a new event to the example changes only its night's list of events" {
  with_example(() => {
    night = "--hotel Harbor --from 2027-04-03 --to 2027-04-03"
    figures =
      "Harbor,2027-04-03,36,,80,13,0,16.3,0,128.00,2026-03-28,nearby_weekday,0,13,3.60,0,,0,13,16.3"
    expect exported(night) == ["{figures},"]
    write_file("in/events.csv", example_events + "Gig,2027-04-03,2027-04-03,yes,\n")
    expect exported(night) == ["{figures},Gig"]
  })
}

test "a night isn't compared until last year is seen from the hotel's first change" {
  with_rows(Rows { rooms: bay, stays: loaded_in_march }, () => {
    night = "--from 2027-03-03 --to 2027-03-03"
    expect exported("--as-of 2027-02-27 {night}")
      == ["Bay,2027-03-03,4,,100,40,0,40.0,0,120.00,,,,,,,,,,,"]
    expect run_command("report in --as-of 2027-02-27").stdout.contains("ahead ==\nNo nights.\n")
    expect exported("--as-of 2027-02-28 {night}") == [
      "Bay,2027-03-03,3,,100,40,0,40.0,0,120.00,2026-03-04,weekday,40,0,0.00,40,100.00,50,50,50.0,",
    ]
  })
}

test "a curve leaves last year blank on just the days before the hotel's first change" {
  with_rows(Rows { rooms: bay, stays: loaded_in_march }, () => {
    title = "Bay, Wed 2027-03-03, LY is Wed 2026-03-04"
    expect table_of("curve in Bay 2027-03-03 --as-of 2027-02-27 --days 5", title) == [
      "Fri 2027-02-26 5 40 0 120.00 - - - -",
      "Sat 2027-02-27 4 40 0 120.00 - - - -",
      "Sun 2027-02-28 3 - - - 40 0 100.00 -",
      "Mon 2027-03-01 2 - - - 40 0 100.00 -",
      "Tue 2027-03-02 1 - - - 50 0 110.00 -",
      "Wed 2027-03-03 0 - - - 50 0 110.00 -",
    ]
  })
}
