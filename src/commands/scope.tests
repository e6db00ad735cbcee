// The date, nights and hotels that a command line selects.
import server/scenarios { CommandResult, run_command, write_file }
import ../main {
  Rows, bay, example_holds, example_reservations, example_rooms, exported, refusal, reported,
  table_of, with_example, with_rows,
}

with scenarios

const booked_for_march = """
  Bay,1,2026-01-05,booked,2026-03-04,2026-03-05,30,100.00,leisure,
  Bay,2,2027-01-10,booked,2027-03-03,2027-03-04,40,120.00,leisure,

  """

fn late_change(place: Str, day: Str) -> CommandResult {
  problem = "the latest change, on {day}, is more than 30 days after departure"
  refusal(1, "{place}: {problem}, so correct it or give --as-of")
}

test "the nights are the next 90, or what's left of a month" {
  with_example(() => {
    park = exported("--hotel Park")
    expect park.size == 90 and park[0].starts_with("Park,2027-02-27,1,")
    expect exported("--month 2027-03").size == 2 * 31
    expect exported("--month 2027-03 --as-of 2027-03-29").size == 2 * 2
  })
}

test "the options choose the day seen and the days of a gain" {
  with_example(() => {
    night = "--as-of 2027-02-23 --from 2027-03-26 --to 2027-03-26"
    expect reported("{night} --gain-days 1", "Harbor, by night")[0]
      .starts_with("Fri 2027-03-26 20 0 25.0% 40 -20 0 0 ")
    expect reported("{night} --gain-days 2", "Harbor, by night")[0]
      .starts_with("Fri 2027-03-26 20 0 25.0% 40 -20 -15 0 ")

    title = "Harbor, Mon 2027-03-29, LY is Mon 2026-03-30"
    expect table_of("curve in Harbor 2027-03-29 --days 34 --as-of 2027-02-23", title)[..2]
      == ["Tue 2027-02-23 34 40 18 120.75 22 2 118.64 +18", "Wed 2027-02-24 33 - - - 22 2 118.64 -"]
  })
}

test "a request that doesn't fit the data exits with 2" {
  with_example(() => {
    past = refusal(2, "the nights must be after the as-of date, 2027-02-26")
    expect run_command("export in --from 2027-02-26") == past
    expect run_command("export in --month 2027-01") == past
    expect run_command("export in --from 2027-04-02 --to 2027-04-01")
      == refusal(2, "--to is before --from")
    expect run_command("export in --as-of 9999-12-31")
      == refusal(2, "the nights go past the year 9999")
    expect run_command("export in --hotel Prak")
      == refusal(2, "there's no hotel \"Prak\" as of 2027-02-26")
    expect run_command("export in --month 2027-03 --to 2027-03-05").exit_code == 2
    expect run_command("export in --gain-days 0").exit_code == 2
    expect run_command("export x") == refusal(2, "\"x/rooms.csv\": no such file or folder")
    expect run_command("--help").stdout.contains("usage")
  })
}

test "with no bookings at all, the date has to be given, and nothing is compared" {
  with_example(() => {
    write_file("in/reservations.csv", example_reservations.lines()[0])
    write_file("in/holds.csv", example_holds.lines()[0])
    expect run_command("report in")
      == refusal(2, "there are no reservations or holds, so --as-of is needed")
    expect reported("--as-of 2027-01-08 --to 2027-01-09", "Park, by night")
      == ["Sat 2027-01-09 0 0 0.0% - - 0 - - - - -"]
  })
}

test "a hotel that was added later isn't in a past report" {
  with_example(() => {
    commands = ["report in --as-of 2027-01-08", "export in --as-of 2027-01-08"]
    before = commands.map(command => run_command(command))
    write_file("in/rooms.csv", example_rooms + "Annex,2027-02-01,10,2027-01-09\n")
    expect commands.map(command => run_command(command)) == before
    expect run_command("curve in Annex 2027-02-01 --as-of 2027-01-08")
      == refusal(2, "there's no hotel \"Annex\" as of 2027-01-08")
    expect exported("--hotel Annex --as-of 2027-01-09").size == 90
  })
}

test "a hotel has no curve on the day before its first count is decided" {
  rooms = "Harbor,2025-01-01,100,\nPark,2027-03-01,40,2027-02-11"
  holds = """
    Harbor,H1,2027-01-05,booked,2027-03-02,2027-03-03,10,90,group,G,2027-02-01
    Harbor,H2,2027-01-10,booked,2027-03-02,2027-03-03,10,80,group,G,2027-02-25
    """
  with_rows(Rows { rooms, holds }, () => {
    expect run_command("curve in Park 2027-03-02 --as-of 2027-02-10")
      == refusal(2, "there's no hotel \"Park\" as of 2027-02-10")
  })
}

test "a mistyped year is refused, unless the date is given" {
  mistyped = "Bay,3,2072-01-11,booked,2027-03-03,2027-03-04,5,120.00,leisure,"
  with_rows(Rows { rooms: bay, stays: booked_for_march + mistyped }, () => {
    for command in ["export in", "report in", "curve in Bay 2027-03-03", "groups in"] {
      expect run_command(command) == late_change("reservations.csv, line 4", "2072-01-11")
      expect run_command("{command} --as-of 2027-01-10").exit_code == 0
    }

    expect exported("--as-of 2072-01-11").size == 90
  })
}

test "a cancellation can't set the date from 31 days after departure" {
  stays = booked_for_march + "Bay,2,2027-04-04,canceled,,,,,,"
  with_rows(Rows { rooms: bay, stays }, () => {
    expect run_command("export in") == late_change("reservations.csv, line 4", "2027-04-04")
  })
}

test "a no-show can set the date from 30 days after departure" {
  stays = booked_for_march + "Bay,2,2027-04-03,no_show,,,,,,"
  with_rows(Rows { rooms: bay, stays }, () => {
    expect exported("--to 2027-04-04")
      == ["Bay,2027-04-04,1,,100,0,0,0.0,0,,2026-04-05,weekday,0,0,0.00,0,,0,0,0.0,"]
  })
}

test "a hold's mistyped year is refused too, even for another hotel's report" {
  with_example(() => {
    write_file("in/holds.csv", example_holds.replace("2027-01-20", "2072-01-20"))
    expect run_command("report in --hotel Park") == late_change("holds.csv, line 4", "2072-01-20")
  })
}
