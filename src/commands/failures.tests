// Rows that are refused, and output that can't be written.
import server/scenarios { run_command, start_command, write_file }
import ../main { Rows, bay, example_events, example_reservations, refusal, with_example, with_rows }

with scenarios

test "a bad row exits with 1, and nothing is printed" {
  with_example(() => {
    write_file("in/reservations.csv", example_reservations + "Park,999,2027-02-26,canceled,,,,,,\n")
    expect run_command("export in")
      == refusal(1, "reservations.csv, line 26: \"999\" is canceled before it's booked")
  })
}

test "a row that isn't UTF-8 is named like any other bad row" {
  with_example(() => {
    latin1: List<u8> = [0xe9]
    write_file("in/events.csv", concat([
      example_events,
      "Caf",
      latin1,
      ",2027-03-01,2027-03-01,no,\n",
    ]))
    expect run_command("export in") == refusal(1, "events.csv, line 5: it isn't UTF-8 text")
  })
}

test "a cancellation with no time is refused beside a change that has one" {
  stays = """
    Bay,1,2026-01-05,booked,2026-03-04,2026-03-05,30,100.00,leisure,
    Bay,2,2027-01-10,booked,2027-03-03,2027-03-04,40,120.00,leisure,
    Bay,2,2027-02-01 09:00,booked,2027-03-03,2027-03-04,35,120.00,leisure,
    Bay,2,2027-02-01,canceled,,,,,,
    """
  problem = "changed_at needs a time, since \"2\" is also booked at a time on that day"
  with_rows(Rows { rooms: bay, stays }, () => {
    for options in [
      "--as-of 2027-02-26 --from 2027-03-03 --to 2027-03-03",
      "--as-of 2027-01-10",
      "",
    ] {
      expect run_command("export in {options}") == refusal(1, "reservations.csv, line 5: {problem}")
    }
  })
}

test "a group's name has to match its hold's, even in its case" {
  stays = "Harbor,R1,2027-01-20,booked,2027-03-02,2027-03-03,10,100,group,g"
  holds = """
    Harbor,H1,2027-01-05,booked,2027-03-02,2027-03-03,10,90,group,G,2027-02-01
    Harbor,H2,2027-01-10,booked,2027-03-02,2027-03-03,10,80,group,G,2027-02-25
    """
  with_rows(Rows { stays, holds }, () => {
    expect run_command("export in --as-of 2027-02-10")
      == refusal(1, "reservations.csv, line 2: the group \"g\" has no hold at this hotel")
  })
}

test "a reader that goes away ends the tool with 141" {
  with_example(() => {
    process = start_command("export in")
    process.close_output()
    expect process.wait_for_exit(1m) == 141
  })
}
