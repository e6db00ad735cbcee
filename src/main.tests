// These tests run the real main on a simulated machine.
import csv
import server/scenarios { CommandResult, run_command, start_command, write_file }
import ./printed

pub const example_rooms: Str = embed "../example/rooms.csv"
pub const example_events: Str = embed "../example/events.csv"
pub const example_holds: Str = embed "../example/holds.csv"
pub const example_reservations: Str = embed "../example/reservations.csv"

pub const bay = "Bay,2026-01-01,100,"

// The rows below each file's header. `stays` are those of reservations.csv.
pub data Rows {
  rooms: Text = "Harbor,2025-01-01,100,",
  events: Text = "",
  holds: Text = "",
  stays: Text = "",
}

with scenarios

// Runs a scene with the files of example/ in the folder "in".
pub fn with_example(scene: fn()) {
  files = [
    ("in/rooms.csv", example_rooms),
    ("in/events.csv", example_events),
    ("in/holds.csv", example_holds),
    ("in/reservations.csv", example_reservations),
  ]
  scenarios.run(main, autostart: false, files: files.map(x => (x.0, x.1.bytes)), scene)
}

// Runs a scene with these rows in place of the example's.
pub fn with_rows(rows: Rows, scene: fn()) {
  with_example(() => {
    write_file("in/rooms.csv", "{example_rooms.lines()[0]}\n{rows.rooms}")
    write_file("in/events.csv", "{example_events.lines()[0]}\n{rows.events}")
    write_file("in/holds.csv", "{example_holds.lines()[0]}\n{rows.holds}")
    write_file("in/reservations.csv", "{example_reservations.lines()[0]}\n{rows.stays}")
    scene()
  })
}

// Expects the command to succeed.
pub fn output_of(command: Str) -> Text {
  outcome = run_command(command)
  expect outcome.exit_code == 0 and outcome.stderr == ""
  outcome.stdout
}

// Returns the rows below the header, without the quotes that a row with a minus sign gets.
pub fn exported(arguments: Str) -> List<Text> {
  text = output_of("export in {arguments}")
  csv.rows(text, ',')[1..].map(cells => cells.join(","))
}

pub fn table_of(command: Str, title: Str) -> List<Text> { printed.rows(output_of(command), title) }

pub fn reported(arguments: Str, title: Str) -> List<Text> {
  table_of("report in {arguments}", title)
}

// Returns the rows of the table of groups, with one space between cells.
pub fn listed(arguments: Str) -> List<Text> {
  text = output_of("groups in {arguments}")
  text.lines()[4..].map(line => line.words().list().join(" "))
}

pub fn refusal(exit_code: u8, message: Str) -> CommandResult {
  CommandResult { exit_code, stderr: "pace: {message}\n" }
}

const filled_in_turn = """
  Harbor,R1,2027-01-06,booked,2027-03-02,2027-03-03,10,100,group,G
  Harbor,R2,2027-01-20,booked,2027-03-02,2027-03-03,10,100,group,G
  """

fn two_holds(first_release: Str, second_release: Str) -> Text {
  """
    Harbor,H1,2027-01-05,booked,2027-03-02,2027-03-03,10,90,group,G,{first_release}
    Harbor,H2,2027-01-10,booked,2027-03-02,2027-03-03,10,90,group,G,{second_release}
    """
}

const one_night = "--as-of 2027-02-10 --from 2027-03-02 --to 2027-03-02"

test "a cancellation leaves the other hold full, before or after its own is released" {
  (canceled_on, gain) = each(("2027-02-10", -10), ("2027-01-25", 0))
  stays = "{filled_in_turn}\nHarbor,R1,{canceled_on},canceled,,,,,,"
  with_rows(Rows { stays, holds: two_holds("2027-02-01", "2027-02-25") }, () => {
    expect exported(one_night) == ["Harbor,2027-03-02,20,,100,10,0,10.0,{gain},100.00,,,,,,,,,,,"]
  })
}

test "a cancellation goes back to its open hold, and not to a later one that was released" {
  stays = "{filled_in_turn}\nHarbor,R1,2027-02-10,canceled,,,,,,"
  with_rows(Rows { stays, holds: two_holds("2027-02-25", "2027-02-01") }, () => {
    expect listed("--as-of 2027-02-10")
      == ["Harbor G Tue 2027-03-02 Tue 2027-03-02 20 10 10 50.0% -10 Thu 2027-02-25"]
  })
}

test "of two reservations made on one day, the earlier has the first hold, whatever their ids" {
  stays = """
    Harbor,R1,2027-01-20 15:00,booked,2027-03-02,2027-03-03,10,100,group,G
    Harbor,R2,2027-01-20 09:00,booked,2027-03-02,2027-03-03,10,100,group,G
    Harbor,R2,2027-02-10,canceled,,,,,,
    """
  with_rows(Rows { stays, holds: two_holds("2027-02-01", "2027-02-25") }, () => {
    expect exported(one_night) == ["Harbor,2027-03-02,20,,100,10,0,10.0,-10,100.00,,,,,,,,,,,"]
  })
}

test "extending a hold over another's night takes none of that one's rooms" {
  stays = "Harbor,R1,2027-01-20,booked,2027-03-02,2027-03-03,10,100,group,G"
  holds = """
    Harbor,H1,2027-01-05,booked,2027-03-01,2027-03-02,20,90,group,G,2027-02-25
    Harbor,H2,2027-01-05,booked,2027-03-02,2027-03-03,10,90,group,G,2027-02-01
    Harbor,H1,2027-02-10,booked,2027-03-01,2027-03-03,20,90,group,G,2027-02-25
    """
  with_rows(Rows { stays, holds }, () => {
    expect exported("--as-of 2027-02-10 --from 2027-03-01 --to 2027-03-02") == [
      "Harbor,2027-03-01,19,,100,20,20,20.0,0,90.00,,,,,,,,,,,",
      "Harbor,2027-03-02,20,,100,30,20,30.0,20,93.33,,,,,,,,,,,",
    ]
  })
}

test "raising an older hold takes no rooms from a newer one" {
  stays = "Harbor,R1,2027-01-20,booked,2027-03-02,2027-03-03,20,100,group,G"
  raised = "Harbor,H1,2027-02-10,booked,2027-03-02,2027-03-03,20,90,group,G,2027-02-25"
  holds = "{two_holds("2027-02-25", "2027-02-01")}\n{raised}"
  with_rows(Rows { stays, holds }, () => {
    expect listed("--as-of 2027-02-10")
      == ["Harbor G Tue 2027-03-02 Tue 2027-03-02 30 20 10 66.7% 0 Thu 2027-02-25"]
  })
}

const three_nights = "--as-of 2027-02-10 --from 2027-03-02 --to 2027-03-04"

test "a group isn't projected below what it has taken, though last year's hold went untaken" {
  stays = """
    Harbor,R1,2027-01-15,booked,2027-03-02,2027-03-03,40,100,group,G
    Harbor,R2,2027-01-15,booked,2027-03-03,2027-03-04,25,100,group,G
    Harbor,R3,2026-01-15,booked,2026-03-04,2026-03-05,30,100,group,Old
    Harbor,R4,2027-01-15,booked,2027-03-04,2027-03-05,30,100,leisure,
    Harbor,R5,2026-02-20,booked,2026-03-05,2026-03-06,20,100,leisure,
    """
  holds = """
    Harbor,H1,2026-01-01,booked,2026-03-03,2026-03-06,40,90,group,Old,2026-02-25
    Harbor,H2,2027-01-01,booked,2027-03-02,2027-03-04,40,90,group,G,2027-02-25
    """
  with_rows(Rows { stays, holds }, () => {
    expect exported(three_nights) == [
      "Harbor,2027-03-02,20,,100,40,0,40.0,0,100.00,2026-03-03,weekday,40,0,0.00,0,90.00,0,40,40.0,",
      "Harbor,2027-03-03,21,,100,40,15,40.0,0,96.25,2026-03-04,weekday,40,0,0.00,0,97.50,30,30,30.0,",
      "Harbor,2027-03-04,22,,100,30,0,30.0,0,100.00,2026-03-05,weekday,40,-10,-1.19,0,90.00,20,50,50.0,",
    ]
  })
}

test "rooms that were only taken from a hold last year aren't a gain, whatever their type" {
  stays = """
    Harbor,R1,2026-01-01,booked,2026-03-03,2026-03-06,30,100,leisure,
    Harbor,R2,2026-02-20,booked,2026-03-03,2026-03-06,40,100,leisure,Old
    Harbor,R3,2026-02-20,booked,2026-03-04,2026-03-06,5,100,business,Old
    Harbor,R4,2027-01-01,booked,2027-03-02,2027-03-05,30,100,leisure,
    Harbor,R5,2027-01-01,booked,2027-03-04,2027-03-05,67,100,business,
    """
  holds = "Harbor,H1,2026-01-01,booked,2026-03-03,2026-03-06,40,90,group,Old,2026-02-25"
  with_rows(Rows { stays, holds }, () => {
    expect exported(three_nights) == [
      "Harbor,2027-03-02,20,,100,30,0,30.0,0,100.00,2026-03-03,weekday,70,-40,-4.00,0,94.29,70,30,30.0,",
      "Harbor,2027-03-03,21,,100,30,0,30.0,0,100.00,2026-03-04,weekday,70,-40,-4.00,0,94.29,75,35,35.0,",
      "Harbor,2027-03-04,22,,100,97,0,97.0,0,100.00,2026-03-05,weekday,70,27,2.08,0,94.29,75,100,100.0,",
    ]
  })
}

test "the types share a night's group rooms in the export, which accepts --top and ignores it" {
  stays = """
    Harbor,1,2026-02-20,booked,2026-03-03,2026-03-05,30,100,leisure,Old
    Harbor,2,2026-02-20,booked,2026-03-03,2026-03-05,10,100,business,Old
    Harbor,3,2027-01-15,booked,2027-03-02,2027-03-04,5,100,group,G
    Harbor,4,2027-01-15,booked,2027-03-02,2027-03-04,2,100,business,G
    Harbor,5,2027-01-20,booked,2027-03-03,2027-03-04,70,120,leisure,
    Harbor,6,2026-02-25,booked,2026-03-04,2026-03-05,20,150,business,
    """
  holds = """
    Harbor,H1,2026-01-01,booked,2026-03-03,2026-03-05,40,90,group,Old,2026-02-25
    Harbor,H2,2027-01-01,booked,2027-03-02,2027-03-04,17,90,group,G,2027-02-25
    """
  with_rows(Rows { stays, holds }, () => {
    options = "--as-of 2027-02-10 --from 2027-03-02 --to 2027-03-03 --by-type --top 1"
    expect output_of("export in {options}") == """
      hotel,night,days_before,customer_type,capacity,rooms,held,occupancy,gain,average_rate,last_year_night,matched_by,last_year_rooms,pace,score,last_year_gain,last_year_average_rate,last_year_final,projected_rooms,projected_occupancy,events
      Harbor,2027-03-02,20,business,100,2,0,2.0,0,100.00,2026-03-03,weekday,0,2,1.41,0,,10,5,5.0,
      "Harbor","2027-03-02","20","group","100","15","10","15.0","0","93.33","2026-03-03","weekday","40","-25","-3.37","0","90.00","0","5","5.0",""
      Harbor,2027-03-02,20,leisure,100,0,0,0.0,0,,2026-03-03,weekday,0,0,0.00,0,,30,7,7.0,
      Harbor,2027-03-03,21,business,100,2,0,2.0,0,100.00,2026-03-04,weekday,0,2,1.41,0,,30,20,20.0,
      "Harbor","2027-03-03","21","group","100","15","10","15.0","0","93.33","2026-03-04","weekday","40","-25","-3.37","0","90.00","0","5","5.0",""
      Harbor,2027-03-03,21,leisure,100,70,0,70.0,0,120.00,2026-03-04,weekday,0,70,8.36,0,,30,75,75.0,

      """
  })
}

test "a reservation that's cut gives up its rooms with no hold, and then those in its last hold" {
  stays = """
    Harbor,R1,2027-01-20,booked,2027-03-02,2027-03-03,25,100,group,G
    Harbor,R1,2027-02-10,booked,2027-03-02,2027-03-03,16,100,group,G
    """
  with_rows(Rows { stays, holds: two_rates }, () => {
    expect output_of("groups in --as-of 2027-02-10") == """
      Groups as of Wed 2027-02-10, for Thu 2027-02-11 to Tue 2027-05-11
      Figures are room nights. Gain is over the last 7 days.

      Hotel   Group  First night     Last night      Block  Taken  Held  Pickup  Gain  Release
      Harbor  G      Tue 2027-03-02  Tue 2027-03-02     20     16     4   80.0%    -9  Thu 2027-02-25

      """
  })
}

const two_rates = """
  Harbor,H1,2027-01-05,booked,2027-03-02,2027-03-03,10,90,group,G,2027-02-01
  Harbor,H2,2027-01-10,booked,2027-03-02,2027-03-03,10,80,group,G,2027-02-25
  """

test "the rooms that a released hold loses in a cut move to the open one" {
  stays = """
    Harbor,R1,2027-01-20,booked,2027-03-02,2027-03-03,6,100,group,G
    Harbor,R2,2027-01-21,booked,2027-03-02,2027-03-03,4,110,group,G
    Harbor,R2,2027-02-28,canceled,,,,,,
    Harbor,R0,2026-01-05,booked,2026-03-03,2026-03-04,12,95,leisure,
    """
  holds = """
    Harbor,H1,2027-01-05,booked,2027-03-02,2027-03-03,10,90,group,G,2027-02-26
    Harbor,H2,2027-01-10,booked,2027-03-02,2027-03-03,10,80,group,G,
    Harbor,H1,2027-02-27,booked,2027-03-02,2027-03-03,7,90,group,G,2027-02-26
    """
  with_rows(Rows { stays, holds }, () => {
    expect output_of("curve in Harbor 2027-03-02 --as-of 2027-02-28 --days 5") == """
      Booking curve as of Sun 2027-02-28

      == Harbor, Tue 2027-03-02, LY is Tue 2026-03-03 ==
      Seen on         Days before  Rooms  Held   Rate  LY  LY held  LY rate  Pace
      Thu 2027-02-25            5     20    10  92.00  12        0    95.00    +8
      Fri 2027-02-26            4     20    10  92.00  12        0    95.00    +8
      Sat 2027-02-27            3     17     7  94.12  12        0    95.00    +5
      Sun 2027-02-28            2     16    10  87.50  12        0    95.00    +4
      Mon 2027-03-01            1      -     -      -  12        0    95.00     -
      Tue 2027-03-02            0      -     -      -  12        0    95.00     -

      """
  })
}

test "reservations made at the same time take their holds in order of id, compared as text" {
  stays = """
    Harbor,R2,2027-01-20,booked,2027-03-02,2027-03-03,10,100,group,G
    Harbor,R10,2027-01-20,booked,2027-03-02,2027-03-03,10,100,group,G
    Harbor,R2,2027-02-10,canceled,,,,,,
    """
  with_rows(Rows { stays, holds: two_rates }, () => {
    expect exported(one_night) == ["Harbor,2027-03-02,20,,100,20,10,20.0,0,90.00,,,,,,,,,,,"]
  })
}
