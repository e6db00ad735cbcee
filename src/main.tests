// These tests run the real main on a simulated machine.
import csv
import server/scenarios { CommandResult, run_command, start_command, write_file }
import ./printed

pub const example_rooms: Str = embed "../example/rooms.csv"
pub const example_events: Str = embed "../example/events.csv"
pub const example_holds: Str = embed "../example/holds.csv"
pub const example_reservations: Str = embed "../example/reservations.csv"

pub const bay = "Bay,2026-01-01,100,"

// The rows below each file's header. `stays` are those of reservations.csv.
pub data Rows {
  rooms: Text = "Harbor,2025-01-01,100,",
  events: Text = "",
  holds: Text = "",
  stays: Text = "",
}

with scenarios

// Runs a scene with the files of example/ in the folder "in".
pub fn with_example(scene: fn()) {
  files = [
    ("in/rooms.csv", example_rooms),
    ("in/events.csv", example_events),
    ("in/holds.csv", example_holds),
    ("in/reservations.csv", example_reservations),
  ]
  scenarios.run(main, autostart: false, files: files.map(x => (x.0, x.1.bytes)), scene)
}

// Runs a scene with these rows in place of the example's.
pub fn with_rows(rows: Rows, scene: fn()) {
  with_example(() => {
    write_file("in/rooms.csv", "{example_rooms.lines()[0]}\n{rows.rooms}")
    write_file("in/events.csv", "{example_events.lines()[0]}\n{rows.events}")
    write_file("in/holds.csv", "{example_holds.lines()[0]}\n{rows.holds}")
    write_file("in/reservations.csv", "{example_reservations.lines()[0]}\n{rows.stays}")
    scene()
  })
}

// Expects the command to succeed.
pub fn output_of(command: Str) -> Text {
  outcome = run_command(command)
  expect outcome.exit_code == 0 and outcome.stderr == ""
  outcome.stdout
}

// Returns the rows below the header, without the quotes that a row with a minus sign gets.
pub fn exported(arguments: Str) -> List<Text> {
  text = output_of("export in {arguments}")
  csv.rows(text, ',')[1..].map(cells => cells.join(","))
}

pub fn table_of(command: Str, title: Str) -> List<Text> { printed.rows(output_of(command), title) }

pub fn reported(arguments: Str, title: Str) -> List<Text> {
  table_of("report in {arguments}", title)
}

// Returns the rows of the table of groups, with one space between cells.
pub fn listed(arguments: Str) -> List<Text> {
  text = output_of("groups in {arguments}")
  text.lines()[4..].map(line => line.words().list().join(" "))
}

pub fn refusal(exit_code: u8, message: Str) -> CommandResult {
  CommandResult { exit_code, stderr: "pace: {message}\n" }
}

const recent_changes = """
  Harbor,1,2026-01-05,booked,2026-03-30,2026-04-01,30,130,leisure,
  Harbor,2,2027-01-11,booked,2027-03-29,2027-03-30,24,140,leisure,
  Harbor,2,2027-02-20,canceled,,,,,,
  Harbor,3,2027-02-19 23:59,booked,2027-03-29,2027-03-31,6,140,leisure,
  Harbor,4,2027-02-26,booked,2027-03-30,2027-03-31,8,150,business,
  Harbor,5,2027-02-23,booked,2027-03-31,2027-04-02,25,150,business,
  Harbor,6,2026-01-05,booked,2026-04-02,2026-04-03,9,120,business,
  Harbor,7,2027-02-27,booked,2027-03-29,2027-04-02,40,150,business,
  """

test "Was is a ranked night's score a week earlier, which can be 0 or have the other sign" {
  with_rows(Rows { stays: recent_changes }, () => {
    expect output_of("report in --as-of 2027-02-26 --from 2027-03-29 --to 2027-04-01") == """
      Booking pace as of Fri 2027-02-26, for Mon 2027-03-29 to Thu 2027-04-01
      Rooms include those Held for groups. LY is last year, the same number of days before arrival.
      Gain is over the last 7 days. A Score of 2 or more, either way, is unusual.
      Was is the Score 7 days earlier.

      == Unusually behind ==
      Hotel   Night           Score    Was  Rooms  LY  Pace  Gain  Proj occ  Mostly       Notes
      Harbor  Mon 2027-03-29  -4.00   0.00      6  30   -24   -24      6.0%  leisure -24
      Harbor  Tue 2027-03-30  -2.41  -4.00     14  30   -16    +8     14.0%  leisure -24

      == Unusually ahead ==
      Hotel   Night           Score    Was  Rooms  LY  Pace  Gain  Proj occ  Mostly        Notes
      Harbor  Wed 2027-03-31   5.00   0.00     25   0   +25   +25     25.0%  business +25
      Harbor  Thu 2027-04-01   2.74  -3.00     25   9   +16   +25     25.0%  business +16

      == Harbor, by month ==
      Nights            Type      Rooms  Held    Occ  LY  Pace  Gain  LY gain    Rate  LY rate  LY final  Proj occ
      2027-03-29 to 31  all          45     0  15.0%  60   -15    +9        0  147.33   130.00        60     15.0%
                        business     33     0  11.0%   0   +33   +33        0  150.00        -         0     11.0%
                        leisure      12     0   4.0%  60   -48   -24        0  140.00   130.00        60      4.0%
      2027-04-01        all          25     0  25.0%   9   +16   +25        0  150.00   120.00         9     25.0%
                        business     25     0  25.0%   9   +16   +25        0  150.00   120.00         9     25.0%

      == Harbor, by night ==
      Night           Rooms  Held    Occ  LY  Pace  Gain  LY gain    Rate  LY rate  LY final  Proj occ  Notes
      Mon 2027-03-29      6     0   6.0%  30   -24   -24        0  140.00   130.00        30      6.0%
      Tue 2027-03-30     14     0  14.0%  30   -16    +8        0  145.71   130.00        30     14.0%
      Wed 2027-03-31     25     0  25.0%   0   +25   +25        0  150.00        -         0     25.0%
      Thu 2027-04-01     25     0  25.0%   9   +16   +25        0  150.00   120.00         9     25.0%

      """
  })
}

test "Was follows the length of the gain window" {
  with_rows(Rows { stays: recent_changes }, () => {
    options = "--as-of 2027-02-26 --from 2027-03-29 --to 2027-04-01 --gain-days 1 --top 1"
    expect output_of("report in {options}") == """
      Booking pace as of Fri 2027-02-26, for Mon 2027-03-29 to Thu 2027-04-01
      Rooms include those Held for groups. LY is last year, the same number of days before arrival.
      Gain is over the last 1 day. A Score of 2 or more, either way, is unusual.
      Was is the Score 1 day earlier.

      == Unusually behind ==
      Hotel   Night           Score    Was  Rooms  LY  Pace  Gain  Proj occ  Mostly       Notes
      Harbor  Mon 2027-03-29  -4.00  -4.00      6  30   -24     0      6.0%  leisure -24

      == Unusually ahead ==
      Hotel   Night           Score   Was  Rooms  LY  Pace  Gain  Proj occ  Mostly        Notes
      Harbor  Wed 2027-03-31   5.00  5.00     25   0   +25     0     25.0%  business +25

      == Harbor, by month ==
      Nights            Type      Rooms  Held    Occ  LY  Pace  Gain  LY gain    Rate  LY rate  LY final  Proj occ
      2027-03-29 to 31  all          45     0  15.0%  60   -15    +8        0  147.33   130.00        60     15.0%
                        business     33     0  11.0%   0   +33    +8        0  150.00        -         0     11.0%
                        leisure      12     0   4.0%  60   -48     0        0  140.00   130.00        60      4.0%
      2027-04-01        all          25     0  25.0%   9   +16     0        0  150.00   120.00         9     25.0%
                        business     25     0  25.0%   9   +16     0        0  150.00   120.00         9     25.0%

      == Harbor, by night ==
      Night           Rooms  Held    Occ  LY  Pace  Gain  LY gain    Rate  LY rate  LY final  Proj occ  Notes
      Mon 2027-03-29      6     0   6.0%  30   -24     0        0  140.00   130.00        30      6.0%
      Tue 2027-03-30     14     0  14.0%  30   -16    +8        0  145.71   130.00        30     14.0%
      Wed 2027-03-31     25     0  25.0%   0   +25     0        0  150.00        -         0     25.0%
      Thu 2027-04-01     25     0  25.0%   9   +16     0        0  150.00   120.00         9     25.0%

      """
  })
}

test "the introduction explains Was even if no night is ranked" {
  with_rows(Rows { stays: recent_changes }, () => {
    options = "--as-of 2027-02-26 --from 2027-04-05 --to 2027-04-05 --gain-days 14"
    expect output_of("report in {options}") == """
      Booking pace as of Fri 2027-02-26, for Mon 2027-04-05 to Mon 2027-04-05
      Rooms include those Held for groups. LY is last year, the same number of days before arrival.
      Gain is over the last 14 days. A Score of 2 or more, either way, is unusual.
      Was is the Score 14 days earlier.

      == Unusually behind ==
      No nights.

      == Unusually ahead ==
      No nights.

      == Harbor, by month ==
      Nights      Type  Rooms  Held   Occ  LY  Pace  Gain  LY gain  Rate  LY rate  LY final  Proj occ
      2027-04-05  all       0     0  0.0%   0     0     0        0     -        -         0      0.0%

      == Harbor, by night ==
      Night           Rooms  Held   Occ  LY  Pace  Gain  LY gain  Rate  LY rate  LY final  Proj occ  Notes
      Mon 2027-04-05      0     0  0.0%   0     0     0        0     -        -         0      0.0%

      """
  })
}

test "the export has no column for Was" {
  with_rows(Rows { stays: recent_changes }, () => {
    expect output_of("export in --as-of 2027-02-26 --from 2027-03-31 --to 2027-03-31") == """
      hotel,night,days_before,customer_type,capacity,rooms,held,occupancy,gain,average_rate,last_year_night,matched_by,last_year_rooms,pace,score,last_year_gain,last_year_average_rate,last_year_final,projected_rooms,projected_occupancy,events
      Harbor,2027-03-31,33,,100,25,0,25.0,25,150.00,2026-04-01,weekday,0,25,5.00,0,,0,25,25.0,

      """
  })
}

test "Was uses the row's own comparison night, and takes off last year's gain" {
  stays = """
    Harbor,1,2025-12-01,booked,2026-04-03,2026-04-04,10,130,leisure,
    Harbor,2,2026-02-27,booked,2026-04-03,2026-04-04,6,130,leisure,
    Harbor,3,2026-02-28,booked,2026-04-03,2026-04-04,20,130,leisure,
    Harbor,4,2026-03-07,booked,2026-04-03,2026-04-04,30,130,leisure,
    Harbor,5,2027-01-11,booked,2027-03-26,2027-03-27,9,140,leisure,
    """
  events = """
    Easter,2026-04-03,2026-04-05,yes,
    Easter,2027-03-26,2027-03-28,yes,
    """
  with_rows(Rows { stays, events }, () => {
    expect output_of("report in --as-of 2027-02-26 --from 2027-03-26 --to 2027-03-26") == """
      Booking pace as of Fri 2027-02-26, for Fri 2027-03-26 to Fri 2027-03-26
      Rooms include those Held for groups. LY is last year, the same number of days before arrival.
      Gain is over the last 7 days. A Score of 2 or more, either way, is unusual.
      Was is the Score 7 days earlier.

      == Unusually behind ==
      Hotel   Night           Score    Was  Rooms  LY  Pace  Gain  Proj occ  Mostly       Notes
      Harbor  Fri 2027-03-26  -4.02  -1.40      9  36   -27     0     39.0%  leisure -27  Easter, vs Fri 2026-04-03

      == Unusually ahead ==
      No nights.

      == Harbor, by month ==
      Nights      Type     Rooms  Held   Occ  LY  Pace  Gain  LY gain    Rate  LY rate  LY final  Proj occ
      2027-03-26  all          9     0  9.0%  36   -27     0      +20  140.00   130.00        66     39.0%
                  leisure      9     0  9.0%  36   -27     0      +20  140.00   130.00        66     39.0%

      == Harbor, by night ==
      Night           Rooms  Held   Occ  LY  Pace  Gain  LY gain    Rate  LY rate  LY final  Proj occ  Notes
      Fri 2027-03-26      9     0  9.0%  36   -27     0      +20  140.00   130.00        66     39.0%  Easter, vs Fri 2026-04-03

      """
  })
}

const joined_group_stays = """
  Harbor,1,2026-01-05,booked,2026-03-30,2026-03-31,45,130,leisure,
  Harbor,2,2027-01-11,booked,2027-03-29,2027-03-30,10,140,leisure,
  Harbor,3,2027-01-11,booked,2027-03-29,2027-03-30,12,140,leisure,
  Harbor,3,2027-02-22,booked,2027-03-29,2027-03-30,12,115,group,Boat Builders
  """

const released_hold =
  "Harbor,H1,2026-10-12,booked,2027-03-29,2027-03-30,60,115,group,Boat Builders,2027-02-24"

test "Was counts a hold that has since been released" {
  with_rows(Rows { stays: joined_group_stays, holds: released_hold }, () => {
    expect output_of("report in --as-of 2027-02-26 --from 2027-03-29 --to 2027-03-29") == """
      Booking pace as of Fri 2027-02-26, for Mon 2027-03-29 to Mon 2027-03-29
      Rooms include those Held for groups. LY is last year, the same number of days before arrival.
      Gain is over the last 7 days. A Score of 2 or more, either way, is unusual.
      Was is the Score 7 days earlier.

      == Unusually behind ==
      Hotel   Night           Score   Was  Rooms  LY  Pace  Gain  Proj occ  Mostly       Notes
      Harbor  Mon 2027-03-29  -2.80  3.28     22  45   -23   -60     22.0%  leisure -35

      == Unusually ahead ==
      No nights.

      == Harbor, by month ==
      Nights      Type     Rooms  Held    Occ  LY  Pace  Gain  LY gain    Rate  LY rate  LY final  Proj occ
      2027-03-29  all         22     0  22.0%  45   -23   -60        0  126.36   130.00        45     22.0%
                  group       12     0  12.0%   0   +12   -48        0  115.00        -         0     12.0%
                  leisure     10     0  10.0%  45   -35   -12        0  140.00   130.00        45     10.0%

      == Harbor, by night ==
      Night           Rooms  Held    Occ  LY  Pace  Gain  LY gain    Rate  LY rate  LY final  Proj occ  Notes
      Mon 2027-03-29     22     0  22.0%  45   -23   -60        0  126.36   130.00        45     22.0%

      """
  })
}

test "without groups, Was counts a reservation that has since joined one" {
  with_rows(Rows { stays: joined_group_stays, holds: released_hold }, () => {
    options = "--as-of 2027-02-26 --from 2027-03-29 --to 2027-03-29 --no-groups"
    expect output_of("report in {options}") == """
      Booking pace as of Fri 2027-02-26, for Mon 2027-03-29 to Mon 2027-03-29, without groups
      LY is last year, the same number of days before arrival.
      Gain is over the last 7 days. A Score of 2 or more, either way, is unusual.
      Was is the Score 7 days earlier.

      == Unusually behind ==
      Hotel   Night           Score    Was  Rooms  LY  Pace  Gain  Proj occ  Mostly       Notes
      Harbor  Mon 2027-03-29  -4.71  -2.80     10  45   -35   -12     10.0%  leisure -35  groups 12

      == Unusually ahead ==
      No nights.

      == Harbor, by month ==
      Nights      Type     Rooms  Held    Occ  LY  Pace  Gain  LY gain    Rate  LY rate  LY final  Proj occ
      2027-03-29  all         10     0  10.0%  45   -35   -12        0  140.00   130.00        45     10.0%
                  leisure     10     0  10.0%  45   -35   -12        0  140.00   130.00        45     10.0%

      == Harbor, by night ==
      Night           Rooms  Held    Occ  LY  Pace  Gain  LY gain    Rate  LY rate  LY final  Proj occ  Notes
      Mon 2027-03-29     10     0  10.0%  45   -35   -12        0  140.00   130.00        45     10.0%  groups 12

      """
  })
}

test "a night is still ranked if Was would be from before the records began, but has no Was" {
  stays = """
    Bay,1,2026-02-20,booked,2026-03-30,2026-03-31,40,100.00,leisure,
    Bay,2,2027-01-10,booked,2027-03-29,2027-03-30,9,120.00,leisure,
    """
  with_rows(Rows { rooms: bay, stays }, () => {
    night = "--as-of 2027-02-26 --from 2027-03-29 --to 2027-03-29"
    expect reported("{night} --gain-days 7", "Unusually behind")
      == ["Bay Mon 2027-03-29 -4.42 -4.42 9 40 -31 0 9.0% leisure -31"]
    expect reported("{night} --gain-days 8", "Unusually behind")
      == ["Bay Mon 2027-03-29 -4.42 - 9 40 -31 0 9.0% leisure -31"]
  })
}

const filled_in_turn = """
  Harbor,R1,2027-01-06,booked,2027-03-02,2027-03-03,10,100,group,G
  Harbor,R2,2027-01-20,booked,2027-03-02,2027-03-03,10,100,group,G
  """

fn two_holds(first_release: Str, second_release: Str) -> Text {
  """
    Harbor,H1,2027-01-05,booked,2027-03-02,2027-03-03,10,90,group,G,{first_release}
    Harbor,H2,2027-01-10,booked,2027-03-02,2027-03-03,10,90,group,G,{second_release}
    """
}

const one_night = "--as-of 2027-02-10 --from 2027-03-02 --to 2027-03-02"

test "a cancellation leaves the other hold full, before or after its own is released" {
  (canceled_on, gain) = each(("2027-02-10", -10), ("2027-01-25", 0))
  stays = "{filled_in_turn}\nHarbor,R1,{canceled_on},canceled,,,,,,"
  with_rows(Rows { stays, holds: two_holds("2027-02-01", "2027-02-25") }, () => {
    expect exported(one_night) == ["Harbor,2027-03-02,20,,100,10,0,10.0,{gain},100.00,,,,,,,,,,,"]
  })
}

test "a cancellation goes back to its open hold, and not to a later one that was released" {
  stays = "{filled_in_turn}\nHarbor,R1,2027-02-10,canceled,,,,,,"
  with_rows(Rows { stays, holds: two_holds("2027-02-25", "2027-02-01") }, () => {
    expect listed("--as-of 2027-02-10")
      == ["Harbor G Tue 2027-03-02 Tue 2027-03-02 20 10 10 50.0% -10 Thu 2027-02-25"]
  })
}

test "of two reservations made on one day, the earlier has the first hold, whatever their ids" {
  stays = """
    Harbor,R1,2027-01-20 15:00,booked,2027-03-02,2027-03-03,10,100,group,G
    Harbor,R2,2027-01-20 09:00,booked,2027-03-02,2027-03-03,10,100,group,G
    Harbor,R2,2027-02-10,canceled,,,,,,
    """
  with_rows(Rows { stays, holds: two_holds("2027-02-01", "2027-02-25") }, () => {
    expect exported(one_night) == ["Harbor,2027-03-02,20,,100,10,0,10.0,-10,100.00,,,,,,,,,,,"]
  })
}

test "extending a hold over another's night takes none of that one's rooms" {
  stays = "Harbor,R1,2027-01-20,booked,2027-03-02,2027-03-03,10,100,group,G"
  holds = """
    Harbor,H1,2027-01-05,booked,2027-03-01,2027-03-02,20,90,group,G,2027-02-25
    Harbor,H2,2027-01-05,booked,2027-03-02,2027-03-03,10,90,group,G,2027-02-01
    Harbor,H1,2027-02-10,booked,2027-03-01,2027-03-03,20,90,group,G,2027-02-25
    """
  with_rows(Rows { stays, holds }, () => {
    expect exported("--as-of 2027-02-10 --from 2027-03-01 --to 2027-03-02") == [
      "Harbor,2027-03-01,19,,100,20,20,20.0,0,90.00,,,,,,,,,,,",
      "Harbor,2027-03-02,20,,100,30,20,30.0,20,93.33,,,,,,,,,,,",
    ]
  })
}

test "raising an older hold takes no rooms from a newer one" {
  stays = "Harbor,R1,2027-01-20,booked,2027-03-02,2027-03-03,20,100,group,G"
  raised = "Harbor,H1,2027-02-10,booked,2027-03-02,2027-03-03,20,90,group,G,2027-02-25"
  holds = "{two_holds("2027-02-25", "2027-02-01")}\n{raised}"
  with_rows(Rows { stays, holds }, () => {
    expect listed("--as-of 2027-02-10")
      == ["Harbor G Tue 2027-03-02 Tue 2027-03-02 30 20 10 66.7% 0 Thu 2027-02-25"]
  })
}

const three_nights = "--as-of 2027-02-10 --from 2027-03-02 --to 2027-03-04"

test "a group isn't projected below what it has taken, though last year's hold went untaken" {
  stays = """
    Harbor,R1,2027-01-15,booked,2027-03-02,2027-03-03,40,100,group,G
    Harbor,R2,2027-01-15,booked,2027-03-03,2027-03-04,25,100,group,G
    Harbor,R3,2026-01-15,booked,2026-03-04,2026-03-05,30,100,group,Old
    Harbor,R4,2027-01-15,booked,2027-03-04,2027-03-05,30,100,leisure,
    Harbor,R5,2026-02-20,booked,2026-03-05,2026-03-06,20,100,leisure,
    """
  holds = """
    Harbor,H1,2026-01-01,booked,2026-03-03,2026-03-06,40,90,group,Old,2026-02-25
    Harbor,H2,2027-01-01,booked,2027-03-02,2027-03-04,40,90,group,G,2027-02-25
    """
  with_rows(Rows { stays, holds }, () => {
    expect exported(three_nights) == [
      "Harbor,2027-03-02,20,,100,40,0,40.0,0,100.00,2026-03-03,weekday,40,0,0.00,0,90.00,0,40,40.0,",
      "Harbor,2027-03-03,21,,100,40,15,40.0,0,96.25,2026-03-04,weekday,40,0,0.00,0,97.50,30,30,30.0,",
      "Harbor,2027-03-04,22,,100,30,0,30.0,0,100.00,2026-03-05,weekday,40,-10,-1.19,0,90.00,20,50,50.0,",
    ]
  })
}

test "rooms that were only taken from a hold last year aren't a gain, whatever their type" {
  stays = """
    Harbor,R1,2026-01-01,booked,2026-03-03,2026-03-06,30,100,leisure,
    Harbor,R2,2026-02-20,booked,2026-03-03,2026-03-06,40,100,leisure,Old
    Harbor,R3,2026-02-20,booked,2026-03-04,2026-03-06,5,100,business,Old
    Harbor,R4,2027-01-01,booked,2027-03-02,2027-03-05,30,100,leisure,
    Harbor,R5,2027-01-01,booked,2027-03-04,2027-03-05,67,100,business,
    """
  holds = "Harbor,H1,2026-01-01,booked,2026-03-03,2026-03-06,40,90,group,Old,2026-02-25"
  with_rows(Rows { stays, holds }, () => {
    expect exported(three_nights) == [
      "Harbor,2027-03-02,20,,100,30,0,30.0,0,100.00,2026-03-03,weekday,70,-40,-4.00,0,94.29,70,30,30.0,",
      "Harbor,2027-03-03,21,,100,30,0,30.0,0,100.00,2026-03-04,weekday,70,-40,-4.00,0,94.29,75,35,35.0,",
      "Harbor,2027-03-04,22,,100,97,0,97.0,0,100.00,2026-03-05,weekday,70,27,2.08,0,94.29,75,100,100.0,",
    ]
  })
}

test "the types share a night's group rooms in the export, which accepts --top and ignores it" {
  stays = """
    Harbor,1,2026-02-20,booked,2026-03-03,2026-03-05,30,100,leisure,Old
    Harbor,2,2026-02-20,booked,2026-03-03,2026-03-05,10,100,business,Old
    Harbor,3,2027-01-15,booked,2027-03-02,2027-03-04,5,100,group,G
    Harbor,4,2027-01-15,booked,2027-03-02,2027-03-04,2,100,business,G
    Harbor,5,2027-01-20,booked,2027-03-03,2027-03-04,70,120,leisure,
    Harbor,6,2026-02-25,booked,2026-03-04,2026-03-05,20,150,business,
    """
  holds = """
    Harbor,H1,2026-01-01,booked,2026-03-03,2026-03-05,40,90,group,Old,2026-02-25
    Harbor,H2,2027-01-01,booked,2027-03-02,2027-03-04,17,90,group,G,2027-02-25
    """
  with_rows(Rows { stays, holds }, () => {
    options = "--as-of 2027-02-10 --from 2027-03-02 --to 2027-03-03 --by-type --top 1"
    expect output_of("export in {options}") == """
      hotel,night,days_before,customer_type,capacity,rooms,held,occupancy,gain,average_rate,last_year_night,matched_by,last_year_rooms,pace,score,last_year_gain,last_year_average_rate,last_year_final,projected_rooms,projected_occupancy,events
      Harbor,2027-03-02,20,business,100,2,0,2.0,0,100.00,2026-03-03,weekday,0,2,1.41,0,,10,5,5.0,
      "Harbor","2027-03-02","20","group","100","15","10","15.0","0","93.33","2026-03-03","weekday","40","-25","-3.37","0","90.00","0","5","5.0",""
      Harbor,2027-03-02,20,leisure,100,0,0,0.0,0,,2026-03-03,weekday,0,0,0.00,0,,30,7,7.0,
      Harbor,2027-03-03,21,business,100,2,0,2.0,0,100.00,2026-03-04,weekday,0,2,1.41,0,,30,20,20.0,
      "Harbor","2027-03-03","21","group","100","15","10","15.0","0","93.33","2026-03-04","weekday","40","-25","-3.37","0","90.00","0","5","5.0",""
      Harbor,2027-03-03,21,leisure,100,70,0,70.0,0,120.00,2026-03-04,weekday,0,70,8.36,0,,30,75,75.0,

      """
  })
}

test "a reservation that's cut gives up its rooms with no hold, and then those in its last hold" {
  stays = """
    Harbor,R1,2027-01-20,booked,2027-03-02,2027-03-03,25,100,group,G
    Harbor,R1,2027-02-10,booked,2027-03-02,2027-03-03,16,100,group,G
    """
  with_rows(Rows { stays, holds: two_rates }, () => {
    expect output_of("groups in --as-of 2027-02-10") == """
      Groups as of Wed 2027-02-10, for Thu 2027-02-11 to Tue 2027-05-11
      Figures are room nights. Gain is over the last 7 days.

      Hotel   Group  First night     Last night      Block  Taken  Held  Pickup  Gain  Release
      Harbor  G      Tue 2027-03-02  Tue 2027-03-02     20     16     4   80.0%    -9  Thu 2027-02-25

      """
  })
}

const two_rates = """
  Harbor,H1,2027-01-05,booked,2027-03-02,2027-03-03,10,90,group,G,2027-02-01
  Harbor,H2,2027-01-10,booked,2027-03-02,2027-03-03,10,80,group,G,2027-02-25
  """

test "the rooms that a released hold loses in a cut move to the open one" {
  stays = """
    Harbor,R1,2027-01-20,booked,2027-03-02,2027-03-03,6,100,group,G
    Harbor,R2,2027-01-21,booked,2027-03-02,2027-03-03,4,110,group,G
    Harbor,R2,2027-02-28,canceled,,,,,,
    Harbor,R0,2026-01-05,booked,2026-03-03,2026-03-04,12,95,leisure,
    """
  holds = """
    Harbor,H1,2027-01-05,booked,2027-03-02,2027-03-03,10,90,group,G,2027-02-26
    Harbor,H2,2027-01-10,booked,2027-03-02,2027-03-03,10,80,group,G,
    Harbor,H1,2027-02-27,booked,2027-03-02,2027-03-03,7,90,group,G,2027-02-26
    """
  with_rows(Rows { stays, holds }, () => {
    expect output_of("curve in Harbor 2027-03-02 --as-of 2027-02-28 --days 5") == """
      Booking curve as of Sun 2027-02-28

      == Harbor, Tue 2027-03-02, LY is Tue 2026-03-03 ==
      Seen on         Days before  Rooms  Held   Rate  LY  LY held  LY rate  Pace
      Thu 2027-02-25            5     20    10  92.00  12        0    95.00    +8
      Fri 2027-02-26            4     20    10  92.00  12        0    95.00    +8
      Sat 2027-02-27            3     17     7  94.12  12        0    95.00    +5
      Sun 2027-02-28            2     16    10  87.50  12        0    95.00    +4
      Mon 2027-03-01            1      -     -      -  12        0    95.00     -
      Tue 2027-03-02            0      -     -      -  12        0    95.00     -

      """
  })
}

test "reservations made at the same time take their holds in order of id, compared as text" {
  stays = """
    Harbor,R2,2027-01-20,booked,2027-03-02,2027-03-03,10,100,group,G
    Harbor,R10,2027-01-20,booked,2027-03-02,2027-03-03,10,100,group,G
    Harbor,R2,2027-02-10,canceled,,,,,,
    """
  with_rows(Rows { stays, holds: two_rates }, () => {
    expect exported(one_night) == ["Harbor,2027-03-02,20,,100,20,10,20.0,0,90.00,,,,,,,,,,,"]
  })
}
