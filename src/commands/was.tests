// The ranking's Was column.
import server/scenarios
import ../main { Rows, bay, output_of, reported, with_rows }

with scenarios

const recent_changes = """
  Harbor,1,2026-01-05,booked,2026-03-30,2026-04-01,30,130,leisure,
  Harbor,2,2027-01-11,booked,2027-03-29,2027-03-30,24,140,leisure,
  Harbor,2,2027-02-20,canceled,,,,,,
  Harbor,3,2027-02-19 23:59,booked,2027-03-29,2027-03-31,6,140,leisure,
  Harbor,4,2027-02-26,booked,2027-03-30,2027-03-31,8,150,business,
  Harbor,5,2027-02-23,booked,2027-03-31,2027-04-02,25,150,business,
  Harbor,6,2026-01-05,booked,2026-04-02,2026-04-03,9,120,business,
  Harbor,7,2027-02-27,booked,2027-03-29,2027-04-02,40,150,business,
  """

const joined_group_stays = """
  Harbor,1,2026-01-05,booked,2026-03-30,2026-03-31,45,130,leisure,
  Harbor,2,2027-01-11,booked,2027-03-29,2027-03-30,10,140,leisure,
  Harbor,3,2027-01-11,booked,2027-03-29,2027-03-30,12,140,leisure,
  Harbor,3,2027-02-22,booked,2027-03-29,2027-03-30,12,115,group,Boat Builders
  """

const released_hold =
  "Harbor,H1,2026-10-12,booked,2027-03-29,2027-03-30,60,115,group,Boat Builders,2027-02-24"

test "Was is a ranked night's score a week earlier, which can be 0 or have the other sign" {
  with_rows(Rows { stays: recent_changes }, () => {
    expect output_of("report in --as-of 2027-02-26 --from 2027-03-29 --to 2027-04-01") == """
      Booking pace as of Fri 2027-02-26, for Mon 2027-03-29 to Thu 2027-04-01
      Rooms include those Held for groups. LY is last year, the same number of days before arrival.
      Gain is over the last 7 days. A Score of 2 or more, either way, is unusual.
      Was is the Score 7 days earlier.

      == Unusually behind ==
      Hotel   Night           Score    Was  Rooms  LY  Pace  Gain  Proj occ  Mostly       Notes
      Harbor  Mon 2027-03-29  -4.00   0.00      6  30   -24   -24      6.0%  leisure -24
      Harbor  Tue 2027-03-30  -2.41  -4.00     14  30   -16    +8     14.0%  leisure -24

      == Unusually ahead ==
      Hotel   Night           Score    Was  Rooms  LY  Pace  Gain  Proj occ  Mostly        Notes
      Harbor  Wed 2027-03-31   5.00   0.00     25   0   +25   +25     25.0%  business +25
      Harbor  Thu 2027-04-01   2.74  -3.00     25   9   +16   +25     25.0%  business +16

      == Harbor, by month ==
      Nights            Type      Rooms  Held    Occ  LY  Pace  Gain  LY gain    Rate  LY rate  LY final  Proj occ
      2027-03-29 to 31  all          45     0  15.0%  60   -15    +9        0  147.33   130.00        60     15.0%
                        business     33     0  11.0%   0   +33   +33        0  150.00        -         0     11.0%
                        leisure      12     0   4.0%  60   -48   -24        0  140.00   130.00        60      4.0%
      2027-04-01        all          25     0  25.0%   9   +16   +25        0  150.00   120.00         9     25.0%
                        business     25     0  25.0%   9   +16   +25        0  150.00   120.00         9     25.0%

      == Harbor, by night ==
      Night           Rooms  Held    Occ  LY  Pace  Gain  LY gain    Rate  LY rate  LY final  Proj occ  Notes
      Mon 2027-03-29      6     0   6.0%  30   -24   -24        0  140.00   130.00        30      6.0%
      Tue 2027-03-30     14     0  14.0%  30   -16    +8        0  145.71   130.00        30     14.0%
      Wed 2027-03-31     25     0  25.0%   0   +25   +25        0  150.00        -         0     25.0%
      Thu 2027-04-01     25     0  25.0%   9   +16   +25        0  150.00   120.00         9     25.0%

      """
  })
}

test "Was follows the length of the gain window" {
  with_rows(Rows { stays: recent_changes }, () => {
    options = "--as-of 2027-02-26 --from 2027-03-29 --to 2027-04-01 --gain-days 1 --top 1"
    expect output_of("report in {options}") == """
      Booking pace as of Fri 2027-02-26, for Mon 2027-03-29 to Thu 2027-04-01
      Rooms include those Held for groups. LY is last year, the same number of days before arrival.
      Gain is over the last 1 day. A Score of 2 or more, either way, is unusual.
      Was is the Score 1 day earlier.

      == Unusually behind ==
      Hotel   Night           Score    Was  Rooms  LY  Pace  Gain  Proj occ  Mostly       Notes
      Harbor  Mon 2027-03-29  -4.00  -4.00      6  30   -24     0      6.0%  leisure -24

      == Unusually ahead ==
      Hotel   Night           Score   Was  Rooms  LY  Pace  Gain  Proj occ  Mostly        Notes
      Harbor  Wed 2027-03-31   5.00  5.00     25   0   +25     0     25.0%  business +25

      == Harbor, by month ==
      Nights            Type      Rooms  Held    Occ  LY  Pace  Gain  LY gain    Rate  LY rate  LY final  Proj occ
      2027-03-29 to 31  all          45     0  15.0%  60   -15    +8        0  147.33   130.00        60     15.0%
                        business     33     0  11.0%   0   +33    +8        0  150.00        -         0     11.0%
                        leisure      12     0   4.0%  60   -48     0        0  140.00   130.00        60      4.0%
      2027-04-01        all          25     0  25.0%   9   +16     0        0  150.00   120.00         9     25.0%
                        business     25     0  25.0%   9   +16     0        0  150.00   120.00         9     25.0%

      == Harbor, by night ==
      Night           Rooms  Held    Occ  LY  Pace  Gain  LY gain    Rate  LY rate  LY final  Proj occ  Notes
      Mon 2027-03-29      6     0   6.0%  30   -24     0        0  140.00   130.00        30      6.0%
      Tue 2027-03-30     14     0  14.0%  30   -16    +8        0  145.71   130.00        30     14.0%
      Wed 2027-03-31     25     0  25.0%   0   +25     0        0  150.00        -         0     25.0%
      Thu 2027-04-01     25     0  25.0%   9   +16     0        0  150.00   120.00         9     25.0%

      """
  })
}

test "the introduction explains Was even if no night is ranked" {
  with_rows(Rows { stays: recent_changes }, () => {
    options = "--as-of 2027-02-26 --from 2027-04-05 --to 2027-04-05 --gain-days 14"
    expect output_of("report in {options}") == """
      Booking pace as of Fri 2027-02-26, for Mon 2027-04-05 to Mon 2027-04-05
      Rooms include those Held for groups. LY is last year, the same number of days before arrival.
      Gain is over the last 14 days. A Score of 2 or more, either way, is unusual.
      Was is the Score 14 days earlier.

      == Unusually behind ==
      No nights.

      == Unusually ahead ==
      No nights.

      == Harbor, by month ==
      Nights      Type  Rooms  Held   Occ  LY  Pace  Gain  LY gain  Rate  LY rate  LY final  Proj occ
      2027-04-05  all       0     0  0.0%   0     0     0        0     -        -         0      0.0%

      == Harbor, by night ==
      Night           Rooms  Held   Occ  LY  Pace  Gain  LY gain  Rate  LY rate  LY final  Proj occ  Notes
      Mon 2027-04-05      0     0  0.0%   0     0     0        0     -        -         0      0.0%

      """
  })
}

test "the export has no column for Was" {
  with_rows(Rows { stays: recent_changes }, () => {
    expect output_of("export in --as-of 2027-02-26 --from 2027-03-31 --to 2027-03-31") == """
      hotel,night,days_before,customer_type,capacity,rooms,held,occupancy,gain,average_rate,last_year_night,matched_by,last_year_rooms,pace,score,last_year_gain,last_year_average_rate,last_year_final,projected_rooms,projected_occupancy,events
      Harbor,2027-03-31,33,,100,25,0,25.0,25,150.00,2026-04-01,weekday,0,25,5.00,0,,0,25,25.0,

      """
  })
}

test "Was uses the row's own comparison night, and takes off last year's gain" {
  stays = """
    Harbor,1,2025-12-01,booked,2026-04-03,2026-04-04,10,130,leisure,
    Harbor,2,2026-02-27,booked,2026-04-03,2026-04-04,6,130,leisure,
    Harbor,3,2026-02-28,booked,2026-04-03,2026-04-04,20,130,leisure,
    Harbor,4,2026-03-07,booked,2026-04-03,2026-04-04,30,130,leisure,
    Harbor,5,2027-01-11,booked,2027-03-26,2027-03-27,9,140,leisure,
    """
  events = """
    Easter,2026-04-03,2026-04-05,yes,
    Easter,2027-03-26,2027-03-28,yes,
    """
  with_rows(Rows { stays, events }, () => {
    expect output_of("report in --as-of 2027-02-26 --from 2027-03-26 --to 2027-03-26") == """
      Booking pace as of Fri 2027-02-26, for Fri 2027-03-26 to Fri 2027-03-26
      Rooms include those Held for groups. LY is last year, the same number of days before arrival.
      Gain is over the last 7 days. A Score of 2 or more, either way, is unusual.
      Was is the Score 7 days earlier.

      == Unusually behind ==
      Hotel   Night           Score    Was  Rooms  LY  Pace  Gain  Proj occ  Mostly       Notes
      Harbor  Fri 2027-03-26  -4.02  -1.40      9  36   -27     0     39.0%  leisure -27  Easter, vs Fri 2026-04-03

      == Unusually ahead ==
      No nights.

      == Harbor, by month ==
      Nights      Type     Rooms  Held   Occ  LY  Pace  Gain  LY gain    Rate  LY rate  LY final  Proj occ
      2027-03-26  all          9     0  9.0%  36   -27     0      +20  140.00   130.00        66     39.0%
                  leisure      9     0  9.0%  36   -27     0      +20  140.00   130.00        66     39.0%

      == Harbor, by night ==
      Night           Rooms  Held   Occ  LY  Pace  Gain  LY gain    Rate  LY rate  LY final  Proj occ  Notes
      Fri 2027-03-26      9     0  9.0%  36   -27     0      +20  140.00   130.00        66     39.0%  Easter, vs Fri 2026-04-03

      """
  })
}

test "Was counts a hold that has since been released" {
  with_rows(Rows { stays: joined_group_stays, holds: released_hold }, () => {
    expect output_of("report in --as-of 2027-02-26 --from 2027-03-29 --to 2027-03-29") == """
      Booking pace as of Fri 2027-02-26, for Mon 2027-03-29 to Mon 2027-03-29
      Rooms include those Held for groups. LY is last year, the same number of days before arrival.
      Gain is over the last 7 days. A Score of 2 or more, either way, is unusual.
      Was is the Score 7 days earlier.

      == Unusually behind ==
      Hotel   Night           Score   Was  Rooms  LY  Pace  Gain  Proj occ  Mostly       Notes
      Harbor  Mon 2027-03-29  -2.80  3.28     22  45   -23   -60     22.0%  leisure -35

      == Unusually ahead ==
      No nights.

      == Harbor, by month ==
      Nights      Type     Rooms  Held    Occ  LY  Pace  Gain  LY gain    Rate  LY rate  LY final  Proj occ
      2027-03-29  all         22     0  22.0%  45   -23   -60        0  126.36   130.00        45     22.0%
                  group       12     0  12.0%   0   +12   -48        0  115.00        -         0     12.0%
                  leisure     10     0  10.0%  45   -35   -12        0  140.00   130.00        45     10.0%

      == Harbor, by night ==
      Night           Rooms  Held    Occ  LY  Pace  Gain  LY gain    Rate  LY rate  LY final  Proj occ  Notes
      Mon 2027-03-29     22     0  22.0%  45   -23   -60        0  126.36   130.00        45     22.0%

      """
  })
}

test "without groups, Was counts a reservation that has since joined one" {
  with_rows(Rows { stays: joined_group_stays, holds: released_hold }, () => {
    options = "--as-of 2027-02-26 --from 2027-03-29 --to 2027-03-29 --no-groups"
    expect output_of("report in {options}") == """
      Booking pace as of Fri 2027-02-26, for Mon 2027-03-29 to Mon 2027-03-29, without groups
      LY is last year, the same number of days before arrival.
      Gain is over the last 7 days. A Score of 2 or more, either way, is unusual.
      Was is the Score 7 days earlier.

      == Unusually behind ==
      Hotel   Night           Score    Was  Rooms  LY  Pace  Gain  Proj occ  Mostly       Notes
      Harbor  Mon 2027-03-29  -4.71  -2.80     10  45   -35   -12     10.0%  leisure -35  groups 12

      == Unusually ahead ==
      No nights.

      == Harbor, by month ==
      Nights      Type     Rooms  Held    Occ  LY  Pace  Gain  LY gain    Rate  LY rate  LY final  Proj occ
      2027-03-29  all         10     0  10.0%  45   -35   -12        0  140.00   130.00        45     10.0%
                  leisure     10     0  10.0%  45   -35   -12        0  140.00   130.00        45     10.0%

      == Harbor, by night ==
      Night           Rooms  Held    Occ  LY  Pace  Gain  LY gain    Rate  LY rate  LY final  Proj occ  Notes
      Mon 2027-03-29     10     0  10.0%  45   -35   -12        0  140.00   130.00        45     10.0%  groups 12

      """
  })
}

test "a night is still ranked if Was would be from before the records began, but has no Was" {
  stays = """
    Bay,1,2026-02-20,booked,2026-03-30,2026-03-31,40,100.00,leisure,
    Bay,2,2027-01-10,booked,2027-03-29,2027-03-30,9,120.00,leisure,
    """
  with_rows(Rows { rooms: bay, stays }, () => {
    night = "--as-of 2027-02-26 --from 2027-03-29 --to 2027-03-29"
    expect reported("{night} --gain-days 7", "Unusually behind")
      == ["Bay Mon 2027-03-29 -4.42 -4.42 9 40 -31 0 9.0% leisure -31"]
    expect reported("{night} --gain-days 8", "Unusually behind")
      == ["Bay Mon 2027-03-29 -4.42 - 9 40 -31 0 9.0% leisure -31"]
  })
}
