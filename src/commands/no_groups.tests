// Leaving out group rooms, with --no-groups.
import server/scenarios { run_command, write_file }
import ../main { Rows, example_holds, exported, output_of, refusal, with_rows }

with scenarios

test "a report without groups says so, and each night's notes end with the rooms left out" {
  stays = """
    Harbor,1,2026-01-05,booked,2026-03-30,2026-03-31,30,130,leisure,
    Harbor,2,2026-01-05,booked,2026-03-31,2026-04-01,12,130,leisure,
    Harbor,3,2026-03-20,booked,2026-03-30,2026-04-01,15,150,business,
    Harbor,4,2027-02-22,booked,2027-03-29,2027-03-31,12,140,leisure,
    Harbor,5,2027-02-01,booked,2027-03-29,2027-03-30,5,115,group,Boat Builders
    """
  holds = """
    Harbor,H1,2025-11-03,booked,2026-03-30,2026-03-31,10,100,group,Dentists,2026-03-16
    Harbor,H2,2025-11-03,booked,2026-03-31,2026-04-01,45,100,group,Dentists,2026-03-16
    Harbor,H3,2026-10-12,booked,2027-03-29,2027-03-30,60,115,group,Boat Builders,2027-03-15
    """
  events = "Boat Show,2027-03-29,2027-03-29,no,"
  with_rows(Rows { stays, holds, events }, () => {
    options = "--as-of 2027-02-26 --from 2027-03-29 --to 2027-03-31"
    expect output_of("report in {options} --no-groups") == """
      Booking pace as of Fri 2027-02-26, for Mon 2027-03-29 to Wed 2027-03-31, without groups
      LY is last year, the same number of days before arrival.
      Gain is over the last 7 days. A Score of 2 or more, either way, is unusual.
      Was is the Score 7 days earlier.

      == Unusually behind ==
      Hotel   Night           Score    Was  Rooms  LY  Pace  Gain  Proj occ  Mostly       Notes
      Harbor  Mon 2027-03-29  -2.77  -5.47     12  30   -18   +12     27.0%  leisure -18  Boat Show, groups 60, LY groups 10

      == Unusually ahead ==
      No nights.

      == Harbor, by month ==
      Nights            Type      Rooms  Held   Occ  LY  Pace  Gain  LY gain    Rate  LY rate  LY final  Proj occ
      2027-03-29 to 31  all          24     0  8.0%  42   -18   +24        0  140.00   130.00        72     18.0%
                        business      0     0  0.0%   0     0     0        0       -        -        30     10.0%
                        leisure      24     0  8.0%  42   -18   +24        0  140.00   130.00        42      8.0%

      == Harbor, by night ==
      Night           Rooms  Held    Occ  LY  Pace  Gain  LY gain    Rate  LY rate  LY final  Proj occ  Notes
      Mon 2027-03-29     12     0  12.0%  30   -18   +12        0  140.00   130.00        45     27.0%  Boat Show, groups 60, LY groups 10
      Tue 2027-03-30     12     0  12.0%  12     0   +12        0  140.00   130.00        27     27.0%  LY groups 45
      Wed 2027-03-31      0     0   0.0%   0     0     0        0       -        -         0      0.0%

      """
    expect output_of("report in {options}").lines()[..2] == [
      "Booking pace as of Fri 2027-02-26, for Mon 2027-03-29 to Wed 2027-03-31",
      "Rooms include those Held for groups. LY is last year, the same number of days before arrival.",
    ]
  })
}

test "a group room is told by its reservation's group on the day seen, and not by its type" {
  stays = """
    Harbor,1,2026-02-01,booked,2026-03-30,2026-03-31,20,130,leisure,
    Harbor,2,2026-02-01,booked,2026-03-30,2026-03-31,6,100,leisure,
    Harbor,2,2026-03-10,booked,2026-03-30,2026-03-31,6,100,leisure,Dentists
    Harbor,3,2026-03-20,booked,2026-03-30,2026-03-31,15,150,leisure,
    Harbor,4,2027-01-10,booked,2027-03-29,2027-03-30,10,140,leisure,
    Harbor,5,2027-01-10,booked,2027-03-29,2027-03-30,4,140,leisure,
    Harbor,5,2027-02-24,booked,2027-03-29,2027-03-30,4,115,leisure,Boat Builders
    Harbor,6,2027-02-25,booked,2027-03-29,2027-03-30,3,120,group,
    Harbor,7,2027-02-01,booked,2027-03-29,2027-03-30,5,115,business,Boat Builders
    """
  holds = """
    Harbor,H1,2025-11-03,booked,2026-03-30,2026-03-31,10,100,group,Dentists,2026-03-16
    Harbor,H2,2026-10-12,booked,2027-03-29,2027-03-30,30,115,group,Boat Builders,2027-03-15
    """
  with_rows(Rows { stays, holds }, () => {
    expect exported("--as-of 2027-02-26 --from 2027-03-29 --to 2027-03-29 --by-type --no-groups")
      == [
        "Harbor,2027-03-29,31,group,100,3,0,3.0,3,120.00,2026-03-30,weekday,0,3,1.73,0,,0,3,3.0,",
        "Harbor,2027-03-29,31,leisure,100,10,0,10.0,-4,140.00,2026-03-30,weekday,26,-16,-2.66,0,123.08,35,19,19.0,",
      ]
  })
}

test "without groups, a curve loses a reservation that joins one and gains one that leaves" {
  stays = """
    Harbor,1,2026-03-20,booked,2026-03-30,2026-03-31,20,130,leisure,
    Harbor,2,2026-03-20,booked,2026-03-30,2026-03-31,5,100,leisure,Dentists
    Harbor,2,2026-03-29,booked,2026-03-30,2026-03-31,5,150,leisure,
    Harbor,4,2027-03-01,booked,2027-03-29,2027-03-30,10,140,leisure,
    Harbor,5,2027-03-01,booked,2027-03-29,2027-03-30,4,175,leisure,
    Harbor,5,2027-03-27,booked,2027-03-29,2027-03-30,4,115,leisure,Boat Builders
    """
  holds = """
    Harbor,H1,2025-11-03,booked,2026-03-30,2026-03-31,10,100,group,Dentists,
    Harbor,H2,2026-10-12,booked,2027-03-29,2027-03-30,30,115,group,Boat Builders,
    """
  with_rows(Rows { stays, holds }, () => {
    expect output_of("curve in Harbor 2027-03-29 --as-of 2027-03-28 --days 3 --no-groups") == """
      Booking curve as of Sun 2027-03-28, without groups

      == Harbor, Mon 2027-03-29, LY is Mon 2026-03-30 ==
      Seen on         Days before  Rooms  Held    Rate  LY  LY held  LY rate  Pace
      Fri 2027-03-26            3     14     0  150.00  20        0   130.00    -6
      Sat 2027-03-27            2     10     0  140.00  20        0   130.00   -10
      Sun 2027-03-28            1     10     0  140.00  25        0   134.00   -15
      Mon 2027-03-29            0      -     -       -  25        0   134.00     -

      """
  })
}

test "without groups, a projection stops at the rooms that they leave, or at those booked" {
  stays = """
    Harbor,1,2026-03-01,booked,2026-03-30,2026-04-03,50,130,leisure,
    Harbor,2,2027-01-10,booked,2027-03-29,2027-04-02,20,140,leisure,
    Harbor,3,2027-01-10,booked,2027-04-01,2027-04-02,90,140,leisure,
    Harbor,4,2027-01-10,booked,2027-03-30,2027-03-31,15,115,group,Boat Builders
    """
  holds = """
    Harbor,H0,2025-11-03,booked,2026-01-10,2026-01-11,10,100,group,Dentists,
    Harbor,H1,2026-10-12,booked,2027-03-29,2027-03-30,10,115,group,Boat Builders,2027-03-15
    Harbor,H2,2026-10-12,booked,2027-03-30,2027-03-31,60,115,group,Boat Builders,2027-03-15
    Harbor,H3,2026-10-12,booked,2027-03-31,2027-04-02,95,115,group,Boat Builders,2027-03-15
    """
  with_rows(Rows { stays, holds }, () => {
    expect exported("--as-of 2027-02-26 --from 2027-03-29 --to 2027-04-01 --no-groups") == [
      "Harbor,2027-03-29,31,,100,20,0,20.0,0,140.00,2026-03-30,weekday,0,20,4.47,0,,50,70,70.0,",
      "Harbor,2027-03-30,32,,100,20,0,20.0,0,140.00,2026-03-31,weekday,0,20,4.47,0,,50,40,40.0,",
      "Harbor,2027-03-31,33,,100,20,0,20.0,0,140.00,2026-04-01,weekday,0,20,4.47,0,,50,20,20.0,",
      "Harbor,2027-04-01,34,,100,110,0,110.0,0,140.00,2026-04-02,weekday,0,110,10.48,0,,50,100,100.0,",
    ]
  })
}

test "without groups, a hold's rows still set the date, begin the records and can be refused" {
  holds = """
    Harbor,H1,2026-01-05,booked,2026-03-04,2026-03-05,10,100,group,Choir,
    Harbor,H2,2027-02-26,booked,2027-03-03,2027-03-04,30,100,group,Choir,
    """
  with_rows(Rows { holds }, () => {
    expect exported("--no-groups --from 2027-03-03 --to 2027-03-03")
      == ["Harbor,2027-03-03,5,,100,0,0,0.0,0,,2026-03-04,weekday,0,0,0.00,0,,0,0,0.0,"]

    write_file("in/holds.csv", "{example_holds.lines()[0]}\nHarbor,H3,2027-02-26,canceled,,,,,,,")
    expect run_command("export in --no-groups")
      == refusal(1, "holds.csv, line 2: \"H3\" is canceled before it's booked")
  })
}
