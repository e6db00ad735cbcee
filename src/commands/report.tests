// The report's rankings, months and nights, and the export's rows.
import server/scenarios { run_command, write_file }
import ../main {
  Rows, example_reservations, exported, output_of, reported, with_example, with_rows,
}

with scenarios

test "the report ranks the whole chain's unusual nights, and names the main cause" {
  with_example(() => {
    expect reported("--top 2", "Unusually behind") == [
      "Harbor Thu 2027-03-25 -3.74 -3.74 0 14 -14 0 32.5% business -14",
      "Harbor Sat 2027-03-27 -3.49 -0.57 20 49 -29 -15 48.8% leisure -29 Easter, vs Sat 2026-04-04",
    ]
    expect reported("--from 2027-03-28 --to 2027-03-29", "Unusually ahead") == [
      "Harbor Mon 2027-03-29 2.91 4.24 46 22 +24 +6 93.8% group +20",
      "Park Sun 2027-03-28 2.33 0.65 22 9 +13 +10 95.0% leisure +13 Easter, vs Sun 2026-04-05",
    ]
    expect run_command("report in --month 2027-06").stdout.contains("ahead ==\nNo nights.\n")
  })
}

test "the main cause of a gap is a type that moved the same way, even if another moved further" {
  with_example(() => {
    added = """
      Park,301,2026-02-01,booked,2026-05-02,2026-05-03,30,90,crew,
      Park,302,2027-02-01,booked,2027-05-01,2027-05-02,25,90,business,
      Park,303,2027-02-01,booked,2027-05-01,2027-05-02,28,90,leisure,
      """
    write_file("in/reservations.csv", example_reservations + added)
    expect reported("--from 2027-05-01 --to 2027-05-01", "Unusually ahead")
      == ["Park Sat 2027-05-01 2.52 2.52 53 30 +23 0 100.0% leisure +28"]
  })
}

test "the report adds up each month by customer type" {
  with_example(() => {
    expect reported("--from 2027-03-30 --to 2027-04-01", "Park, by month") == [
      "2027-03-30 to 31 all 20 0 33.3% 22 -2 0 0 91.00 88.00 54 86.7%",
      "business 20 0 33.3% 22 -2 0 0 91.00 88.00 22 33.3%",
      "leisure 0 0 0.0% 0 0 0 0 - - 32 53.3%",
      "2027-04-01 all 10 0 33.3% 11 -1 0 0 91.00 88.00 27 86.7%",
      "business 10 0 33.3% 11 -1 0 0 91.00 88.00 11 33.3%",
      "leisure 0 0 0.0% 0 0 0 0 - - 16 53.3%",
    ]
  })
}

test "a month is split where last year's records begin" {
  with_example(() => {
    expect reported("--as-of 2026-12-31 --month 2027-01", "Park, by month")
      == ["2027-01-01 to 31 all 0 0 0.0% - - 0 - - - - -"]

    // Easter was a week later last year, so only its nights are seen from after 2026-01-06.
    expect reported("--as-of 2026-12-31 --month 2027-03", "Park, by month") == [
      "2027-03-01 to 25 all 0 0 0.0% - - 0 - - - - -",
      "2027-03-26 to 28 all 36 0 30.0% 27 +9 0 +27 102.00 95.00 75 70.0%",
      "leisure 36 0 30.0% 27 +9 0 +27 102.00 95.00 75 70.0%",
      "2027-03-29 to 31 all 0 0 0.0% - - 0 - - - - -",
    ]
  })
}

test "a month is split where last year's nights haven't come yet" {
  with_example(() => {
    expect reported("--month 2028-02", "Park, by month") == [
      "2028-02-01 to 25 all 0 0 0.0% 0 0 0 0 - - 0 0.0%",
      "2028-02-26 to 29 all 0 0 0.0% 0 0 0 0 - - - -",
    ]
  })
}

test "a month is split at a closed night, and a night names last year's fixed event" {
  stays = """
    Harbor,1,2026-02-24,booked,2026-04-01,2026-04-04,40,100,leisure,
    Harbor,2,2027-01-10,booked,2027-03-31,2027-04-02,9,120,leisure,
    Harbor,3,2027-02-25,booked,2027-04-01,2027-04-03,30,150,business,
    """
  rooms = "Harbor,2025-01-01,100,\nHarbor,2027-04-02,0,2027-02-26"
  events = "Gala,2026-04-01,2026-04-01,no,Harbor"
  with_rows(Rows { rooms, stays, events }, () => {
    expect output_of("report in --as-of 2027-02-26 --from 2027-03-31 --to 2027-04-02 --by-type")
      == """
        Booking pace as of Fri 2027-02-26, for Wed 2027-03-31 to Fri 2027-04-02
        Rooms include those Held for groups. LY is last year, the same number of days before arrival.
        Gain is over the last 7 days. A Score of 2 or more, either way, is unusual.
        Was is the Score 7 days earlier.

        == Unusually behind ==
        Hotel   Night           Score  Was  Rooms  LY  Pace  Gain  Proj occ  Mostly       Notes
        Harbor  Wed 2027-03-31  -4.42    -      9  40   -31     0      9.0%  leisure -31  LY Gala

        == Unusually ahead ==
        No nights.

        == Harbor, by month ==
        Nights      Type      Rooms  Held    Occ  LY  Pace  Gain  LY gain    Rate  LY rate  LY final  Proj occ
        2027-03-31  all           9     0   9.0%  40   -31     0      +40  120.00   100.00        40      9.0%
                    leisure       9     0   9.0%  40   -31     0      +40  120.00   100.00        40      9.0%
        2027-04-01  all          39     0  39.0%  40    -1   +30      +40  143.08   100.00        40     39.0%
                    business     30     0  30.0%   0   +30   +30        0  150.00        -         0     30.0%
                    leisure       9     0   9.0%  40   -31     0      +40  120.00   100.00        40      9.0%
        2027-04-02  all          30     0      -   -     -   +30        -  150.00        -         -         -
                    business     30     0      -   -     -   +30        -  150.00        -         -         -

        == Harbor, by night ==
        Night           Rooms  Held    Occ  LY  Pace  Gain  LY gain    Rate  LY rate  LY final  Proj occ  Notes
        Wed 2027-03-31      9     0   9.0%  40   -31     0      +40  120.00   100.00        40      9.0%  LY Gala
          leisure           9     0   9.0%  40   -31     0      +40  120.00   100.00        40      9.0%
        Thu 2027-04-01     39     0  39.0%  40    -1   +30      +40  143.08   100.00        40     39.0%
          business         30     0  30.0%   0   +30   +30        0  150.00        -         0     30.0%
          leisure           9     0   9.0%  40   -31     0      +40  120.00   100.00        40      9.0%
        Fri 2027-04-02     30     0      -   -     -   +30        -  150.00        -         -         -  closed
          business         30     0      -   -     -   +30        -  150.00        -         -         -

        """
  })
}

test "each night names its events and any unusual comparison night" {
  with_example(() => {
    expect reported("--from 2027-03-28 --to 2027-03-29 --by-type", "Park, by night") == [
      "Sun 2027-03-28 22 0 55.0% 9 +13 +10 0 105.64 95.00 25 95.0% Easter, vs Sun 2026-04-05",
      "leisure 22 0 55.0% 9 +13 +10 0 105.64 95.00 25 95.0%",
      "Mon 2027-03-29 20 0 66.7% 11 +9 +10 0 100.50 88.00 27 100.0%",
      "business 10 0 33.3% 11 -1 0 0 91.00 88.00 11 33.3%",
      "leisure 10 0 33.3% 0 +10 +10 0 110.00 - 16 66.7%",
    ]
  })
}

test "a night can be split by customer type" {
  with_example(() => {
    expect exported("--hotel Harbor --from 2027-03-29 --to 2027-03-29 --by-type") == [
      "Harbor,2027-03-29,31,business,80,16,0,20.0,6,138.00,2026-03-30,weekday,12,4,0.75,12,130.00,43,47,58.8,",
      "Harbor,2027-03-29,31,group,80,30,18,37.5,0,115.00,2026-03-30,weekday,10,20,3.16,0,105.00,8,28,35.0,",
    ]
  })
}
