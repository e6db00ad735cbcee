// The table of groups.
import server/scenarios { run_command }
import ../main { Rows, listed, output_of, with_rows }

with scenarios

const harbor_and_park = "Harbor,2025-01-01,100,\nPark,2025-01-01,40,"

const four_groups_stays = """
  Harbor,1,2027-01-10,booked,2027-03-29,2027-03-31,12,115,group,Boat Builders
  Harbor,2,2027-02-22,booked,2027-03-30,2027-04-01,3,115,leisure,Boat Builders
  Harbor,3,2027-02-01,booked,2027-03-05,2027-03-06,8,90,group,Choir
  Harbor,4,2027-02-27,booked,2027-03-29,2027-03-31,5,115,group,Boat Builders
  Harbor,5,2027-02-01,booked,2027-03-29,2027-03-31,9,140,group,
  Park,1,2027-02-19,booked,2027-03-02,2027-03-03,6,80,group,Choir
  """

const four_groups_holds = """
  Harbor,H1,2026-10-12,booked,2027-03-29,2027-03-31,30,115,group,Boat Builders,2027-03-15
  Harbor,H2,2026-11-01,booked,2027-03-05,2027-03-06,20,90,group,Choir,2027-02-26
  Harbor,H3,2027-02-27,booked,2027-04-10,2027-04-11,20,90,group,Later,
  Park,H1,2026-12-01,booked,2027-03-10,2027-03-12,10,85,group,Wedding,
  Park,H2,2026-12-01,booked,2027-03-02,2027-03-03,5,80,group,Choir,2027-03-01
  """

fn four_groups() -> Rows {
  Rows { rooms: harbor_and_park, stays: four_groups_stays, holds: four_groups_holds }
}

test "the chain's groups are listed in order of release, as they stood at the as-of date" {
  with_rows(four_groups(), () => {
    expect output_of("groups in --as-of 2027-02-26") == """
      Groups as of Fri 2027-02-26, for Sat 2027-02-27 to Thu 2027-05-27
      Figures are room nights. Gain is over the last 7 days.

      Hotel   Group          First night     Last night      Block  Taken  Held  Pickup  Gain  Release
      Park    Wedding        Wed 2027-03-10  Thu 2027-03-11     20      0    20    0.0%     0  Wed 2027-03-10
      Harbor  Boat Builders  Mon 2027-03-29  Wed 2027-03-31     60     30    33   50.0%    +6  Mon 2027-03-15
      Park    Choir          Tue 2027-03-02  Tue 2027-03-02      5      6     0  120.0%     0  -
      Harbor  Choir          Fri 2027-03-05  Fri 2027-03-05     20      8     0   40.0%     0  -

      """
  })
}

test "a group's row counts only the chosen nights, and no hold that was canceled" {
  stays = """
    Harbor,1,2027-01-10,booked,2027-03-31,2027-04-03,10,110,group,Dentists
    Harbor,2,2027-02-15,booked,2027-04-01,2027-04-02,2,110,group,Dentists
    Harbor,3,2027-01-05,booked,2027-04-10,2027-04-11,4,100,group,Rowers
    Harbor,4,2027-01-05,booked,2027-04-20,2027-04-22,7,100,group,Tour
    Harbor,4,2027-02-20,canceled,,,,,,
    """
  holds = """
    Harbor,B,2026-09-01,booked,2027-03-31,2027-04-03,10,110,group,Dentists,2027-03-01
    Harbor,A,2026-12-01,booked,2027-04-01,2027-04-03,6,120,group,Dentists,2027-03-20
    Harbor,C,2026-12-01,booked,2027-04-10,2027-04-11,15,100,group,Rowers,2027-03-10
    Harbor,C,2027-02-01,canceled,,,,,,,
    Harbor,D,2026-12-01,booked,2027-04-20,2027-04-22,25,100,group,Tour,2027-03-10
    Harbor,D,2027-02-20,canceled,,,,,,,
    """
  with_rows(Rows { stays, holds }, () => {
    expect output_of("groups in --as-of 2027-02-26 --month 2027-04 --gain-days 14") == """
      Groups as of Fri 2027-02-26, for Thu 2027-04-01 to Fri 2027-04-30
      Figures are room nights. Gain is over the last 14 days.

      Hotel   Group     First night     Last night      Block  Taken  Held  Pickup  Gain  Release
      Harbor  Dentists  Thu 2027-04-01  Fri 2027-04-02     32     22    10   68.8%    +2  Sat 2027-03-20
      Harbor  Rowers    Sat 2027-04-10  Sat 2027-04-10      0      4     0       -     0  -
      Harbor  Tour      Tue 2027-04-20  Wed 2027-04-21      0      0     0       -   -14  -

      """
  })
}

test "groups with the same release go by first night, hotel and name, and not by the file's order" {
  holds = """
    Park,1,2027-01-05,booked,2027-03-10,2027-03-11,5,90,group,Anglers,2027-03-01
    Harbor,1,2027-01-05,booked,2027-03-10,2027-03-11,5,90,group,Rowers,2027-03-01
    Harbor,2,2027-01-05,booked,2027-03-10,2027-03-11,5,90,group,Choir,2027-03-01
    Park,2,2027-01-05,booked,2027-03-09,2027-03-12,5,90,group,Wedding,2027-03-01
    """
  with_rows(Rows { rooms: harbor_and_park, holds }, () => {
    expect listed("").map(line => line.words().list()[..2].join(" "))
      == ["Park Wedding", "Harbor Choir", "Harbor Rowers", "Park Anglers"]
  })
}

test "with no group on the chosen nights, there's no table" {
  with_rows(four_groups(), () => {
    options = "--as-of 2027-02-26 --hotel Park --from 2027-03-12 --to 2027-03-31"
    expect output_of("groups in {options}") == """
      Groups as of Fri 2027-02-26, for Fri 2027-03-12 to Wed 2027-03-31
      Figures are room nights. Gain is over the last 7 days.

      No groups.

      """
  })
}

test "the table of groups has the report's defaults and refusals, and none of its other options" {
  with_rows(four_groups(), () => {
    expect output_of("groups in")
      == output_of("groups in --as-of 2027-02-27 --from 2027-02-28 --to 2027-05-28 --gain-days 7")

    for options in ["--no-groups", "--by-type", "--top 10", "--days 3"] {
      outcome = run_command("groups in --as-of 2027-02-26 {options}")
      expect outcome.exit_code == 2 and outcome.stdout == ""
    }

    for options in [
      "--from 2027-02-27",
      "--from 2027-04-02 --to 2027-04-01",
      "--month 2027-03 --to 2027-03-05",
      "--hotel Prak",
      "--gain-days 0",
    ] {
      outcome = run_command("groups in {options}")
      expect outcome.exit_code == 2 and outcome == run_command("report in {options}")
    }
  })
}

test "the table of groups can go to the last date there is, and has those that are far ahead" {
  stays = """
    Harbor,R1,2027-01-06,booked,2027-03-02,2027-03-03,10,100,group,G
    Harbor,R2,2027-01-06,booked,2090-06-01,2090-06-03,4,100,group,Late
    Harbor,R2,2027-02-08,canceled,,,,,,
    """
  holds = """
    Harbor,H1,2027-01-05,booked,2027-03-02,2027-03-03,20,90,group,G,2027-02-25
    Harbor,H2,2027-01-05,booked,2045-05-01,2045-05-03,30,90,group,Far,
    Harbor,H3,2027-01-05,booked,2090-06-01,2090-06-03,4,90,group,Late,
    Harbor,H3,2027-02-08,canceled,,,,,,,
    """
  with_rows(Rows { stays, holds }, () => {
    expect listed("--as-of 2027-02-10 --to 9999-12-31") == [
      "Harbor G Tue 2027-03-02 Tue 2027-03-02 20 10 10 50.0% 0 Thu 2027-02-25",
      "Harbor Far Mon 2045-05-01 Tue 2045-05-02 60 0 60 0.0% 0 Mon 2045-05-01",
      "Harbor Late Thu 2090-06-01 Fri 2090-06-02 0 0 0 - -8 -",
    ]
  })
}
