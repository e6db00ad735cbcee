// Which of a group's holds each reserved room is in.
import server/scenarios
import ../main { Rows, exported, listed, output_of, with_rows }

with scenarios

const one_night = "--as-of 2027-02-10 --from 2027-03-02 --to 2027-03-02"

const filled_in_turn = """
  Harbor,R1,2027-01-06,booked,2027-03-02,2027-03-03,10,100,group,G
  Harbor,R2,2027-01-20,booked,2027-03-02,2027-03-03,10,100,group,G
  """

const two_rates = """
  Harbor,H1,2027-01-05,booked,2027-03-02,2027-03-03,10,90,group,G,2027-02-01
  Harbor,H2,2027-01-10,booked,2027-03-02,2027-03-03,10,80,group,G,2027-02-25
  """

fn two_holds(first_release: Str, second_release: Str) -> Text {
  """
    Harbor,H1,2027-01-05,booked,2027-03-02,2027-03-03,10,90,group,G,{first_release}
    Harbor,H2,2027-01-10,booked,2027-03-02,2027-03-03,10,90,group,G,{second_release}
    """
}

test "a cancellation leaves the other hold full, before or after its own is released" {
  (canceled_on, gain) = each(("2027-02-10", -10), ("2027-01-25", 0))
  stays = "{filled_in_turn}\nHarbor,R1,{canceled_on},canceled,,,,,,"
  with_rows(Rows { stays, holds: two_holds("2027-02-01", "2027-02-25") }, () => {
    expect exported(one_night) == ["Harbor,2027-03-02,20,,100,10,0,10.0,{gain},100.00,,,,,,,,,,,"]
  })
}

test "a cancellation goes back to its open hold, and not to a later one that was released" {
  stays = "{filled_in_turn}\nHarbor,R1,2027-02-10,canceled,,,,,,"
  with_rows(Rows { stays, holds: two_holds("2027-02-25", "2027-02-01") }, () => {
    expect listed("--as-of 2027-02-10")
      == ["Harbor G Tue 2027-03-02 Tue 2027-03-02 20 10 10 50.0% -10 Thu 2027-02-25"]
  })
}

test "a reservation that's cut gives up its rooms with no hold, and then those in its last hold" {
  stays = """
    Harbor,R1,2027-01-20,booked,2027-03-02,2027-03-03,25,100,group,G
    Harbor,R1,2027-02-10,booked,2027-03-02,2027-03-03,16,100,group,G
    """
  with_rows(Rows { stays, holds: two_rates }, () => {
    expect output_of("groups in --as-of 2027-02-10") == """
      Groups as of Wed 2027-02-10, for Thu 2027-02-11 to Tue 2027-05-11
      Figures are room nights. Gain is over the last 7 days.

      Hotel   Group  First night     Last night      Block  Taken  Held  Pickup  Gain  Release
      Harbor  G      Tue 2027-03-02  Tue 2027-03-02     20     16     4   80.0%    -9  Thu 2027-02-25

      """
  })
}

test "of two reservations made on one day, the earlier has the first hold, whatever their ids" {
  stays = """
    Harbor,R1,2027-01-20 15:00,booked,2027-03-02,2027-03-03,10,100,group,G
    Harbor,R2,2027-01-20 09:00,booked,2027-03-02,2027-03-03,10,100,group,G
    Harbor,R2,2027-02-10,canceled,,,,,,
    """
  with_rows(Rows { stays, holds: two_holds("2027-02-01", "2027-02-25") }, () => {
    expect exported(one_night) == ["Harbor,2027-03-02,20,,100,10,0,10.0,-10,100.00,,,,,,,,,,,"]
  })
}

test "reservations made at the same time take their holds in order of id, compared as text" {
  stays = """
    Harbor,R2,2027-01-20,booked,2027-03-02,2027-03-03,10,100,group,G
    Harbor,R10,2027-01-20,booked,2027-03-02,2027-03-03,10,100,group,G
    Harbor,R2,2027-02-10,canceled,,,,,,
    """
  with_rows(Rows { stays, holds: two_rates }, () => {
    expect exported(one_night) == ["Harbor,2027-03-02,20,,100,20,10,20.0,0,90.00,,,,,,,,,,,"]
  })
}

test "extending a hold over another's night takes none of that one's rooms" {
  stays = "Harbor,R1,2027-01-20,booked,2027-03-02,2027-03-03,10,100,group,G"
  holds = """
    Harbor,H1,2027-01-05,booked,2027-03-01,2027-03-02,20,90,group,G,2027-02-25
    Harbor,H2,2027-01-05,booked,2027-03-02,2027-03-03,10,90,group,G,2027-02-01
    Harbor,H1,2027-02-10,booked,2027-03-01,2027-03-03,20,90,group,G,2027-02-25
    """
  with_rows(Rows { stays, holds }, () => {
    expect exported("--as-of 2027-02-10 --from 2027-03-01 --to 2027-03-02") == [
      "Harbor,2027-03-01,19,,100,20,20,20.0,0,90.00,,,,,,,,,,,",
      "Harbor,2027-03-02,20,,100,30,20,30.0,20,93.33,,,,,,,,,,,",
    ]
  })
}

test "raising an older hold takes no rooms from a newer one" {
  stays = "Harbor,R1,2027-01-20,booked,2027-03-02,2027-03-03,20,100,group,G"
  raised = "Harbor,H1,2027-02-10,booked,2027-03-02,2027-03-03,20,90,group,G,2027-02-25"
  holds = "{two_holds("2027-02-25", "2027-02-01")}\n{raised}"
  with_rows(Rows { stays, holds }, () => {
    expect listed("--as-of 2027-02-10")
      == ["Harbor G Tue 2027-03-02 Tue 2027-03-02 30 20 10 66.7% 0 Thu 2027-02-25"]
  })
}

test "the rooms that a released hold loses in a cut move to the open one" {
  stays = """
    Harbor,R1,2027-01-20,booked,2027-03-02,2027-03-03,6,100,group,G
    Harbor,R2,2027-01-21,booked,2027-03-02,2027-03-03,4,110,group,G
    Harbor,R2,2027-02-28,canceled,,,,,,
    Harbor,R0,2026-01-05,booked,2026-03-03,2026-03-04,12,95,leisure,
    """
  holds = """
    Harbor,H1,2027-01-05,booked,2027-03-02,2027-03-03,10,90,group,G,2027-02-26
    Harbor,H2,2027-01-10,booked,2027-03-02,2027-03-03,10,80,group,G,
    Harbor,H1,2027-02-27,booked,2027-03-02,2027-03-03,7,90,group,G,2027-02-26
    """
  with_rows(Rows { stays, holds }, () => {
    expect output_of("curve in Harbor 2027-03-02 --as-of 2027-02-28 --days 5") == """
      Booking curve as of Sun 2027-02-28

      == Harbor, Tue 2027-03-02, LY is Tue 2026-03-03 ==
      Seen on         Days before  Rooms  Held   Rate  LY  LY held  LY rate  Pace
      Thu 2027-02-25            5     20    10  92.00  12        0    95.00    +8
      Fri 2027-02-26            4     20    10  92.00  12        0    95.00    +8
      Sat 2027-02-27            3     17     7  94.12  12        0    95.00    +5
      Sun 2027-02-28            2     16    10  87.50  12        0    95.00    +4
      Mon 2027-03-01            1      -     -      -  12        0    95.00     -
      Tue 2027-03-02            0      -     -      -  12        0    95.00     -

      """
  })
}
