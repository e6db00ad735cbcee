// How group rooms are projected.
import server/scenarios
import ../main { Rows, exported, output_of, with_rows }

with scenarios

const three_nights = "--as-of 2027-02-10 --from 2027-03-02 --to 2027-03-04"

test "a group isn't projected below what it has taken, though last year's hold went untaken" {
  stays = """
    Harbor,R1,2027-01-15,booked,2027-03-02,2027-03-03,40,100,group,G
    Harbor,R2,2027-01-15,booked,2027-03-03,2027-03-04,25,100,group,G
    Harbor,R3,2026-01-15,booked,2026-03-04,2026-03-05,30,100,group,Old
    Harbor,R4,2027-01-15,booked,2027-03-04,2027-03-05,30,100,leisure,
    Harbor,R5,2026-02-20,booked,2026-03-05,2026-03-06,20,100,leisure,
    """
  holds = """
    Harbor,H1,2026-01-01,booked,2026-03-03,2026-03-06,40,90,group,Old,2026-02-25
    Harbor,H2,2027-01-01,booked,2027-03-02,2027-03-04,40,90,group,G,2027-02-25
    """
  with_rows(Rows { stays, holds }, () => {
    expect exported(three_nights) == [
      "Harbor,2027-03-02,20,,100,40,0,40.0,0,100.00,2026-03-03,weekday,40,0,0.00,0,90.00,0,40,40.0,",
      "Harbor,2027-03-03,21,,100,40,15,40.0,0,96.25,2026-03-04,weekday,40,0,0.00,0,97.50,30,30,30.0,",
      "Harbor,2027-03-04,22,,100,30,0,30.0,0,100.00,2026-03-05,weekday,40,-10,-1.19,0,90.00,20,50,50.0,",
    ]
  })
}

test "rooms that were only taken from a hold last year aren't a gain, whatever their type" {
  stays = """
    Harbor,R1,2026-01-01,booked,2026-03-03,2026-03-06,30,100,leisure,
    Harbor,R2,2026-02-20,booked,2026-03-03,2026-03-06,40,100,leisure,Old
    Harbor,R3,2026-02-20,booked,2026-03-04,2026-03-06,5,100,business,Old
    Harbor,R4,2027-01-01,booked,2027-03-02,2027-03-05,30,100,leisure,
    Harbor,R5,2027-01-01,booked,2027-03-04,2027-03-05,67,100,business,
    """
  holds = "Harbor,H1,2026-01-01,booked,2026-03-03,2026-03-06,40,90,group,Old,2026-02-25"
  with_rows(Rows { stays, holds }, () => {
    expect exported(three_nights) == [
      "Harbor,2027-03-02,20,,100,30,0,30.0,0,100.00,2026-03-03,weekday,70,-40,-4.00,0,94.29,70,30,30.0,",
      "Harbor,2027-03-03,21,,100,30,0,30.0,0,100.00,2026-03-04,weekday,70,-40,-4.00,0,94.29,75,35,35.0,",
      "Harbor,2027-03-04,22,,100,97,0,97.0,0,100.00,2026-03-05,weekday,70,27,2.08,0,94.29,75,100,100.0,",
    ]
  })
}

test "the types share a night's group rooms in the export, which accepts --top and ignores it" {
  stays = """
    Harbor,1,2026-02-20,booked,2026-03-03,2026-03-05,30,100,leisure,Old
    Harbor,2,2026-02-20,booked,2026-03-03,2026-03-05,10,100,business,Old
    Harbor,3,2027-01-15,booked,2027-03-02,2027-03-04,5,100,group,G
    Harbor,4,2027-01-15,booked,2027-03-02,2027-03-04,2,100,business,G
    Harbor,5,2027-01-20,booked,2027-03-03,2027-03-04,70,120,leisure,
    Harbor,6,2026-02-25,booked,2026-03-04,2026-03-05,20,150,business,
    """
  holds = """
    Harbor,H1,2026-01-01,booked,2026-03-03,2026-03-05,40,90,group,Old,2026-02-25
    Harbor,H2,2027-01-01,booked,2027-03-02,2027-03-04,17,90,group,G,2027-02-25
    """
  with_rows(Rows { stays, holds }, () => {
    options = "--as-of 2027-02-10 --from 2027-03-02 --to 2027-03-03 --by-type --top 1"
    expect output_of("export in {options}") == """
      hotel,night,days_before,customer_type,capacity,rooms,held,occupancy,gain,average_rate,last_year_night,matched_by,last_year_rooms,pace,score,last_year_gain,last_year_average_rate,last_year_final,projected_rooms,projected_occupancy,events
      Harbor,2027-03-02,20,business,100,2,0,2.0,0,100.00,2026-03-03,weekday,0,2,1.41,0,,10,5,5.0,
      "Harbor","2027-03-02","20","group","100","15","10","15.0","0","93.33","2026-03-03","weekday","40","-25","-3.37","0","90.00","0","5","5.0",""
      Harbor,2027-03-02,20,leisure,100,0,0,0.0,0,,2026-03-03,weekday,0,0,0.00,0,,30,7,7.0,
      Harbor,2027-03-03,21,business,100,2,0,2.0,0,100.00,2026-03-04,weekday,0,2,1.41,0,,30,20,20.0,
      "Harbor","2027-03-03","21","group","100","15","10","15.0","0","93.33","2026-03-04","weekday","40","-25","-3.37","0","90.00","0","5","5.0",""
      Harbor,2027-03-03,21,leisure,100,70,0,70.0,0,120.00,2026-03-04,weekday,0,70,8.36,0,,30,75,75.0,

      """
  })
}
