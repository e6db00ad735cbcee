// Helpers for the tests that build their bookings directly, and not from files.
import ./days { Day }
import ./history { Change, History, Rate, Rooms, Stay }

pub fn stay_of(
  rooms: Rooms,
  arrival: Day = 50,
  nights: Int = 1,
  rate: Rate = 100,
  customer_type: Size = 0,
  group: Size? = none,
  release: Day? = none,
) -> Stay {
  Stay { arrival, departure: arrival + nights, rooms, rate, customer_type, group, release }
}

// Each pair is a day, and the stay that it leaves. A cancellation leaves none.
pub fn history_of(pairs: [(Day, Stay?)]) -> History {
  History { changes: pairs.map(((day, stay)) => Change { day, stay }) }
}

// A booking that's made on this day, and never changed.
pub fn booked_on(day: Day, stay: Stay) -> History { history_of([(day, stay)]) }
