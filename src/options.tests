// Checks the date that's chosen for generated files, whose last changes are about 30 days late.
import ./input
import ./rows { File }
import ./world { Site, Small, date }

// A change on a day from 100, which departs on a day from 71 unless it's a cancellation.
data Row { site: Site, is_hold: Bool, is_second: Bool, made: Small, hour: Small, departs: Small? }

const first_rows = 5  // The header, and a booking long ago for each hotel's two ids.

fn Row.day(self) -> Day { 100 + @made }
fn Row.id(self) -> Text { "{@site},{@is_second}" }

fn change_file(edits: [Row]) -> Text {
  var text =
    "hotel,id,changed_at,status,arrival,departure,rooms,rate,customer_type,group,release_on\n"
  for id in ["abbey,false", "abbey,true", "bay,false", "bay,true"] {
    text.add("{id},{date(1)},booked,{date(60)},{date(70)},1,1,group,Lee,\n")
  }

  // A cancellation's own departure cell is filled in, and mustn't count.
  for row in edits {
    status = if row.departs is none { "canceled" } else { "booked" }
    nights = "{date(60)},{date(71 + (row.departs else 99))}"
    text.add("{row.id()},{date(row.day())} 0{row.hour}:00,{status},{nights},1,1,group,Lee,\n")
  }

  text
}

// Replays one file in order of time, and returns how late each line of this day was.
fn days_late(edits: [Row], day: Day) -> List<(Int, Int)> {
  var departures = Map<Text, Day>(), late = List<(Int, Int)>()
  in_order = List.filled_by(edits.size, at => at).sorted_by(at => (edits[at].made, edits[at].hour))
  for at in in_order {
    row = edits[at]
    if row.departs is some(offset) { departures[row.id()] = 71 + offset }
    if row.day() == day {
      late.push((first_rows + 1 + at, day - (departures.get(row.id()) else 70)))
    }
  }

  late
}

test "the latest day is the date just if one of its changes is within 30 days of departure" (
  edits: [Row; 10],
) {
  (holds, stays) = (edits.filter(row => row.is_hold), edits.filter(row => not row.is_hold))
  (holds_text, stays_text) = (change_file(holds), change_file(stays))
  room_counts = "hotel,first_night,rooms,changed_on\nabbey,1970-01-01,9,\nbay,1970-01-01,9,"
  hotels = input.read_hotels(input.Files {
    room_counts: File { name: "rooms", text: room_counts },
    events: File { name: "events", text: "event,first_night,last_night,movable,hotel" },
    holds: File { name: "holds", text: holds_text },
    reservations: File { name: "stays", text: stays_text },
  })

  latest = edits.map(row => row.day()).max() else panic("there are ten")
  changes = days_late(holds, latest).map(((line, late)) => ("holds, line {line}:", late))
    + days_late(stays, latest).map(((line, late)) => ("stays, line {line}:", late))
  outcome = "{day_seen(none, hotels)}" catch e { "{e}" }
  if changes.any(((_, late)) => late <= 30) {
    expect outcome == "{latest}"
  } else {
    expect changes.any(((place, _)) => outcome.starts_with(place))
  }

  expect day_seen(days.date_of(latest), hotels) == latest
}
