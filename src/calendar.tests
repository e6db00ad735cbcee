import time
import ./world { Small }

fn day(text: Str) -> Day { (time.Date.read(text) else panic("not a date")).day_number() }

fn event_of(name: Str, first: Str, last: Str, is_movable: Bool = true) -> Event {
  Event { name, first_night: day(first), last_night: day(last), is_movable }
}

fn Calendar.describe(self, night: Str) -> Text {
  found = @comparison(day(night))
  "{days.date_of(found.night)} {found.basis}"
}

fn easters() -> Calendar {
  Calendar {
    events: [
      event_of("Easter", "2027-03-26", "2027-03-28"),
      event_of("Easter", "2025-04-18", "2025-04-20"),
      event_of("Easter", "2026-04-03", "2026-04-05"),
    ],
  }
}

test "an ordinary night is matched by weekday, across a leap day too" {
  expect easters().describe("2027-02-06") == "2026-02-07 weekday"
  expect Calendar {}.describe("2028-03-01") == "2027-03-03 weekday"
}

test "a movable event is matched night by night with last year's" {
  expect easters().describe("2027-03-26") == "2026-04-03 event"
  expect easters().describe("2027-03-28") == "2026-04-05 event"
  expect easters().describe("2027-03-29") == "2026-03-30 weekday"
  expect easters().describe("2026-04-04") == "2025-04-19 event"
}

test "an ordinary night isn't compared with last year's movable event" {
  expect easters().describe("2027-04-02") == "2026-03-27 nearby_weekday"
}

test "with no clear week nearby, the match stays 52 weeks back" {
  calendar = Calendar { events: [event_of("Expo", "2026-04-01", "2026-10-01")] }
  expect calendar.describe("2027-07-01") == "2026-07-02 weekday"
}

test "an event that isn't movable, or wasn't held last year, pairs nothing" {
  calendar = Calendar {
    events: [
      event_of("New Year", "2025-12-31", "2025-12-31", is_movable: false),
      event_of("New Year", "2026-12-31", "2026-12-31", is_movable: false),
      event_of("Biennale", "2025-05-10", "2025-05-12"),
      event_of("Biennale", "2027-05-08", "2027-05-10"),
    ],
  }

  expect calendar.describe("2026-12-31") == "2026-01-01 weekday"
  expect calendar.describe("2027-05-08") == "2026-05-09 weekday"
}

test "the shortest of two events decides, and a longer run's extra nights go by weekday" {
  calendar = Calendar {
    events: [
      event_of("Fair", "2026-06-01", "2026-06-03"),
      event_of("Fair", "2027-06-08", "2027-06-11"),
      event_of("Race", "2026-05-20", "2026-05-20"),
      event_of("Race", "2027-06-09", "2027-06-09"),
    ],
  }

  expect calendar.describe("2027-06-09") == "2026-05-20 event"
  expect calendar.describe("2027-06-10") == "2026-06-03 event"
  expect calendar.describe("2027-06-11") == "2026-06-12 weekday"
  expect calendar.names_on(day("2027-06-09")) == ["Fair", "Race"]
}

test "of two runs that are equally near, one that has the night pairs it, in either order" {
  var calendar = easters()
  calendar.events.push(event_of("Easter", "2026-04-03", "2026-04-06"))
  calendar.events.push(event_of("Easter", "2027-03-26", "2027-03-29"))
  if each(false, true) { calendar.events.reverse() }
  expect calendar.describe("2027-03-29") == "2026-04-06 event"
}

fn fairs(runs: [(Day, Day)]) -> Calendar {
  Calendar {
    events: runs.map(((first_night, last_night)) => {
      Event { name: "Fair", first_night, last_night, is_movable: true }
    }),
  }
}

test "last year's run is the one nearest to 52 weeks back, up to 120 days either way" {
  starts = [515, 516, 756, 757]
  expect starts.map(start => fairs([(1000, 1000), (start, start)]).comparison(1000).night)
    == [636, 516, 756, 636]

  // The nearest run is last year's even where it's too short, and a further one is long enough.
  quarterly = fairs([(1000, 1001), (550, 551), (640, 640), (730, 731)])
  expect [1000, 1001].map(night => quarterly.comparison(night).night) == [640, 637]
}

test "a night moves to the nearest clear week, up to four away, and to the earlier of two" {
  runs = [(636, 636), (629, 636), (629, 643), (622, 643), (608, 663), (608, 664)]
  expect runs.map(run => fairs([run]).comparison(1000).night) == [629, 643, 622, 650, 664, 636]
}

test "an event's nights avoid last year's events only if it has no run within 120 days" {
  starts = [515, 516, 756, 757]
  easter = Event { name: "Easter", first_night: 637, last_night: 637, is_movable: true }
  second_nights = starts.map(start => {
    Calendar { events: fairs([(1000, 1001), (start, start)]).events + [easter] }.comparison(
      1001
    ).night
  })

  expect second_nights == [630, 637, 637, 630]
}

// An event in the five weeks from night 1000, or from 52 weeks before it.
data Listing { start: u8, extra_nights: Small, is_race: Bool, is_local: Bool }

fn Listing.event(self, years_back: Int) -> Event {
  first_night = 1000 - 364 * years_back + Int(@start) % 35
  Event {
    name: if @is_race { "Race" } else { "Fair" },
    first_night,
    last_night: first_night + 2 * @extra_nights,
    is_movable: true,
    is_local: @is_local,
  }
}

test "an event that wasn't held last year changes no night's comparison" (
  last_year: [Listing; 4],
  this_year: [Listing; 2],
  added: Listing,
  was_held_before: Bool,
) {
  rows = last_year.map(each => each.event(1)) + this_year.map(each => each.event(0))
  var gigs: List<Event> = [Event { ..added.event(0), name: "Gig" }]
  if was_held_before { gigs.push(Event { ..added.event(2), name: "Gig" }) }

  (without_gig, with_gig) = (Calendar(rows), Calendar(gigs + rows))
  for night in 1000..1042 {
    expect with_gig.comparison(night) == without_gig.comparison(night)
  }
}
