// A small, busy chain for generated tests, and its CSV files.
import time
import ./days { Span }
import ./input
import ./options { Detail, Scope }
import ./rows { File }

// Days are offsets into a fortnight that has the end of a month, this year or 52 weeks before.
const start = 20_355
const long_ago = 18_000
pub const last_night = start + 16

pub type Offset = Int where 0 <= it <= 13
pub type Small = Int where 0 <= it <= 3
pub type Window = Int where 1 <= it <= 4
pub type Site = abbey | bay
pub type Kind = business | leisure
pub type Group = choir | team

pub table Hour | suffix: Str | minutes: Int {
  not_given    | ""          | 0
  midnight     | " 00:00"    | 0
  morning      | "T09:30:00" | 570
  late         | " 23:59"    | 1439
}

// A row of reservations.csv or holds.csv.
pub data Edit {
  site: Site,
  is_hold: Bool,
  is_last_year: Bool,
  id: Small,
  made: Offset,
  hour: Hour,
  cancel_roll: Small,  // 0 is a cancellation
  arrival: Offset,
  nights: Offset,
  rooms: Offset,
  rate: u8,
  kind: Kind,
  group: Group?,
  release: Offset?,
}

// A row of rooms.csv. It's decided this year, or has always been known.
pub data Count { site: Site, is_last_year: Bool, first: Offset, size: Offset, decided: Offset? }

// A row of events.csv.
pub data Run {
  site: Site?,
  is_race: Bool,
  is_last_year: Bool,
  first: Offset,
  extra_nights: Small,
  fixed_roll: Small,  // 3 isn't movable
}

pub data World {
  edits: [Edit; 48],
  counts: [Count; 4],
  runs: [Run; 8],
  today: Offset,
  gain_days: Window,
  top: Small,
  capacity: Offset,
  bay_opens: Small?,  // the day last year on which that hotel's records begin, if not long ago
}

pub fn day_at(offset: Int, is_last_year: Bool) -> Int {
  start + offset - if is_last_year { 364 } else { 0 }
}

pub fn date(day: Int) -> Text { "{time.Date.from_day_number(day)}" }

pub fn World.as_of(self) -> Int { start + @today }
pub fn World.first_rooms(self) -> Int { 1 + 3 * @capacity }

pub fn World.records_begin(self, site: Site) -> Int {
  if site is :bay and @bay_opens is some(offset) { day_at(offset, true) } else { long_ago }
}

pub fn World.made_on(self, each: Edit) -> Int {
  max(each.day(each.made), @records_begin(each.site))
}

// Moves every edit to one hotel's last nights this year, and most of them to one group, so that its
// holds and reservations compete for the same rooms.
pub fn World.crowded(self) -> World {
  var chain = copy self
  for edit each in chain.edits {
    each.group = if each.site is :abbey { :choir } else { each.group }
    each.site = :abbey
    each.is_last_year = false
    each.arrival = 13 - each.arrival % 2
  }

  chain
}

pub fn Edit.day(self, offset: Int) -> Int { day_at(offset, @is_last_year) }
pub fn Edit.key(self) -> Text { "{@is_last_year}{@id}" }

pub fn Edit.group_name(self) -> Str {
  @group?.name else (if @is_hold { "choir" } else { "" })
}

pub fn Count.first_night(self) -> Int { day_at(@first, @is_last_year) }
pub fn Count.rooms(self) -> Int { 3 * ((@size + 7) % 14) }  // Few are 0, which closes the hotel.

pub fn Run.name(self) -> Str {
  if @is_race { "Race" } else { "Fair" }
}

pub fn Run.first_night(self) -> Int { day_at(@first, @is_last_year) }
pub fn Run.is_movable(self) -> Bool { @fixed_roll != 3 }

// A file can't have two counts with the same hotel, night and decision, so the first is kept.
pub fn World.distinct_counts(self) -> List<Count> {
  var kept = List<Count>()
  for count in @counts {
    if not kept.any(other => Count { ..other, size: count.size } == count) { kept.push(count) }
  }

  kept
}

fn optional_date(offset: Offset?, is_last_year: Bool) -> Text {
  date(day_at(offset else return "", is_last_year))
}

// A cancellation is refused if it has no time and a booking on its day has one. Midnight keeps its
// place in the order.
fn World.written_hour(self, each: Edit, edits: [Edit]) -> Hour {
  needs_time = each.cancel_roll == 0 and each.hour is :not_given and edits.any(other => {
    (other.site, other.key(), @made_on(other)) == (each.site, each.key(), @made_on(each))
      and other.cancel_roll != 0
      and other.hour is not :not_given
  })

  if needs_time { :midnight } else { each.hour }
}

// Every id and group starts with an empty booking, since a file can't begin one by canceling it.
fn World.change_file(self, edits: [Edit]) -> Text {
  var text =
    "hotel,id,changed_at,status,arrival,departure,rooms,rate,customer_type,group,release_on\n"
  for site in Site.all {
    empty = "{date(@records_begin(site))},booked,2020-01-01,2020-01-01,0,0,other"
    for id in 0..=3 {
      text.add("{site},true{id},{empty},choir,\n{site},false{id},{empty},team,\n")
    }
  }

  for each in edits {
    status = if each.cancel_roll == 0 { "canceled" } else { "booked" }
    nights = "{date(each.day(each.arrival))},{date(each.day(each.arrival + each.nights))}"
    release = optional_date(each.release, each.is_last_year)
    made = "{date(@made_on(each))}{@written_hour(each, edits).suffix}"
    text.add("{each.site},{each.key()},{made},{status},{nights},")
    text.add("{each.rooms},{each.rate},{each.kind},{each.group_name()},{release}\n")
  }

  text
}

fn World.rooms_file(self, counts: [Count]) -> Text {
  var text = "hotel,first_night,rooms,changed_on\n"
  for count in counts {
    decided = optional_date(count.decided, false)
    text.add("{count.site},{date(count.first_night())},{count.rooms()},{decided}\n")
  }

  for site in reverse Site.all { text.add("{site},{date(long_ago)},{@first_rooms()},\n") }
  text
}

fn World.events_file(self) -> Text {
  var text = "event,first_night,last_night,movable,hotel\n"
  for run in @runs {
    nights = "{date(run.first_night())},{date(run.first_night() + run.extra_nights)}"
    text.add("{run.name()},{nights},{run.is_movable()},{run.site?.name else ""}\n")
  }

  text
}

// The four files, without the changes and the counts that were made after the day `until`.
pub fn World.texts(self, until: Int = last_night) -> List<Text> {
  edits = @edits.filter(each => @made_on(each) <= until)
  counts =
    @distinct_counts().filter(count => not (count.decided is some(day) and start + day > until))
  [
    @rooms_file(counts),
    @events_file(),
    @change_file(edits.filter(each => each.is_hold)),
    @change_file(edits.filter(each => not each.is_hold)),
  ]
}

pub fn World.scope(self, texts: [Text]) -> Scope {
  hotels = input.read_hotels(input.Files {
    room_counts: File { name: "rooms", text: texts[0] },
    events: File { name: "events", text: texts[1] },
    holds: File { name: "holds", text: texts[2] },
    reservations: File { name: "reservations", text: texts[3] },
  })

  span = Span { first: @as_of() + 1, last: last_night }
  Scope { hotels, span, as_of: @as_of(), gain_days: @gain_days }
}

pub fn World.detail(self, by_type: Bool, no_groups: Bool = false) -> Detail {
  Detail { by_type, no_groups, top: 1 + 3 * @top }
}
