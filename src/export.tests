// Generates small, busy hotels as CSV, and checks what comes out at the other end. The model is
// written from the spec, and calls none of the program's rules.
import ./days { Span }
import ./input
import ./report
import ./rows { BadInput, File }

// Days are counted from the start of a fortnight, which is day 20,000 last year and 20,364 this.
type Offset = Int where 0 <= it <= 13
type Small = Int where 0 <= it <= 3
type Kind = leisure | business
type Group = choir | team

data Edit {
  is_hold: Bool,
  is_last_year: Bool,
  id: Small,
  made: Offset,
  cancel_roll: Small,  // 0 is a cancellation
  arrival: Offset,
  nights: Offset,
  rooms: Offset,
  rate: u8,
  kind: Kind,
  group: Group?,
  release: Offset?,
}

data World {
  edits: [Edit; 24],
  today: Offset,
  gain_days: Small,
  capacity: Offset,
  fair: Offset,
  last_fair: Offset,
}

fn Edit.day(self, offset: Int) -> Int {
  offset + if @is_last_year { 20_000 } else { 20_364 }
}

fn Edit.key(self) -> Text { "{@is_last_year}{@id}" }

fn Edit.group_name(self) -> Str {
  @group?.name else (if @is_hold { "choir" } else { "" })
}

fn World.as_of(self) -> Int { 20_364 + @today }
fn World.rooms(self) -> Int { 1 + 3 * @capacity }
fn date(day: Int) -> Text { "{time.Date.from_day_number(day)}" }

fn Edit.line(self) -> Text {
  status = if @cancel_roll == 0 { "canceled" } else { "booked" }
  stay = "{date(@day(@arrival))},{date(@day(@arrival + @nights))},{@rooms},{@rate},{@kind}"
  release = if @release is some(offset) { date(@day(offset)) } else { "" }
  "A,{@key()},{date(@day(@made))},{status},{stay},{@group_name()},{release}\n"
}

// Every id and group starts with an empty booking, since a file can't begin one by canceling it.
fn change_file(edits: [Edit]) -> Text {
  var text =
    "hotel,id,changed_at,status,arrival,departure,rooms,rate,customer_type,group,release_on\n"
  for id in 0..=3 {
    text.add("A,true{id},2020-01-01,booked,2020-01-01,2020-01-01,0,0,other,choir,\n")
    text.add("A,false{id},2020-01-01,booked,2020-01-01,2020-01-01,0,0,other,team,\n")
  }

  text + edits.map(each => each.line()).join("")
}

fn World.texts(self, edits: [Edit]) -> List<Text> {
  fair = date(20_364 + @fair)
  last_fair = date(20_000 + @last_fair)
  [
    "hotel,first_night,rooms,changed_on\nA,2020-01-01,{@rooms()},\n",
    "event,first_night,last_night,movable,hotel\nFair,{fair},{fair},yes,\nFair,{last_fair},{last_fair},yes,\n",
    change_file(edits.filter(each => each.is_hold)),
    change_file(edits.filter(each => not each.is_hold)),
  ]
}

fn World.scope(self, texts: [Text], by_type: Bool) -> Scope {
  hotels = input.read_hotels(input.Files {
    room_counts: File { name: "rooms", text: texts[0] },
    events: File { name: "events", text: texts[1] },
    holds: File { name: "holds", text: texts[2] },
    reservations: File { name: "reservations", text: texts[3] },
  })

  view = Viewpoint { as_of: @as_of(), gain_days: 1 + @gain_days }
  Scope { hotels, span: Span { first: @as_of() + 1, last: 20_380 }, view, by_type, top: 10 }
}

// One room on one night.
data Room { kind: Kind, rate: Int, group: Text, is_held: Bool }

// Replays the edits a day at a time, lists every room, and lets each guest claim one held room.
fn World.model_rooms(self, night: Int, seen_on: Int) -> List<Room> {
  var current = Map<(Bool, Text), Edit>()
  for offset in 0..=13 {
    for each in @edits {
      if each.made == offset and each.day(offset) <= seen_on {
        current[(each.is_hold, each.key())] = each
      }
    }
  }

  var guests = List<Room>(), held = List<Room>()
  for each in current.values().sorted_by(each => each.key()) {
    is_staying = (each.day(each.arrival) <= night) and night < each.day(each.arrival + each.nights)
    is_released = seen_on >= night or (each.release is some(offset) and each.day(offset) <= seen_on)
    if each.cancel_roll == 0 or not is_staying or (each.is_hold and is_released) { continue }

    room = Room {
      kind: each.kind,
      rate: each.rate,
      group: each.group_name(),
      is_held: each.is_hold,
    }

    if each.is_hold { held.grow_by(each.rooms, room) } else { guests.grow_by(each.rooms, room) }
  }

  for guest in guests {
    if held.find_where(room => room.group == guest.group) is some(at) { _ = held.remove(at) }
  }

  guests + held
}

fn model_rate(rooms: [Room]) -> Text {
  if rooms.is_empty() { return "" }

  cents = (200 * rooms.sum(room => room.rate) + rooms.size) / (2 * rooms.size)
  "{cents / 100}.{(cents % 100).zero_pad(2)}"
}

fn World.model_row(self, night: Int) -> List<(Text, Text)> {
  earlier = if night == 20_364 + @fair {
    20_000 + @last_fair
  } else if night - 364 == 20_000 + @last_fair {
    night - 371
  } else {
    night - 364
  }

  then = earlier - (night - @as_of())
  now = @model_rooms(night, @as_of())
  last_year = @model_rooms(earlier, then)
  final = @model_rooms(earlier, @as_of())
  demand = Kind.all.sum(kind => {
    gained = final.count(room => room.kind == kind) - last_year.count(room => room.kind == kind)
    max(now.count(room => room.kind == kind) + gained, 0)
  })

  [
    ("night", date(night)),
    ("rooms", "{now.size}"),
    ("held", "{now.count(room => room.is_held)}"),
    ("gain", "{now.size - @model_rooms(night, @as_of() - 1 - @gain_days).size}"),
    ("average_rate", model_rate(now)),
    ("last_year_night", date(earlier)),
    ("last_year_rooms", "{last_year.size}"),
    ("pace", "{now.size - last_year.size}"),
    ("last_year_gain", "{last_year.size - @model_rooms(earlier, then - 1 - @gain_days).size}"),
    ("last_year_average_rate", model_rate(last_year)),
    ("last_year_final", "{final.size}"),
    ("projected_rooms", "{min(demand, @rooms())}"),
  ]
}

test "the export matches a room-by-room model" (world: World) {
  text = render(world.scope(world.texts(world.edits), by_type: false))
  var sheet = csv.named_reader(text, ',')
  for night in world.as_of() + 1..=20_380 {
    expect sheet.next()
    for (column, value) in world.model_row(night) {
      expect (column, sheet.get(column) else "no column") == (column, value[..])
    }
  }

  expect not sheet.next()
}

test "deleting every later change leaves the report and the export as they were" (world: World) {
  earlier_edits = world.edits.filter(each => each.day(each.made) <= world.as_of())
  whole = world.scope(world.texts(world.edits), by_type: true)
  cut = world.scope(world.texts(earlier_edits), by_type: true)
  expect render(whole) == render(cut)
  expect report.render(whole) == report.render(cut)
}

test "a damaged file is refused or read, and never crashes the report" (
  world: World,
  file: Small,
  position: u16,
  new_byte: Ascii?,
) {
  var texts = world.texts(world.edits)
  var bytes = copy texts[file].bytes
  at = Int(position) % bytes.size
  if new_byte is some(byte) { bytes[at] = byte } else { bytes.truncate(at) }
  texts[file] = bytes.utf8() else panic("it's all ASCII")

  scope = world.scope(texts, by_type: true) catch BadInput(_) { return }
  expect report.render(scope).starts_with("Booking pace")
}
