// A slow model of a generated chain, in which every figure is a count of single rooms. It's written
// from SPEC.md, README.md and NOTES.md, and calls none of the program's rules.
import ./world { Edit, Group, Kind, Run, Site, World, day_at, last_night }

// One room on one night.
pub data Room { kind: Kind, rate: Int, group: Text, is_held: Bool, held_until: Int? = none }

// The rooms at one point, and at the start of the days that count as recent.
pub data Seen { now: List<Room>, before: List<Room> }

pub data Compared { night: Int, basis: Text, seen: Seen, final: List<Room>, projected: List<Kind> }
pub data ModelNight { site: Site, day: Int, capacity: Int, seen: Seen, last_year: Compared? }

pub fn Seen.gain(self) -> Int { @now.size - @before.size }
fn Seen.has_rooms(self) -> Bool { @now.size + @before.size > 0 }

fn time_of(chain: World, each: Edit) -> (Int, Int) { (chain.made_on(each), each.hour.minutes) }

// Returns the edits made by the end of a day, in order of time.
fn made_by(chain: World, site: Site, seen_on: Int) -> List<Edit> {
  chain.edits
    .filter(each => each.site == site and chain.made_on(each) <= seen_on)
    .sorted_by(each => (time_of(chain, each), each.is_hold, each.key()))
}

fn rooms_on(each: Edit, night: Int) -> Int {
  has_night = each.day(each.arrival) <= night < each.day(each.arrival + each.nights)
  if each.cancel_roll != 0 and has_night { each.rooms } else { 0 }
}

// Returns the last edit of each hold and reservation that has rooms on a night, in order of id.
fn standing(made: [Edit], night: Int) -> List<Edit> {
  var current = Map<(Bool, Bool, Int), Edit>()
  for each in made { current[(each.is_hold, each.is_last_year, each.id)] = each }

  current.values().filter(each => rooms_on(each, night) > 0).sorted_by(each => each.key())
}

fn room_of(each: Edit) -> Room {
  Room { kind: each.kind, rate: each.rate, group: each.group_name(), is_held: each.is_hold }
}

fn ends(hold: Edit, night: Int) -> Int {
  min(hold.release.map(offset => hold.day(offset)) else night, night)
}

// One reserved room, by the ids of its reservation and of the hold that it's in.
data Taken { guest: Int, hold: Int? = none }

// Follows each of a group's rooms through every edit. A room goes to the end of the list whenever
// it's booked, gets a hold or loses one.
fn taken_rooms(chain: World, made: [Edit], group: Str, night: Int) -> List<Taken> {
  var taken = List<Taken>()
  for at, each in made {
    size = if each.group_name() == group { rooms_on(each, night) } else { 0 }
    if each.is_hold {
      while taken.count(room => room.hold == each.id) > size {
        inside = List
          .filled_by(taken.size, place => place)
          .filter(place => { taken[place].hold == each.id })
        taken.push(Taken { guest: taken.remove(inside[size]).guest })
      }
    } else {
      while taken.count(room => room.guest == each.id) < size {
        taken.push(Taken { guest: each.id })
      }

      while taken.count(room => room.guest == each.id) > size {
        last = taken.find_last_where(room => room == Taken { guest: each.id })
          else taken.find_last_where(room => room.guest == each.id)
        _ = taken.remove(last else panic("it has a room"))
      }
    }

    if made.get(at + 1) is some(next) and time_of(chain, next) == time_of(chain, each) { continue }
    if taken.all(room => room.hold is not none) { continue }

    for hold in standing(made[..at + 1], night) {
      while hold.is_hold
          and hold.group_name() == group
          and chain.made_on(each) <= ends(hold, night)
          and taken.count(room => room.hold == hold.id) < hold.rooms
          and taken.find_where(room => room.hold is none) is some(first) {
        taken.push(Taken { guest: taken.remove(first).guest, hold: hold.id })
      }
    }
  }

  taken
}

// Lists every reserved room, and every room of an open hold that has no guest.
pub fn rooms(chain: World, site: Site, night: Int, seen_on: Int) -> List<Room> {
  made = made_by(chain, site, seen_on)
  var listed = List<Room>()
  for each in standing(made, night) {
    if not each.is_hold {
      listed.grow_by(each.rooms, room_of(each))
    } else if seen_on < ends(each, night) {
      same_year = made.filter(other => other.is_last_year == each.is_last_year)
      taken = taken_rooms(chain, same_year, each.group_name(), night)
      untaken = each.rooms - taken.count(room => room.hold == each.id)
      listed.grow_by(untaken, Room { ..room_of(each), held_until: ends(each, night) })
    }
  }

  listed
}

// The rooms in a group's holds at the as-of date, whether or not they've been released.
pub fn block(chain: World, site: Site, group: Group, night: Int) -> Int {
  standing(made_by(chain, site, chain.as_of()), night)
    .filter(each => each.is_hold and each.group_name() == group.name)
    .sum(each => each.rooms)
}

pub fn Room.is_for_group(self) -> Bool { @is_held or @group != "" }

pub fn counted_rooms(
  chain: World,
  site: Site,
  night: Int,
  seen_on: Int,
  no_groups: Bool,
) -> List<Room> {
  rooms(chain, site, night, seen_on).filter(room => not (no_groups and room.is_for_group()))
}

// Applies each known count in turn, by its night and then by its decision.
fn capacity(chain: World, site: Site, night: Int) -> Int {
  var size = chain.first_rooms()
  for count in chain.distinct_counts()
      .sorted_by(each => (each.first_night(), each.decided else -1)) {
    is_known = (count.decided else 0) <= chain.today
    if count.site == site and is_known and count.first_night() <= night { size = count.rooms() }
  }

  size
}

// A row of events.csv, with the first and last nights of the whole run that it's part of.
data Whole { row: Run, first: Int, last: Int }

// Walks out from each movable row, a night at a time, for as long as its event is listed.
fn whole_runs(chain: World, site: Site) -> List<Whole> {
  chain.runs.filter(row => (row.site else site) == site).map(row => {
    listed = chain.runs
      .filter(other => row.is_movable() and other.is_movable() and other.name() == row.name())
      .filter(other => other.site is none or other.site == row.site)
      .flat_map(other => List.filled_by(other.extra_nights + 1, at => other.first_night() + at))

    var first = row.first_night(), last = row.first_night() + row.extra_nights
    while listed.has(first - 1) { first -= 1 }
    while listed.has(last + 1) { last += 1 }
    Whole { row, first, last }
  })
}

fn runs_on(chain: World, site: Site, night: Int) -> List<Whole> {
  whole_runs(chain, site).filter(run => run.first <= night <= run.last)
}

pub fn event_names(chain: World, site: Site, night: Int) -> List<Text> {
  var names = List<Text>()
  for run in runs_on(chain, site, night) { names.push_unique(run.row.name()) }
  names
}

// Looks for last year's run one day further out at a time.
fn nearest_runs(chain: World, site: Site, run: Whole) -> List<Whole> {
  named = whole_runs(chain, site)
    .filter(other => other.row.is_movable() and other.row.name() == run.row.name())
  alike = named.filter(other => other.row.site == run.row.site)
  others = named.filter(other => {
    alike.all(
      twin => twin.first == other.first or twin.last < other.first or other.last < twin.first
    )
  })

  for days_off in 0..=120 {
    found = others.filter(other => (run.first - 364 - other.first).abs() == days_off)
    if not found.is_empty() { return found }
  }

  []
}

fn paired_night(chain: World, site: Site, run: Whole, night: Int) -> Int? {
  place = night - run.first
  found = nearest_runs(chain, site, run)
  (try found.first_where(other => other.first + place <= other.last)).first + place
}

fn calendar_match(chain: World, site: Site, night: Int) -> (Int, Text) {
  movable = runs_on(chain, site, night).filter(run => run.row.is_movable())
  for run in movable.sorted_by(run => run.last - run.first) {
    if paired_night(chain, site, run, night) is some(paired) { return (paired, "event") }
  }

  if movable.all(run => nearest_runs(chain, site, run).is_empty()) {
    for weeks in [52, 53, 51, 54, 50, 55, 49, 56, 48] {
      if not runs_on(chain, site, night - 7 * weeks).any(run => run.row.is_movable()) {
        return (night - 7 * weeks, if weeks == 52 { "weekday" } else { "nearby_weekday" })
      }
    }
  }

  (night - 364, "weekday")
}

pub fn comparison(chain: World, site: Site, night: Int) -> (Int, Text)? {
  (earlier, basis) = calendar_match(chain, site, night)
  is_closed = capacity(chain, site, night) == 0 or capacity(chain, site, earlier) == 0
  if is_closed or earlier < chain.records_begin(site) { none } else { (earlier, basis) }
}

// Keeps at most `limit` of the rooms. The first kind's part is rounded to the nearest, or else up.
fn thinned(wanted: [Kind], limit: Int) -> List<Kind> {
  if wanted.size <= limit { return wanted }

  business = (2 * limit * wanted.count(kind => kind is :business) + wanted.size) / (2 * wanted.size)
  List.filled(business, Kind.business) + List.filled(limit - business, Kind.leisure)
}

// Counts the chosen rooms now, plus last year's final, less last year's at the same point.
fn carried_on(now: [Room], last_year: [Room], final: [Room], chosen: fn(Room) -> Bool) -> Int {
  now.count(chosen) + final.count(chosen) - last_year.count(chosen)
}

// Lists the taken rooms, and then as many more as the groups together are expected to have.
fn project_groups(now: [Room], last_year: [Room], final: [Room]) -> List<Kind> {
  taken = now.filter(room => room.is_for_group() and not room.is_held).map(room => room.kind)
  var more = List<Kind>()
  for kind in Kind.all {
    alone = carried_on(now, last_year, final, room => room.is_for_group() and room.kind == kind)
    for _ in taken.count(each => each == kind)..alone { more.push(kind) }
  }

  together = carried_on(now, last_year, final, room => room.is_for_group())
  taken + thinned(more, max(together - taken.size, 0))
}

fn project(now: [Room], last_year: [Room], final: [Room], size: Int) -> List<Kind> {
  for_groups = project_groups(now, last_year, final)
  var staying = List<Kind>(), coming = List<Kind>()
  for kind in Kind.all {
    booked = now.count(room => room.kind == kind)
    others =
      carried_on(now, last_year, final, room => not room.is_for_group() and room.kind == kind)
    for at in 0..max(others, 0) + for_groups.count(each => each == kind) {
      if at < booked { staying.push(kind) } else { coming.push(kind) }
    }
  }

  kept = thinned(staying, size)
  kept + thinned(coming, size - kept.size)
}

fn seen_at(chain: World, site: Site, night: Int, day: Int, no_groups: Bool) -> Seen {
  Seen {
    now: counted_rooms(chain, site, night, day, no_groups),
    before: counted_rooms(chain, site, night, day - chain.gain_days, no_groups),
  }
}

fn night_at(chain: World, site: Site, day: Int, no_groups: Bool) -> ModelNight {
  seen = seen_at(chain, site, day, chain.as_of(), no_groups)
  size = capacity(chain, site, day)
  var limit = size - (rooms(chain, site, day, chain.as_of()).size - seen.now.size)
  while limit < seen.now.size and limit < size { limit += 1 }

  var compared = comparison(chain, site, day)
  if compared is some((night, _)) and night - (day - chain.as_of()) < chain.records_begin(site) {
    compared = none
  }

  last_year = compared.map(((night, basis)) => {
    then = seen_at(chain, site, night, night - (day - chain.as_of()), no_groups)
    final = counted_rooms(chain, site, night, chain.as_of(), no_groups)
    Compared {
      night,
      basis,
      seen: then,
      final,
      projected: project(seen.now, then.now, final, limit),
    }
  })

  ModelNight { site, day, capacity: size, seen, last_year }
}

// Every future night of the first hotel, and then of the second.
pub fn nights(chain: World, no_groups: Bool) -> List<ModelNight> {
  Site.all.flat_map(site => {
    List.filled_by(last_night - chain.as_of(), at => {
      night_at(chain, site, chain.as_of() + 1 + at, no_groups)
    })
  })
}

fn Seen.only(self, kind: Kind) -> Seen {
  Seen {
    now: @now.filter(room => room.kind == kind),
    before: @before.filter(room => room.kind == kind),
  }
}

fn ModelNight.only(self, kind: Kind) -> ModelNight {
  last_year = @last_year.map(found => Compared {
    ..found,
    seen: found.seen.only(kind),
    final: found.final.filter(room => room.kind == kind),
    projected: found.projected.filter(each => each == kind),
  })

  ModelNight { ..self, seen: @seen.only(kind), last_year }
}

// Splits it by customer type, leaving out a type that has no rooms at any point in either year.
pub fn ModelNight.by_type(self) -> List<(Kind, ModelNight)> {
  Kind.all.map(kind => (kind, @only(kind))).filter(((_, part)) => {
    part.seen.has_rooms()
      or (part.last_year is some(found) and (found.seen.has_rooms() or found.final.size > 0))
  })
}

fn hundredths(value: Int) -> Text { "{value / 100}.{(value % 100).zero_pad(2)}" }

pub fn rate(booked: [Room]) -> Text? {
  if booked.is_empty() { return none }

  hundredths((200 * booked.sum(room => room.rate) + booked.size) / (2 * booked.size))
}

pub fn percent(part: Int, whole: Int) -> Text? {
  if whole == 0 { return none }

  tenths = (2000 * part + whole) / (2 * whole)
  "{tenths / 10}.{tenths % 10}"
}

// The score in hundredths, without its sign.
pub fn strength(now: Int, last_year: Int) -> Int {
  if now == last_year { return 0 }

  var found = 0
  while (found + 1).pow(2) * (now + last_year) <= (100 * (now - last_year)).pow(2) { found += 1 }
  found
}

pub fn score(now: Int, last_year: Int) -> Text {
  "{if now < last_year { "-" } else { "" }}{hundredths(strength(now, last_year))}"
}
