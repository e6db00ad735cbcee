// Checks the table of groups for generated chains.
import ./export
import ./model
import ./options { Detail }
import ./printed { signed, weekday_date }
import ./world { Group, Offset, Site, World }

// Chooses some of the future nights, so that stays and holds run over both ends.
fn scope_of(chain: World, texts: [Text], ends: [Offset; 2]) -> Scope {
  [a, b] = ends
  future = world.last_night - chain.as_of()
  (one, other) = (chain.as_of() + 1 + a % future, world.last_night - b % future)
  span = Span { first: min(one, other), last: max(one, other) }
  Scope { ..chain.scope(texts), span }
}

data ModelRow { release: Int, first: Int, text: Text }

const never_released = 99_999

fn model_row(chain: World, site: Site, group: Group, span: Span) -> ModelRow? {
  var block = 0, taken = 0, gain = 0, releases = List<Int>(), nights = List<Int>()
  for night in span.first..=span.last {
    (now, before) = (chain.as_of(), chain.as_of() - chain.gain_days)
    rooms = model.rooms(chain, site, night, now).filter(room => room.group == group.name)
    guests = rooms.count(room => not room.is_held)
    gained = guests - model.rooms(chain, site, night, before)
      .count(room => room.group == group.name and not room.is_held)
    blocked = model.block(chain, site, group, night)
    if (blocked, guests, gained) != (0, 0, 0) { nights.push(night) }

    block += blocked
    taken += guests
    gain += gained
    releases.append(rooms.filter_map(room => room.held_until))
  }

  (first, last) = (try nights.first(), try nights.last())
  row: List<Text> = [
    "{site} {group} {weekday_date(first)} {weekday_date(last)}",
    "{block.with_commas()} {taken.with_commas()} {releases.size.with_commas()}",
    model.percent(taken, block).map(value => "{value}%") else "-",
    signed(gain),
    releases.min().map(day => weekday_date(day)) else "-",
  ]
  ModelRow { release: releases.min() else never_released, first, text: row.join(" ") }
}

test "the table of groups matches a room-by-room model" (chain: World, ends: [Offset; 2]) {
  scope = scope_of(chain, chain.texts(), ends)
  expected = Site.all
    .flat_map(site => Group.all.filter_map(group => model_row(chain, site, group, scope.span)))
    .sorted_by(row => (row.release, row.first))
  expect printed.group_rows(render(scope)) == expected.map(row => row.text)
}

fn number(cell: Str) -> Int { cell.replace(",", "").to_int() else panic("it's a count") }

fn exported_rooms(scope: Scope, site: Site, no_groups: Bool) -> Int {
  hotels = scope.hotels.filter(hotel => hotel.name == site.name)
  text = export.render(Scope { ..scope, hotels }, Detail { no_groups })
  printed.column(text, "rooms").sum(rooms => number(rooms))
}

test "a hotel's rooms without groups, plus its groups' taken and held, are all its rooms" (
  chain: World,
  ends: [Offset; 2],
) {
  scope = scope_of(chain, chain.texts(), ends)
  rows = printed.group_rows(render(scope)).map(row => row.words().map(word => copy word))
  for site in Site.all {
    own = rows.filter(row => row[0] == site.name)
    taken_and_held = own.sum(row => number(row[7]) + number(row[8]))
    expect exported_rooms(scope, site, no_groups: true) + taken_and_held
      == exported_rooms(scope, site, no_groups: false)
  }
}

test "deleting every later change leaves the table of groups as it was" (
  chain: World,
  ends: [Offset; 2],
) {
  expect render(scope_of(chain, chain.texts(until: chain.as_of()), ends))
    == render(scope_of(chain, chain.texts(), ends))
}
