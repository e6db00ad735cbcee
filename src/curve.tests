// Checks the curves of generated chains, for past nights as well as future ones.
import ./model { Room }
import ./printed { signed, weekday_date }
import ./world { Offset, Site, World }

const days_back = 16

fn curve_of(chain: World, site: Site, night: Day, until: Day, no_groups: Bool) -> Text {
  hotels = chain.scope(chain.texts(until)).hotels
  render(hotels[Int(site)], night, Viewpoint { as_of: chain.as_of(), no_groups }, days_back)
}

fn model_rooms(
  chain: World,
  site: Site,
  night: Day?,
  days_before: Int,
  no_groups: Bool,
) -> List<Room>? {
  seen_on = (try night) - days_before
  if seen_on > chain.as_of() { return none }

  model.counted_rooms(chain, site, try night, seen_on, no_groups)
}

fn model_cells(rooms: List<Room>?) -> Text {
  booked = rooms else return "- - -"
  "{booked.size} {booked.count(room => room.is_held)} {model.rate(booked) else "-"}"
}

test "a curve matches a room-by-room model" (chain: World, site: Site, offset: Offset) {
  no_groups = each(false, true)
  night = world.day_at(offset + 1, is_last_year: false)
  earlier = model.comparison(chain, site, night).map(((day, _)) => day)
  expected = List.filled_by(days_back + 1, at => {
    days_before = days_back - at
    now = model_rooms(chain, site, night, days_before, no_groups)
    is_known = earlier is some(day) and day - days_before >= chain.records_begin(site)
    then = if is_known { model_rooms(chain, site, earlier, days_before, no_groups) } else { none }
    gap = if (now, then) is (some(a), some(b)) { signed(a.size - b.size) } else { "-" }
    "{weekday_date(night - days_before)} {days_before} {model_cells(now)} {model_cells(then)} {gap}"
  })

  against = earlier.map(day => "LY is {weekday_date(day)}") else "with no comparison"
  text = curve_of(chain, site, night, until: world.last_night, no_groups)
  expect printed.rows(text, "{site}, {weekday_date(night)}, {against}") == expected
}

test "deleting every later change leaves a curve as it was" (
  chain: World,
  site: Site,
  offset: Offset,
) {
  night = world.day_at(offset + 1, is_last_year: false)
  no_groups = each(false, true)
  expect curve_of(chain, site, night, until: chain.as_of(), no_groups)
    == curve_of(chain, site, night, until: world.last_night, no_groups)
}
