// Compares every table of the report with the model's, on generated chains.
import ./model { Compared, ModelNight, Seen }
import ./printed { Ranked, signed, weekday_date }
import ./world { Kind, Site, World, date }

fn percent(part: Int, whole: Int) -> Text { "{model.percent(part, whole) else return "-"}%" }

fn model_cells(part: ModelNight) -> Text {
  now = part.seen.now
  held = now.count(room => room.is_held).with_commas()
  booked = "{now.size.with_commas()} {held} {percent(now.size, part.capacity)}"
  gain = signed(part.seen.gain())
  rate = model.rate(now) else "-"
  found = part.last_year else return "{booked} - - {gain} - {rate} - - -"
  then = found.seen.now
  [
    booked,
    then.size.with_commas(),
    signed(now.size - then.size),
    gain,
    signed(found.seen.gain()),
    rate,
    model.rate(then) else "-",
    found.final.size.with_commas(),
    percent(found.projected.size, part.capacity),
  ].join(" ")
}

fn group_note(chain: World, label: Str, site: Site, night: Int, days_before: Int) -> List<Text> {
  count = model.rooms(chain, site, night, night - days_before).count(room => room.is_for_group())
  if count == 0 { [] } else { ["{label} {count}"] }
}

fn model_notes(chain: World, night: ModelNight, no_groups: Bool) -> Text {
  names = model.event_names(chain, night.site, night.day)
  var remarks = copy names
  if night.capacity == 0 { remarks.push("closed") }
  if night.last_year is some(found) {
    if found.basis != "weekday" { remarks.push("vs {weekday_date(found.night)}") }
    earlier_names = model.event_names(chain, night.site, found.night)
    remarks.append(earlier_names.filter(name => not names.has(name)).map(name => "LY {name}"))
  }

  if no_groups {
    days_before = night.day - chain.as_of()
    remarks.append(group_note(chain, "groups", night.site, night.day, days_before))
    if night.last_year is some(found) {
      remarks.append(group_note(chain, "LY groups", night.site, found.night, days_before))
    }
  }

  remarks.join(", ")
}

fn type_rows(whole: ModelNight) -> List<Text> {
  whole.by_type().map(((kind, part)) => "{kind} {model_cells(part)}")
}

fn night_rows(chain: World, nights: [ModelNight], no_groups: Bool) -> List<Text> {
  nights.flat_map(night => {
    row = "{weekday_date(night.day)} {model_cells(night)} {model_notes(chain, night, no_groups)}"
    [copy row.trim()] + type_rows(night)
  })
}

fn pooled_seen(parts: [Seen]) -> Seen {
  Seen { now: parts.flat_map(part => part.now), before: parts.flat_map(part => part.before) }
}

// A period is like one night that has all of its nights' rooms.
fn pooled(period: [ModelNight]) -> ModelNight {
  compared = period.filter_map(night => night.last_year)
  ModelNight {
    ..period[0],
    capacity: period.sum(night => night.capacity),
    seen: pooled_seen(period.map(night => night.seen)),
    last_year: period[0].last_year.map(first => Compared {
      ..first,
      seen: pooled_seen(compared.map(found => found.seen)),
      final: compared.flat_map(found => found.final),
      projected: compared.flat_map(found => found.projected),
    }),
  }
}

fn month_rows(nights: [ModelNight]) -> List<Text> {
  periods = nights.chunks_by(night => (copy date(night.day)[..7], night.last_year is none))
  periods.flat_map(period => {
    until = if period.size > 1 { " to {date(period[period.size - 1].day)[8..]}" } else { "" }
    whole = pooled(period)
    ["{date(period[0].day)}{until} all {model_cells(whole)}"] + type_rows(whole)
  })
}

fn last_year_rooms(night: ModelNight) -> Int { night.last_year?.seen.now.size else 0 }
fn gap(night: ModelNight) -> Int { night.seen.now.size - last_year_rooms(night) }

fn strength(night: ModelNight) -> Int {
  model.strength(night.seen.now.size, last_year_rooms(night))
}

// Scores the rooms that both years had at the start of the gain window, if they're known.
fn model_was(chain: World, night: ModelNight) -> Text {
  found = night.last_year else panic("a ranked night has a comparison")
  days_before = night.day - chain.as_of() + chain.gain_days
  if found.night - days_before < chain.records_begin(night.site) { return "-" }

  model.score(night.seen.before.size, found.seen.before.size)
}

// `sign` is 1 for the nights that are ahead, and -1 for those behind.
fn ranking_rows(
  chain: World,
  nights: [ModelNight],
  sign: Int,
  top: Int,
  no_groups: Bool,
) -> List<Text> {
  unusual = nights.filter(night => {
    night.last_year is not none and gap(night).sign() == sign and strength(night) >= 200
  })

  ranked = unusual.sorted_by(night => (-strength(night), night.day, Int(night.site)))
  ranked.first_items(top).map(night => {
    (kind, part) = night.by_type().sorted_by(((_, each)) => -sign * gap(each))[0]
    row: List<Text> = [
      "{night.site} {weekday_date(night.day)}",
      model.score(night.seen.now.size, last_year_rooms(night)),
      model_was(chain, night),
      "{night.seen.now.size} {last_year_rooms(night)} {signed(gap(night))}",
      signed(night.seen.gain()),
      percent(night.last_year?.projected.size else 0, night.capacity),
      "{kind} {signed(gap(part))} {model_notes(chain, night, no_groups)}",
    ]
    copy row.join(" ").trim()
  })
}

test "the rankings, the months and the nights match a room-by-room model" (chain: World) {
  no_groups = each(false, true)
  detail = chain.detail(by_type: true, no_groups)
  text = render(chain.scope(chain.texts()), detail)
  nights = model.nights(chain, no_groups)
  expect printed.rows(text, "Unusually ahead")
    == ranking_rows(chain, nights, 1, detail.top, no_groups)
  expect printed.rows(text, "Unusually behind")
    == ranking_rows(chain, nights, -1, detail.top, no_groups)

  for site in Site.all {
    own = nights.filter(night => night.site == site)
    expect printed.rows(text, "{site}, by month") == month_rows(own)
    expect printed.rows(text, "{site}, by night") == night_rows(chain, own, no_groups)
  }
}

// Returns every night's Was, whether or not it's ranked.
fn earlier_scores(scope: Scope, no_groups: Bool) -> List<ranking.Score?> {
  view = Viewpoint { as_of: scope.as_of, no_groups }
  scope.hotels.flat_map(hotel => {
    nights = pace.measure_span(hotel, scope.span, view, scope.gain_days)
    nights.map(night => was.score(night))
  })
}

test "deleting the gain window's bookings, changes and cancellations changes no Was" (
  chain: World,
) {
  no_groups = each(false, true)
  texts = chain.texts()
  whole = chain.scope(texts)

  // The room counts stay, since they decide which nights are compared.
  changes_before = chain.texts(until: chain.as_of() - whole.gain_days)[2..]
  cut = chain.scope(texts[..2] + changes_before)
  expect earlier_scores(whole, no_groups) == earlier_scores(cut, no_groups)
}

fn ranked_without_was(scope: Scope, detail: Detail) -> List<Ranked> {
  printed.ranked(render(scope, detail)).map(row => Ranked { ..row, was: "" })
}

test "the same nights are ranked in the same order, whatever their Was, or if they have none" (
  chain: World,
) {
  detail = chain.detail(by_type: false, no_groups: each(false, true))
  scope = chain.scope(chain.texts())
  longer = Scope { ..scope, gain_days: each(14, 3_652_425) }
  expect ranked_without_was(longer, detail) == ranked_without_was(scope, detail)
}
