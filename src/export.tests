// Checks what comes out for generated chains.
import ./model { ModelNight }
import ./printed
import ./report
import ./rows { BadInput }
import ./world { Kind, Offset, Small, World, date }

fn cell(value: Int?) -> Text { "{value else return ""}" }

fn model_row(chain: World, night: ModelNight, customer_type: Str) -> List<(Text, Text)> {
  now = night.seen.now
  then = night.last_year?.seen
  projected = night.last_year?.projected.size
  [
    ("hotel", night.site.name),
    ("night", date(night.day)),
    ("days_before", "{night.day - chain.as_of()}"),
    ("customer_type", customer_type),
    ("capacity", "{night.capacity}"),
    ("rooms", "{now.size}"),
    ("held", "{now.count(room => room.is_held)}"),
    ("occupancy", model.percent(now.size, night.capacity) else ""),
    ("gain", "{night.seen.gain()}"),
    ("average_rate", model.rate(now) else ""),
    ("last_year_night", night.last_year.map(found => date(found.night)) else ""),
    ("matched_by", night.last_year?.basis else ""),
    ("last_year_rooms", cell(then?.now.size)),
    ("pace", cell(then.map(seen => now.size - seen.now.size))),
    ("score", then.map(seen => model.score(now.size, seen.now.size)) else ""),
    ("last_year_gain", cell(then?.gain())),
    ("last_year_average_rate", model.rate(then?.now else []) else ""),
    ("last_year_final", cell(night.last_year?.final.size)),
    ("projected_rooms", cell(projected)),
    (
      "projected_occupancy",
      projected.map(size => model.percent(size, night.capacity) else "") else "",
    ),
    ("events", model.event_names(chain, night.site, night.day).join("; ")),
  ]
}

fn expect_rows(text: Str, expected: [List<(Text, Text)>]) {
  var sheet = csv.named_reader(text, ',')
  for row in expected {
    expect sheet.next()
    for (column, value) in row {
      expect (column, sheet.get(column) else "no column") == (column, value[..])
    }
  }

  expect not sheet.next()
}

test "the export matches a room-by-room model" (chain: World) {
  no_groups = each(false, true)
  expected = model.nights(chain, no_groups).map(night => model_row(chain, night, ""))
  expect_rows(render(chain.scope(chain.texts()), chain.detail(by_type: false, no_groups)), expected)
}

test "each customer type's figures match the model" (chain: World) {
  no_groups = each(false, true)
  expected = model.nights(chain, no_groups).flat_map(night => {
    night.by_type().map(((kind, part)) => model_row(chain, part, kind.name))
  })

  expect_rows(render(chain.scope(chain.texts()), chain.detail(by_type: true, no_groups)), expected)
}

test "the rooms left in each of a group's competing holds match the model" (drawn: World) {
  chain = drawn.crowded()
  expected = model.nights(chain, no_groups: false).flat_map(night => {
    night.by_type().map(((kind, part)) => model_row(chain, part, kind.name))
  })

  expect_rows(render(chain.scope(chain.texts()), chain.detail(by_type: true)), expected)
}

test "deleting every later change leaves the report and the export as they were" (chain: World) {
  detail = chain.detail(by_type: true, no_groups: each(false, true))
  whole = chain.scope(chain.texts())
  cut = chain.scope(chain.texts(until: chain.as_of()))
  expect render(whole, detail) == render(cut, detail)
  expect report.render(whole, detail) == report.render(cut, detail)
}

// Returns each night's projected rooms, if it has a projection.
fn projections(chain: World) -> List<Int?> {
  text = render(chain.scope(chain.texts()), chain.detail(by_type: false))
  printed.column(text, "projected_rooms").map(rooms => rooms.to_int())
}

test "no group room's customer type changes a night's projection" (
  chain: World,
  new_kinds: [Kind; 48],
) {
  var relabeled = copy chain
  for at, kind in new_kinds {
    if relabeled.edits[at].group_name() != "" { relabeled.edits[at].kind = kind }
  }

  expect projections(relabeled) == projections(chain)
}

test "a projection has every room that groups have taken, if the hotel does" (chain: World) {
  projected = projections(chain)
  for at, night in model.nights(chain, no_groups: false) {
    taken = night.seen.now.count(room => room.is_for_group() and not room.is_held)
    if projected[at] is some(rooms) { expect rooms >= min(taken, night.capacity) }
  }
}

test "without groups, the holds' rooms change no pace, score or place in the ranking" (
  chain: World,
  new_rooms: [Offset; 48],
) {
  var resized = copy chain
  for at, rooms in new_rooms {
    if resized.edits[at].is_hold { resized.edits[at].rooms = rooms }
  }

  detail = chain.detail(by_type: each(false, true), no_groups: true)
  (before, after) = (chain.scope(chain.texts()), resized.scope(resized.texts()))
  (one, other) = (render(before, detail), render(after, detail))
  for name in ["pace", "score"] {
    expect printed.column(one, name) == printed.column(other, name)
  }

  expect printed.ranked(report.render(before, detail))
    == printed.ranked(report.render(after, detail))
}

test "a damaged file is refused or read, and never crashes the report" (
  chain: World,
  file: Small,
  position: u16,
  new_byte: Ascii?,
) {
  var texts = chain.texts()
  var bytes = copy texts[file].bytes
  at = Int(position) % bytes.size
  if new_byte is some(byte) { bytes[at] = byte } else { bytes.truncate(at) }
  texts[file] = bytes.utf8() else panic("it's all ASCII")

  scope = chain.scope(texts) catch BadInput(_) { return }
  expect report.render(scope, chain.detail(by_type: true)).starts_with("Booking pace")
}
