// Proves which changes and bookings can't affect a snapshot.
part of ledger

// Returns the bookings as they stood at the end of a day.
pub spec fn made_by(histories: [History], as_of: Day) -> List<History> {
  histories
    .map(whole => History { changes: whole.changes.filter(change => change.day <= as_of) })
    .filter(cut => not cut.changes.is_empty())
}

// Deleting the changes made after a day, and the bookings first made after it, leaves that day's
// snapshots as they were.
pub proof fn later_bookings_are_ignored(a: Ledger, b: Ledger, night: Day, as_of: Day) {
  require made_by(a.reservations, as_of) == made_by(b.reservations, as_of)
  require made_by(a.holds, as_of) == made_by(b.holds, as_of)

  claim if a.snapshot(night, as_of) returns one {
    if b.snapshot(night, as_of) returns other { one == other }
  }

  stays_were_made_by_then(a.reservations, night, as_of)  // Both ledgers' reservations come from
  stays_were_made_by_then(b.reservations, night, as_of)  // the changes that they share,
  stays_were_made_by_then(a.holds, night, as_of)         // and so do their holds. A snapshot
  stays_were_made_by_then(b.holds, night, as_of)         // reads nothing else.

  // The same goes for the changes that are followed where a group's holds compete.
  changes_were_made_by_then(a.reservations, night, as_of, needs_group: true)
  changes_were_made_by_then(b.reservations, night, as_of, needs_group: true)
  changes_were_made_by_then(a.holds, night, as_of, needs_group: false)
  changes_were_made_by_then(b.holds, night, as_of, needs_group: false)
}

// It leaves every earlier day's snapshots as they were, too.
pub proof fn earlier_snapshots_agree(a: Ledger, b: Ledger, until: Day, night: Day, as_of: Day) {
  require as_of <= until
  require made_by(a.reservations, until) == made_by(b.reservations, until)
  require made_by(a.holds, until) == made_by(b.holds, until)

  claim if a.snapshot(night, as_of) returns one {
    if b.snapshot(night, as_of) returns other { one == other }
  }

  earlier_cut_decides(a.reservations, until, as_of)
  earlier_cut_decides(b.reservations, until, as_of)
  earlier_cut_decides(a.holds, until, as_of)
  earlier_cut_decides(b.holds, until, as_of)
  later_bookings_are_ignored(a, b, night, as_of)
}

pub proof fn narrowing_loses_nothing(whole: Ledger, spans: [Span], night: Day, as_of: Day) {
  require spans.any(span => span.has(night))

  claim if whole.narrowed(spans).snapshot(night, as_of) returns one {
    if whole.snapshot(night, as_of) returns other { one == other }
  }

  claim whole.narrowed(spans).holds_on(night, as_of) == whole.holds_on(night, as_of)

  untouched_are_absent(whole.reservations, spans, night, as_of)
  untouched_are_absent(whole.holds, spans, night, as_of)
  same_bookings_give_same_snapshot(whole.narrowed(spans), whole, night, as_of)
}

spec fn have_same_changes(a: [History], b: [History], night: Day, as_of: Day) -> Bool {
  every needs_group: Bool {
    a.filter_map(each => sharing.changes_so_far(each, night, as_of, needs_group))
      == b.filter_map(each => sharing.changes_so_far(each, night, as_of, needs_group))
  }
}

proof fn same_bookings_give_same_snapshot(a: Ledger, b: Ledger, night: Day, as_of: Day) {
  require stays_on(a.holds, night, as_of) == stays_on(b.holds, night, as_of)
  require stays_on(a.reservations, night, as_of) == stays_on(b.reservations, night, as_of)
  require have_same_changes(a.holds, b.holds, night, as_of)
  require have_same_changes(a.reservations, b.reservations, night, as_of)

  claim if a.snapshot(night, as_of) returns one {
    if b.snapshot(night, as_of) returns other { one == other }
  }
}

proof fn earlier_cut_decides(histories: [History], until: Day, as_of: Day) {
  require as_of <= until

  claim made_by(made_by(histories, until), as_of) == made_by(histories, as_of)

  if histories.last() is some(whole) {
    earlier_cut_decides(histories[..histories.size - 1], until, as_of)
    history.earlier_filter_decides(whole.changes, until, as_of)
  }
}

proof fn stays_were_made_by_then(histories: [History], night: Day, as_of: Day) {
  claim stays_on(histories, night, as_of)
    == made_by(histories, as_of).filter_map(cut => cut.stay_on(night, as_of))

  if histories.last() is some(whole) {
    stays_were_made_by_then(histories[..histories.size - 1], night, as_of)
    cut = History { changes: whole.changes.filter(change => change.day <= as_of) }
    history.later_changes_are_ignored(whole, cut, night, as_of)
  }
}

proof fn changes_were_made_by_then(
  histories: [History],
  night: Day,
  as_of: Day,
  needs_group: Bool,
) {
  claim histories.filter_map(each => sharing.changes_so_far(each, night, as_of, needs_group))
    == made_by(histories, as_of)
      .filter_map(each => sharing.changes_so_far(each, night, as_of, needs_group))

  if histories.last() is some(whole) {
    changes_were_made_by_then(histories[..histories.size - 1], night, as_of, needs_group)
    cut = History { changes: whole.changes.filter(change => change.day <= as_of) }
    prove sharing.changes_so_far(whole, night, as_of, needs_group)
      == sharing.changes_so_far(cut, night, as_of, needs_group)
    prove if cut.changes.is_empty() {
      sharing.changes_so_far(cut, night, as_of, needs_group) is none
    }
  }
}

proof fn untouched_are_absent(histories: [History], spans: [Span], night: Day, as_of: Day) {
  require spans.any(span => span.has(night))

  spec touching = histories.filter(history => history.touches(spans))
  claim stays_on(touching, night, as_of) == stays_on(histories, night, as_of)
  claim have_same_changes(touching, histories, night, as_of)

  if histories.size > 0 {
    untouched_are_absent(histories[..histories.size - 1], spans, night, as_of)
  }
}
