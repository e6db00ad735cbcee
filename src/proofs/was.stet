// Proves that nothing within the gain window can affect Was.
part of was

// Two hotels that differ only in the changes made since the gain window began have the same Was.
pub proof fn recent_changes_are_ignored(
  a: Hotel,
  b: Hotel,
  night: Day,
  view: Viewpoint,
  gain_days: DayCount,
) {
  spec start = view.as_of - gain_days

  require b == Hotel { ..a, ledger: b.ledger, last_change: b.last_change }
  require ledger.made_by(a.ledger.reservations, start)
    == ledger.made_by(b.ledger.reservations, start)
  require ledger.made_by(a.ledger.holds, start) == ledger.made_by(b.ledger.holds, start)

  claim if measure(a, night, view, gain_days) returns one {
    if measure(b, night, view, gain_days) returns other {
      if score(one) returns first {
        if score(other) returns second { first == second }
      }
    }
  }

  prove every stayed: Day {
    every day: Day {
      if day <= start {
        if a.ledger.snapshot(stayed, day) returns one {
          if b.ledger.snapshot(stayed, day) returns other { one == other }
        }
      }
    }
  } by {
    ledger.earlier_snapshots_agree(a.ledger, b.ledger, start, stayed, day)
  }

  prove if measure(a, night, view, gain_days) returns one {
    if measure(b, night, view, gain_days) returns other {
      one.comparison == other.comparison and every kind, part in one.by_type {
        rooms_less_gain(part) == rooms_less_gain(other.by_type[kind])
          and last_year_less_gain(part) == last_year_less_gain(other.by_type[kind])
      }
    }
  }

  if measure(a, night, view, gain_days) returns one {
    if measure(b, night, view, gain_days) returns other { same_rooms_score_the_same(one, other) }
  }
}

proof fn same_rooms_score_the_same(one: Night, other: Night) {
  require one.is_last_year_gain_known == other.is_last_year_gain_known
  require one.by_type.size == other.by_type.size
  require every kind, part in one.by_type {
    (part.last_year is none) == (other.by_type[kind].last_year is none)
      and rooms_less_gain(part) == rooms_less_gain(other.by_type[kind])
      and last_year_less_gain(part) == last_year_less_gain(other.by_type[kind])
  }

  claim if score(one) returns first {
    if score(other) returns second { first == second }
  }
}
