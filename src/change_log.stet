// Gathers the rows of one hotel's reservations or holds, in any order, into histories.
import time
import ./days { Day }
import ./history { Change, History, Stay }

// When a change was made, by the hotel's own clock.
pub data Stamp { day: Day, ns_since_midnight: Int? }

// Reads a date, with or without a time.
pub fn Stamp.read(text: Str) -> Stamp? {
  (date, clock) = text.cut(if text.has('T') { 'T' } else { ' ' })
  day = (try time.Date.parse(date)).day_number()
  time_of_day = clock else return Stamp { day, ns_since_midnight: none }
  ms = (try time.TimeOfDay.parse(time_of_day)).ms_since_midnight()
  Stamp { day, ns_since_midnight: ms * 1_000_000 + try ns_past_millisecond(time_of_day) }
}

// A TimeOfDay stops at milliseconds, but a database's stamps can differ only in the digits after.
fn ns_past_millisecond(time_of_day: Str) -> Int? {
  (_, some(fraction)) = time_of_day.cut('.') else return 0
  (try fraction.pad_end(9, '0').slice(3, 9)).to_int()
}

pub data Entry { made: Stamp, line: Int, stay: Stay? }
pub type ChangeLog { by_id: Map<Text, List<Entry>> }

// Such a row most likely has the wrong id, which would leave the real booking counted.
pub data CanceledFirst { id: Text, line: Int }

// A cancellation with no time, which may have come before or after a timed booking on its day.
pub data NeedsTime { id: Text, line: Int }

pub fn ChangeLog.new() -> ChangeLog { ChangeLog { by_id: Map() } }

pub fn ChangeLog.add(edit self, id: Str, entry: Entry) { @by_id.get_or_insert(id, []).push(entry) }

// Returns the histories in order of id, so that the order of the rows can't affect a report.
pub fn ChangeLog.into_histories(take self) -> List<History> {
  var named = List<(Text, History)>()
  for id, entries in take @by_id { named.push((id, history_of(id, entries))) }
  named.sort_by(((id, _)) => id[..])

  var histories = List<History>()
  for (_, history) in take named { histories.push(history) }
  histories
}

fn history_of(id: Str, entries: [Entry]) -> History {
  require not entries.is_empty()

  claim if succeeds {
    is_permutation(result.changes, entries.map(entry => entry.change()))
      and every at in 1..result.changes.size {
        spec (earlier, later) = (result.changes[at - 1], result.changes[at])
        earlier.day < later.day
          or (earlier.day == later.day and earlier.ns_since_midnight <= later.ns_since_midnight)
      }
  }

  // Each day ends with the change that was made last on it, however the rows were ordered.
  claim if succeeds {
    every at, change in result.changes {
      if at + 1 == result.changes.size or result.changes[at + 1].day != change.day {
        any entry in entries {
          entry.change() == change and every other in entries {
            if other.made.day == change.day { not is_before(entry, other) }
          }
        }
      }
    }
  }

  // A cancellation with no time is never undone by a timed change on its day.
  claim (fails NeedsTime(_)) == any entry in entries { is_in_doubt(entry, entries) }

  claim if fails CanceledFirst(_) {
    any entry in entries {
      entry.stay is none and every other in entries { not is_before(other, entry) }
    }
  }

  claim if succeeds { result.changes[0].stay is not none }

  if line_in_doubt(entries) is some(line) { fail NeedsTime { id, line } }

  // A change with no time is made at the start of its day.
  in_order =
    entries.sorted_by(entry => (entry.made.day, entry.made.ns_since_midnight else 0, entry.line))
  if in_order[0].stay is none { fail CanceledFirst { id, line: in_order[0].line } }

  History { changes: in_order.map(entry => entry.change()) }
}

fn line_in_doubt(entries: [Entry]) -> Int? {
  claim (result is not none) == any entry in entries { is_in_doubt(entry, entries) }
  claim if result is some(line) {
    any entry in entries { entry.line == line and is_in_doubt(entry, entries) }
  }

  untimed = entries.filter(entry => entry.stay is none and entry.made.ns_since_midnight is none)
  if untimed.is_empty() { return none }

  timed =
    entries.filter(entry => entry.stay is not none and entry.made.ns_since_midnight is not none)
  timed_days = Set.of(timed.map(entry => entry.made.day))
  untimed.first_where(entry => timed_days.has(entry.made.day))?.line
}

spec fn is_in_doubt(entry: Entry, entries: [Entry]) -> Bool {
  entry.stay is none and entry.made.ns_since_midnight is none and any other in entries {
    other.stay is not none
      and other.made.day == entry.made.day
      and other.made.ns_since_midnight is not none
  }
}

fn Entry.change(self) -> Change {
  Change { day: @made.day, ns_since_midnight: @made.ns_since_midnight else 0, stay: @stay }
}

spec fn is_before(a: Entry, b: Entry) -> Bool {
  if a.made.day != b.made.day { return a.made.day < b.made.day }

  (a_time, b_time) = (a.made.ns_since_midnight else 0, b.made.ns_since_midnight else 0)
  a_time < b_time or (a_time == b_time and a.line < b.line)
}

expect Stamp.read("1970-01-03") == Stamp { day: 2, ns_since_midnight: none }
expect Stamp.read("1970-01-03 00:00") == Stamp { day: 2, ns_since_midnight: 0 }
expect Stamp.read("1970-01-03 00:01") == Stamp { day: 2, ns_since_midnight: 60_000_000_000 }
expect Stamp.read("1970-01-03T00:01:02") == Stamp { day: 2, ns_since_midnight: 62_000_000_000 }
expect Stamp.read("1970-01-03 00:00:00.1234567899")?.ns_since_midnight == 123_456_789
expect Stamp.read("1970-01-03 00:00:00.5")?.ns_since_midnight == 500_000_000

// With a time zone, the date might not be the hotel's.
expect Stamp.read("1970-01-03T00:01:02Z") is none
