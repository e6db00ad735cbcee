// The day that a command looks from, and which rooms it counts.
import ./days { Day }
import ./ledger { Ledger }
import ./snapshot { Snapshot }

// It's from the end of the day `as_of`. With `no_groups`, every figure leaves out group rooms.
pub data Viewpoint { as_of: Day, no_groups: Bool = false }

// Returns the rooms that count for a night, as they stood at the end of the day `seen_on`.
pub fn Viewpoint.counted(self, books: Ledger, night: Day, seen_on: Day) -> Snapshot {
  // The claims on a night's figures rest on this function, so it has one of its own.
  spec whole = books.snapshot(night, seen_on)
  claim result == if @no_groups { whole.counted(no_groups: true) } else { whole }

  books.snapshot(night, seen_on).counted(@no_groups)
}

// Returns how many of a night's rooms don't count.
pub fn Viewpoint.rooms_left_out(self, books: Ledger, night: Day) -> Size {
  if @no_groups { books.snapshot(night, @as_of).total().group_rooms() } else { 0 }
}
