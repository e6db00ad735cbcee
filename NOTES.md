# Notes

## Open questions about the spec
- **What should an ordinary night be compared with, if a movable event fell on it last year?** The
  spec only says to match by weekday. Comparing it with last Easter would raise a false alarm, so
  it takes the nearest night on that weekday that had no movable event, up to four weeks away.
- **What counts as unusual?** We take a gap of at least twice the square root of both years' rooms
  added together, which chance seldom gives if rooms are booked one at a time. One large group can
  be enough, so the ranking names the customer type that accounts for most of each gap.
- **Are held rooms booked?** We count them, at the hold's rate, until they're released, and show
  how many of the booked rooms are only held.
- **Is a change to the calendar a "change"?** We take it not to be. Its rows have no date of change,
  so a report for a past date uses the calendar as it is today.

## Rules that must always hold
1. A past snapshot never uses a change that was made after its date.
2. Departure day is never a night stayed.
3. A room that's taken from a group hold counts once.
4. A night is compared with the same weekday last year, unless the calendar pairs it by a movable
   event, and both are seen from the same number of days before arrival.
5. A projection is never below zero or above the hotel's rooms, and its customer types add up to it.
6. A date that's ranked as ahead really is ahead, one that's ranked as behind really is behind, and
   the most unusual come first.
7. A row that can't be understood stops the run and is named. It's never skipped.
