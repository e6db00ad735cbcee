# Notes

## Open questions about the spec
None.

## Rules that must always hold
1. A past snapshot never uses a change that was made after its date.
2. Departure day is never a night stayed.
3. A room that's taken from a group hold counts once, and comes out of only one hold. It never
   leaves that hold because another hold or reservation changed.
4. A night is compared with the same weekday last year, unless the calendar pairs it by a movable
   event, and both are seen from the same number of days before arrival. It's never compared with
   last year's movable event just because it has a new one.
5. No pace, score or projection rests on a day before the hotel's records began.
6. A projection is never below zero or above the hotel's rooms, and its customer types add up to it.
   Its total never depends on a group room's customer type. Without `--no-groups`, it's never below
   the rooms that groups have taken, unless the hotel has fewer.
7. A date that's ranked as ahead really is ahead, one that's ranked as behind really is behind, and
   the most unusual come first.
8. Was never changes which nights are ranked, their order, or any other figure. From the same as-of
   date, no booking, change or cancellation within the gain window changes it.
9. For any nights, a hotel's Rooms with `--no-groups`, plus its groups' Taken and Held, equal its
   Rooms in the ordinary report.
10. With `--no-groups`, and from the same as-of date, changing a hold's rooms never changes a pace,
    a score or the ranking's order.
11. A row that can't be understood stops the run and is named. It's never skipped.
12. A cancellation with no time is never silently undone by a timed change on its day.

## Other rules
These are the ones that neither SPEC.md nor README.md gives.

### Rows
- An id belongs to its hotel. To move a reservation to another hotel, cancel it and book it there.
- Names of hotels, groups, events and customer types must match exactly, including their case.
- A file can't have two columns with the same name, even ones that aren't used.
- A cancellation that comes before any booking with its id is refused, and so is a reservation for
  a group that has no hold at that hotel. Either is most likely a typo that would inflate the rooms.
- A bad row is refused with or without `--as-of`, even if it's dated after the report.
- A stay that arrives and departs on the same day is accepted, and has no nights.
- A row has at most 1,000,000 rooms. A free room counts in the average rate, at 0.
- One id's changes with the same time, to the nanosecond, apply in the file's order.
- The check on the latest day covers the whole chain, whichever hotels were asked for. A
  cancellation or a no-show goes by the departure that was last booked before it. The clock is never
  read.
- Of two room counts from the same night, the later decision applies.

### Holds
- An untaken room has its hold's rate and customer type, and a taken one has its reservation's.
- A hold is gone by the end of its release day, and at the latest by the end of the night's own day.
  Rooms can be taken from it until then.
- A hold's age goes by the day that it was first made, and then by its id, compared as text.
- A reservation gives its room back to the hold, and a hold gives up its space, on being canceled,
  losing the night or changing its group. Canceling a hold cancels no reservation.
- Changes to different ids at the same time apply to reservations first, in order of id, and then to
  holds. Only then do the rooms with no hold fill the open ones, longest waiting first.
- With `--no-groups`, a reservation that joins a group is a loss on that day, and one that leaves is
  a gain.

### Events
- The calendar is used as it is today, even in a report for a past date.
- A movable event's run is paired with the run of that name that starts nearest to 52 weeks earlier,
  if that's within 120 days. Of two that are equally near, one that's long enough to pair the night
  is used. Where two events pair one night, the shorter decides. Any other tie goes to the earlier
  row.
- A night beyond the length of last year's run goes 52 weeks back, even onto a movable event, and
  even if it has a new event too. An event with no run to pair with leaves its nights ordinary.
- An ordinary night takes the earlier of two clear weeks that are equally near. A clear night may
  have had a fixed event, and if the hotel was closed on it there's no comparison.
- A hotel's own rows for a movable event make a run of their own, with any of the chain's rows that
  they touch. If last year had both runs, from different nights, the chain's pairs with the chain's
  and the hotel's with the hotel's.

### Output
- A hotel is left out of a report from before both its first booking and its first known count.
- A customer type with nothing in either year is left out. There's no total for the chain, since its
  hotels may use different currencies.
- LY final is seen from the as-of date, so a change made after a stay, such as a late no-show,
  counts in it and in the projection.
- If a projection reaches its limit, with or without groups, booked rooms come first, and the types
  share the rest by their expected gains, group rooms included. There and in sharing the group part,
  odd rooms go to the largest remainders, and then by name.
- Of two nights with the same score, the nearer is ranked first, and then they go by hotel name.
- The report's introduction says how many days earlier Was is, even if no night is ranked.
- A curve names last year's night unless the hotel is closed on either, or that night or the as-of
  date is before the hotel's records began. A row has "-" for last year and Pace if last year's day
  is before they began.
- `groups` has a row for each hotel's group that has a chosen night on which Block, Taken or Gain
  isn't 0, even if the hotel is closed then or the nights' gains cancel out. The rows go by Release,
  with "-" last, and then by first night, hotel and group, whose names are compared as text.
