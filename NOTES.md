# Notes

## Open questions about the spec
None.

## Rules that must always hold
1. A past snapshot never uses a change that was made after its date.
2. Departure day is never a night stayed.
3. A room that's taken from a group hold counts once, and comes out of only one hold. It never
   leaves that hold because another hold or reservation changed.
4. A night is compared with the same weekday last year, unless the calendar pairs it by a movable
   event, and both are seen from the same number of days before arrival.
5. A projection is never below zero or above the hotel's rooms, and its customer types add up to it.
6. A date that's ranked as ahead really is ahead, one that's ranked as behind really is behind, and
   the most unusual come first.
7. A row that can't be understood stops the run and is named. It's never skipped.
8. No pace, score or projection rests on a day before the hotel's records began.
9. A night is never compared with last year's movable event just because it has a new one.
10. A cancellation with no time is never silently undone by a timed change on its day.
11. For any nights, a hotel's Rooms with `--no-groups`, plus its groups' Taken and Held, equal its
    Rooms in the ordinary report.
12. With `--no-groups`, changing a hold's rooms never changes a pace, a score or the ranking's
    order.
13. Was never changes which nights are ranked, their order, or any other figure.
14. From the same as-of date, a booking, change or cancellation made within the gain window never
    changes a night's Was.
15. A night's total projection never depends on a group room's customer type.
16. Without `--no-groups`, a projection is never below the rooms that groups have taken, unless the
    hotel has fewer.

## Other rules
- An id belongs to its hotel. To move a reservation to another hotel, cancel it and book it there.
- A change with no time is made at the start of its day. One id's changes with the same time, to the
  nanosecond, apply in the file's order. So a reservation that's canceled at 09:00, and booked again
  that day with no time, stays canceled.
- A cancellation or a no-show with no time is refused if its reservation or hold has a `booked` row
  on that day with a time, even 00:00. That applies with or without `--as-of`.
- A cancellation that comes before any booking with its id is refused, and so is a reservation for
  a group that has no hold at that hotel. Either is most likely a typo that would inflate the rooms.
- A bad row is refused even if it's dated after the report.
- Without `--as-of`, a run is refused if every change on the chain's latest day is more than 30 days
  after its reservation's or hold's departure, whichever hotels were asked for. A cancellation or a
  no-show goes by the departure that was last booked before it. The clock is never read.
- A file can't have two columns with the same name, even ones that aren't used.
- Names of hotels, groups, events and customer types must match exactly, including their case.
- A stay that arrives and departs on the same day is accepted, and has no nights.
- A row has at most 1,000,000 rooms. A free room counts in the average rate, at 0.
- A canceled group reservation gives its rooms back to the hold. Canceling a hold doesn't cancel the
  reservations that were taken from it.
- Held rooms count as booked, at the hold's rate, until they're released.
- A group's second hold for a night is an addition, even once the first is released.
- A hold is gone by the end of its release day, and at the latest by the end of the night's own day.
  Rooms can be taken from it until then.
- If a group has several holds on one night, they're used up by the day that they were first made,
  and then in order of id, compared as text. A canceled hold's rooms move to the open ones.
- Changes to different ids at the same time apply to reservations first, in order of id, and then to
  holds. Only then do the rooms with no hold fill the open ones, longest waiting first.
- A reservation gives up its room, and a hold its space, on losing the night or changing its group.
  So a room that's canceled and booked again, or whose group is renamed, takes a hold afresh.
- A taken room has its reservation's rate and customer type, and an untaken one has its hold's.
- The calendar is used as it is today, even in a report for a past date.
- An ordinary night avoids last year's movable event. It takes the nearest night on that weekday
  that had none, up to four weeks away, and the earlier of two that are equally near. That night may
  have had a fixed event, and if the hotel was closed on it there's no comparison.
- Each run of a movable event is paired by itself, with the run of that name that starts nearest to
  52 weeks earlier, if that's within 120 days. Nights beyond the length of last year's run go by
  weekday. Where two events pair one night, the shorter decides. Of two runs that are equally near,
  one that's long enough to pair the night is used. Any other tie goes to the earlier row.
- A movable event with no run to pair with last year leaves its nights ordinary, so they avoid last
  year's movable events. A night beyond the length of last year's run doesn't avoid them, even if it
  has a new event too.
- A hotel's own rows for a movable event make a run of their own, with any of the chain's rows that
  they touch. If last year had both runs, from different nights, the chain's pairs with the chain's
  and the hotel's with the hotel's.
- A night has no comparison if the hotel has no rooms on either night. In the report and the export,
  it also has none if the day that last year would be seen from is before the hotel's first recorded
  change. The gain's window plays no part in that. It has no projection until last year's night has
  come. A month's total is split at such nights.
- A curve names last year's night unless that night itself, or the as-of date, is before the hotel's
  first recorded change. It shows "-" for last year and Pace on the rows from before that change.
- A change made after a stay, such as a late no-show, counts in LY final and so in the projection.
- Of two room counts from the same night, the later decision applies. A count gives way to one from
  a later night, whichever was decided first.
- A hotel is left out of a report from before both its first booking and its first known count.
- A score of 2 is unusual, however few rooms or bookings it comes from.
- Was is worked out like Score, from Rooms less Gain and LY less LY gain, with the row's own
  comparison night. It's 0.00 if those are level, even at 0. It's "-" if the day that last year's
  gain is counted from is before the hotel's first recorded change, and the night is still ranked.
- The report's introduction says how many days earlier Was is, even if no night is ranked.
- Pace and the ranking compare rooms, even if the hotel's size has changed since last year. Of two
  nights with the same score, the nearer is ranked first, and then they go by hotel name.
- If a night is projected to sell out, booked rooms come first, and the types share the rest by
  their expected gains, group rooms included. There and in sharing the group part, odd rooms go to
  the largest remainders, and then by name. Booked occupancy can be over 100%.
- A customer type with nothing in either year is left out. There's no total for the chain, since its
  hotels may use different currencies.
- A group room is a held room, or one whose reservation names a group on the day that it's seen
  from. Customer type plays no part. With `--no-groups`, a reservation that joins a group is a loss
  on that day, and one that leaves is a gain. LY final is seen from the as-of date.
- With `--no-groups`, a projection's limit is the hotel's rooms less the night's group rooms at the
  as-of date. If the night's other rooms are more, they're the limit, up to the hotel's rooms.
  Customer types share it as they share a sold-out night. Percentages are of the whole hotel.
- `--no-groups` doesn't affect the default as-of date, the day the records began, the comparison
  nights or which rows are refused. So a hold's new row can still move the default as-of date, and
  rule 12 compares runs from the same date.
- With `--no-groups`, a night's Notes end with the group rooms left out, as in "groups 60, LY groups
  10". Last year's are from the same point. Either is omitted if it's 0, and last year's if there's
  no comparison.
- `groups` has a row for each hotel's group that has a chosen night on which Block, Taken or Gain
  isn't 0, even if the hotel is closed then or the nights' gains cancel out. The rows go by Release,
  with "-" last, and then by first night, hotel and group, whose names are compared as text.
