# Hotel Booking Pace

`pace` shows the rooms already booked for each future night against the same point last year, and
ranks the dates that are running unusually ahead or behind. It gives pace, recent gains, average
rate and projected occupancy, by hotel and customer type.

    stet release -o out/pace

    out/pace report example --from 2027-03-25 --to 2027-04-03 --top 2
    out/pace export example --month 2027-03 --hotel Harbor --by-type
    out/pace curve example Harbor 2027-03-29 --days 45
    out/pace report example --from 2027-03-29 --to 2027-03-30 --no-groups
    out/pace groups example

- `report` ranks the chain's unusual nights, and then gives each hotel by month and by night.
- `export` prints each night's figures as CSV.
- `curve` shows what one night had at each number of days before arrival, in both years.
- `groups` lists the chain's groups, with those whose held rooms go soonest first.

Each looks from the end of `--as-of DATE`, or else of the day of the chain's latest change to a
reservation or a hold. If all of that day's changes are more than 30 days after their departures,
one of them is named as a bad row: correct it, or give `--as-of`. A room count that was decided
after the as-of date isn't used. The report, the export and the groups cover the next 90 nights
unless you choose others. `pace report --help` lists the options.

The exit code is 1 for a bad row, 2 for a bad command line or a file that can't be read, 3 if output
was lost, and 141 if a pipe's reader stopped early.

The first example has this ranking:

    == Unusually behind ==
    Hotel   Night           Score    Was  Rooms  LY  Pace  Gain  Proj occ  Mostly        Notes
    Harbor  Thu 2027-03-25  -3.74  -3.74      0  14   -14     0     32.5%  business -14
    Harbor  Sat 2027-03-27  -3.49  -0.57     20  49   -29   -15     48.8%  leisure -29   Easter, vs Sat 2026-04-04

| Column | Meaning |
|-|-|
| Rooms, Occ | Rooms booked, and their share of the hotel's. A month counts room nights. |
| Held | How many of those are held for a group and not yet taken. |
| LY, Pace | Last year's rooms the same number of days before arrival, and Rooms less LY. |
| Gain | The net change in rooms over the last 7 days, or `--gain-days`. |
| Rate | Revenue divided by rooms, in the hotel's own currency. |
| LY final | The rooms that last year's night finished with. |
| Proj occ | Rooms plus what last year went on to gain, as a share of the hotel's, up to 100%. |
| Score | Pace divided by the square root of Rooms plus LY. From 2, either way, it's ranked. |
| Was | The Score 7 days earlier, or `--gain-days`, from Rooms less Gain and LY less LY gain. |

Was tells a new problem from one that's mending. Above, Saturday wasn't unusual a week ago, and
Thursday hasn't moved. A night whose Was is further from 0 than its Score, on the same side, has
eased. Was can be under 2 or have the other sign, and plays no part in the ranking. It's "-" if last
year's gain is counted from before the hotel's records began.

## Groups
A group that falls on other dates than last year's can swamp the ranking. `--no-groups` leaves group
rooms out of every figure in `report`, `export` and `curve`, in both years. A group room is a held
room, or one whose reservation names a group on the day that it's seen from, whatever its customer
type. Percentages are still of the whole hotel, and a projection stops at the rooms that groups
leave, unless more are already booked. The report's Notes say what was left out, as in "groups 30,
LY groups 10".

A room stays with the hold that it was taken from, released or not, until its reservation gives it
up or that hold no longer has space for it. Rooms with no hold fill the group's open holds, oldest
first. Where the rows can't show which room goes, it's the last one in: a reservation that's cut
gives up any rooms that have no hold and then those that got one last, and a hold that's cut loses
the rooms that were taken from it last.

A projection has two parts, and stops at the hotel's rooms. Rooms that aren't group rooms are
projected by customer type: each type's rooms plus what it went on to gain last year, and never
below zero. Group rooms are projected together, whatever their groups and types: this year's, plus
last year's final, less last year's at the same point, and never fewer than are taken. Of that part,
each customer type has the rooms that it has taken. They share the rest in proportion to how many
more each would have if its group rooms were projected alone.

`groups` shows which groups to chase before their release. It takes `--as-of`, `--from`, `--to`,
`--month`, `--hotel` and `--gain-days`, and counts room nights on the chosen nights only. For every
future group, give `--to 9999-12-31`.

    Hotel   Group          First night     Last night      Block  Taken  Held  Pickup  Gain  Release
    Harbor  Boat Builders  Mon 2027-03-29  Tue 2027-03-30     60     24    36   40.0%     0  Mon 2027-03-15

| Column | Meaning |
|-|-|
| First night, Last night | The first and last on which Block, Taken or Gain isn't 0. |
| Block | The rooms in its holds, released or not, unless they were canceled. |
| Taken, Gain | The rooms in its reservations, and their net change over the gain's window. |
| Held | Its untaken rooms that the report still counts. |
| Pickup | Taken as a share of Block. It can pass 100%. |
| Release | The earliest day on which any of those Held rooms go. |

## Input
A folder has four UTF-8 CSV files, as [example/](example) does. Each needs all of its columns, in
any order, and may have others, or no rows. None can be a link out of the folder. Dates are written
as 2027-03-26.

**reservations.csv** has a row for each booking, change and cancellation, going back to the first
bookings for last year's nights: `hotel, id, changed_at, status, arrival, departure, rooms, rate,
customer_type, group`.
- A `booked` row gives the whole reservation as it then stood. A `canceled`, `cancelled` or
  `no_show` row can leave the cells after the status blank.
- `changed_at` is the hotel's local date, with or without a time, as in 2027-01-08 14:30. A
  cancellation or a no-show needs a time if its id has a `booked` row with one on the same day.
  A row with no time comes first on its day, so rebooking after a timed cancellation that day needs
  a time too.
- `rate` is for one room for one night, with up to two decimal places.
- `group` is blank unless the rooms are taken from that group's holds.

**holds.csv** has the same columns, and `release_on`, the day on which untaken rooms are given up,
which may be blank. `rooms` is the whole hold, *including* the rooms already taken from it. If a
group's rooms vary by night, give it several holds with different ids.

**rooms.csv** has `hotel, first_night, rooms, changed_on`. A count lasts until the hotel's next one,
and 0 means closed. `changed_on` is when the count was decided, or blank if it was always known.
Begin each hotel at the first night that your reservations fully cover.

**events.csv** has `event, first_night, last_night, movable, hotel`. A blank hotel means all of
them. If `movable` is yes, the event's first night is compared with the first night of last year's
event of the same name, and so on. Rows of that name with no night between them are one run.

[NOTES.md](NOTES.md) has the finer rules. A hundred hotels of 300 rooms, with 11 million changes,
take about 10 seconds and 2.5 GB of memory.

## Limits to work around
- **Name an event's two weekends differently.** Each run is paired by itself, so if both move by a
  week, both can pair with the same weekend last year.
- **Never reuse an id.** The new booking replaces the old one, whose stay then drops out of LY final
  and the projection.
- **Extend a hold by changing its `release_on`.** A hold with a new id is an addition, so the rooms
  that were taken from the first would count twice.
- **Give each hold's guests a reservation of their own, with a time.** A row names only its group.
  If a reservation across two holds is cut, the hold that it drew on last gets the rooms back, even
  if the guests who left were in the other. If just one of the two is released, Rooms and Held can
  then be out by as many rooms as were cut. The same goes for reservations made at the same time,
  which take their holds in order of id.
- **A change of customer type last year can look like a gain,** unless it was among group rooms. If
  40 rooms went from `business` to `leisure` at check-in, `leisure` is expected to gain 40, but
  `business` can lose only the rooms that it has this year. So can a reservation that joined or
  left a group.
- **Last year's gain includes any bookings that were loaded within its window.** If a hotel's
  existing bookings were all loaded on one day, they look like that day's gain.
- **The check on the latest day doesn't catch every mistyped date.** It looks only at that day, only
  without `--as-of`, and one change within 30 days after departure, or before it, is enough to pass.
  A date that's too early isn't caught either, and can make a hotel's records seem to begin sooner.

## What's proved and what's tested
These are proved for every input, whenever the calculation finishes. They start from rows that have
been read, and stop at figures that are yet to be printed. A snapshot is what was booked for one
night at the end of one day. Where a rule says that some change makes no difference, it's proved for
the same as-of date, the same start of the records, and the same customer types and groups.

- **Snapshots.** A booking's changes are put in order of time, and it's seen as its last change up
  to the snapshot's date left it. Later changes and later bookings make no difference, and no
  snapshot is taken after the as-of date. A booking is refused if it has a cancellation with no time
  on the day of a timed `booked` row. Reading times and gathering the rows by id are only tested.
- **Rooms.** A reservation counts once on each night from arrival, and never on departure day. A
  group counts as its unreleased holds plus the rooms taken from its released ones, or as all its
  reserved rooms if that's more. No more rooms come out of its holds than it has reserved. Where
  its holds compete, its changes are followed one at a time. After each, every reserved room is in
  one hold or none, no room has left its hold for a change to another reservation or hold, and none
  has joined a released hold. Gathering and ordering those changes, which room goes in a cut, which
  open hold is filled first, and carrying the outcome into the snapshot are only tested.
- **Room counts.** A night has the latest count that had begun and been decided, or 0 if there's
  none. Counts decided after the as-of date make no difference.
- **Comparison nights.** Every night that a movable event can pair is paired, with the same place in
  last year's run, by the shortest such event. Any other night goes 52 weeks back. If that lands on
  a movable event, it moves to the nearest clear week within four, if there is one, unless the night
  is in a movable event that also ran last year. Joining an event's rows into runs, and which row
  wins a tie, are only tested.
- **Unknown days.** No pace, score or projection rests on a day before the hotel's records began. A
  night of the report or the export lacks a comparison only if last year would be seen from such a
  day, or the hotel is closed on either night. Finding when the records began is only tested.
- **Each night of the report and the export.** For each customer type, the rooms, held rooms,
  revenue and gain are those of that night's snapshots, and last year's are from the same number of
  days before arrival. No night is lost.
- **Without groups.** Each snapshot keeps just the reservations that name no group, and all its
  other rooms are counted as left out. No change to the holds affects a night's rooms, rate or gain,
  or last year's at the same point. That pace, scores and the ranking's order then stay the same in
  the output is only tested.
- **Each group's night.** Its Block, Taken, Held and Gain are those of that night's holds and
  snapshots. If it has held rooms, its Release is the first day on which any of them go. The groups'
  Taken and Held add up to the rooms that `--no-groups` leaves out, given that every hold names a
  group. The table's rows are in order of Release. Finding each night's bookings, letting one night
  stand for a run of like ones, combining the nights into a row, choosing the rows and ordering ties
  are only tested.
- **Projections.** A compared night has one once last year's night has come. Its total is the sum of
  the two parts under Groups above, and stops at the hotel's rooms. With groups, it's never below
  the rooms that they've taken, unless the hotel has fewer. Without groups, it also stops at the
  rooms that they leave, or at those booked if that's more. The types' own projections add up to
  that total, and none is below zero. How much of it each type gets is only tested, even on a night
  that doesn't sell out, and so is the rule that relabeling a group room never changes the total.
- **Totals.** A total is the sum of its parts, and has last year's figures just when all of them do.
  An average rate is revenue over rooms, to the nearest hundredth. Which nights go into a month's
  total is only tested.
- **The ranking.** Every compared night is considered, and a score is as given above, rounded toward
  0 to two places. The nights listed are unusual in the stated direction, and in order of score and
  then of date. There are as many as were asked for, if that many are unusual. None is listed twice,
  or left out for a lesser one.
- **Was.** It's the score of Rooms less Gain against LY less LY gain. A compared night lacks one
  just when last year's gain is counted from before the records began. No booking, change or
  cancellation within the gain window affects it. That it changes nothing else in the report is only
  tested.
- **The curve.** It has a row for each day, and in both years a row is the snapshot of its own day,
  so it uses no change from after that. Only days after the as-of date are left blank, and last
  year's if there's no comparison or the records hadn't begun.

The rest is only tested: reading the files and refusing bad rows, choosing the date, nights and
hotels, the subtraction that gives Pace, percentages, the Mostly and Notes columns, and passing each
figure to its place in the output.

The tests generate chains of two hotels, with holds, times of day, dated room counts, closures and
overlapping events. They compare every column of all four commands, with and without groups, with a
room-by-room model (src/model.tests), and check that deleting later changes and room counts leaves
each as it was. They also check that deleting the gain window's changes leaves every Was as it was,
that no change to one hold takes a room from another, that a cancellation gives each hold what it
took, and that the exported rooms without groups, plus the printed Taken and Held, are all of a
hotel's rooms. Those chains cover about a fortnight in each year, with two customer types and two
groups. Longer spans have tests by example, and a script runs the built program on half a million
changes.

Checks at run time stop the program if a number overflows. How well the projection forecasts a real
hotel hasn't been measured.
