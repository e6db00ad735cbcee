# Hotel Booking Pace

`pace` tells a hotel chain's revenue managers which future nights are filling more slowly, or more
quickly, than they did last year. It reads the chain's booking history from four CSV files, and sets
each night beside the same point last year. It ranks the nights that are running unusually behind or
ahead, and gives pace, recent gains, average rate and projected occupancy, by hotel and customer
type.

## Running a report
Build the program, and then report on three nights of one of the hotels in [example/](example):

    stet release -o out/pace
    out/pace report example --hotel Harbor --from 2027-03-27 --to 2027-03-29

It prints this:

    Booking pace as of Fri 2027-02-26, for Sat 2027-03-27 to Mon 2027-03-29
    Rooms include those Held for groups. LY is last year, the same number of days before arrival.
    Gain is over the last 7 days. A Score of 2 or more, either way, is unusual.
    Was is the Score 7 days earlier.

    == Unusually behind ==
    Hotel   Night           Score    Was  Rooms  LY  Pace  Gain  Proj occ  Mostly       Notes
    Harbor  Sat 2027-03-27  -3.49  -0.57     20  49   -29   -15     48.8%  leisure -29  Easter, vs Sat 2026-04-04

    == Unusually ahead ==
    Hotel   Night           Score   Was  Rooms  LY  Pace  Gain  Proj occ  Mostly     Notes
    Harbor  Mon 2027-03-29   2.91  4.24     46  22   +24    +6     93.8%  group +20

    == Harbor, by month ==
    Nights            Type      Rooms  Held    Occ   LY  Pace  Gain  LY gain    Rate  LY rate  LY final  Proj occ
    2027-03-27 to 29  all          86    18  35.8%  102   -16    -9      +30  140.21   149.41       169     63.8%
                      business     16     0   6.7%   12    +4    +6      +12  138.00   130.00        43     19.6%
                      group        30    18  12.5%   10   +20     0        0  115.00   105.00         8     11.7%
                      leisure      40     0  16.7%   80   -40   -15      +18  160.00   157.88       118     32.5%

    == Harbor, by night ==
    Night           Rooms  Held    Occ  LY  Pace  Gain  LY gain    Rate  LY rate  LY final  Proj occ  Notes
    Sat 2027-03-27     20     0  25.0%  49   -29   -15       +9  160.00   159.18        68     48.8%  Easter, vs Sat 2026-04-04
    Sun 2027-03-28     20     0  25.0%  31   -11     0       +9  160.00   155.81        50     48.8%  Easter, vs Sun 2026-04-05
    Mon 2027-03-29     46    18  57.5%  22   +24    +6      +12  123.00   118.64        51     93.8%

**Saturday is behind.** It has 20 rooms, where last Easter Saturday had 49 the same number of days
before arrival. The problem is new: it lost 15 rooms this week, and its Score was only -0.57 a week
ago. Last year's night went on from 49 rooms to 68, so this one is projected to gain 19 too, and to
finish with 39 of the hotel's 80 rooms, or 48.8%.

**Monday is ahead,** but mostly because of a group, and 18 of its 46 rooms are only held. Its lead
has eased, since its Was is further from 0 than its Score, on the same side.

| Column | Meaning |
|-|-|
| Rooms, Occ | The rooms booked, and their share of the hotel's, which can pass 100%. A month counts room nights. |
| Held | How many of those are held for a group and not yet taken. |
| LY, Pace | Last year's rooms the same number of days before arrival, and Rooms less LY. |
| Gain | The net change in rooms over the last 7 days, or `--gain-days`. |
| LY gain | Last year's net change over as many days, up to that same point. |
| Rate, LY rate | Revenue divided by rooms, in the hotel's own currency, now and at that point last year. |
| LY final | The rooms that last year's night finished with. |
| Proj occ | The projected rooms, as a share of the hotel's. See [The projection](#the-projection). |
| Score | Pace divided by the square root of Rooms plus LY, or 0.00 if they're level. From 2, either way, a night is unusual, however few rooms it has. |
| Was | The Score at the start of the gain window, from the row's own Rooms less Gain and LY less LY gain. |
| Mostly | The customer type whose own Pace goes furthest in the night's direction, and that Pace. |
| Notes | The night's events, "closed" if it is, "vs" and last year's night if that isn't the usual one, and "LY" and any other event that last year's night had. |

A "-" means that there's no such figure. Was can be under 2 or have the other sign, and plays no
part in the ranking. It's "-" if last year's gain is counted from before the hotel's records began.

### Choosing what it covers
Every command looks from the end of `--as-of DATE`, or else of the day of the chain's latest change
to a reservation or a hold. If all of that day's changes are more than 30 days after their
departures, one of them is named as a bad row: correct it, or give `--as-of`.

The report covers every hotel's next 90 nights, unless you give `--hotel`, and `--from` and `--to`
or `--month`. It ranks up to 10 nights each way, or `--top`. `--by-type` splits each night by
customer type, and `--no-groups` leaves out [group rooms](#groups). `out/pace report --help` lists
the options.

The exit code is 1 for a bad row, 2 for a bad command line or a file that can't be read, 3 if output
was lost, and 141 if a pipe's reader stopped early.

## The input files
A folder has four UTF-8 CSV files, as [example/](example) does. Each needs all of its columns, in
any order, and may have others, or no rows. None can be a link out of the folder. Dates are written
as 2027-03-26.

**reservations.csv** has a row for each booking, change and cancellation, going back to the first
bookings for last year's nights. Its columns are `hotel, id, changed_at, status, arrival, departure,
rooms, rate, customer_type, group`.
- A `booked` row gives the whole reservation as it then stood. A `canceled`, `cancelled` or
  `no_show` row can leave the cells after the status blank.
- `changed_at` is the hotel's local date, with or without a time, as in 2027-01-08 14:30. A row with
  no time is made at the start of its day. A cancellation or a no-show needs a time if its id has a
  `booked` row with one on the same day, even 00:00.
- `rate` is for one room for one night, with up to two decimal places.
- `group` is blank unless the rooms are taken from that group's holds.

**holds.csv** has the same columns, and `release_on`, the day on which untaken rooms are given up,
which may be blank. `rooms` is the whole hold, *including* the rooms already taken from it. If a
group's rooms vary by night, give it several holds with different ids.

**rooms.csv** has `hotel, first_night, rooms, changed_on`. A count lasts until the hotel's next one,
and 0 means closed. `changed_on` is when the count was decided, or blank if it was always known. A
count that was decided after the as-of date isn't used. Begin each hotel at the first night that
your reservations fully cover.

**events.csv** has `event, first_night, last_night, movable, hotel`. A blank hotel means all of
them, and `movable` is yes or no. A movable event's rows with no night between them are one run.

## The other commands
### export
`export` takes the report's options, and prints a row of CSV for each hotel's night. It accepts
`--top`, which has no effect.

    out/pace export example --hotel Harbor --from 2027-03-29 --to 2027-03-29

    hotel,night,days_before,customer_type,capacity,rooms,held,occupancy,gain,average_rate,last_year_night,matched_by,last_year_rooms,pace,score,last_year_gain,last_year_average_rate,last_year_final,projected_rooms,projected_occupancy,events
    Harbor,2027-03-29,31,,80,46,18,57.5,6,123.00,2026-03-30,weekday,22,24,2.91,12,118.64,51,75,93.8,

| Column | Meaning |
|-|-|
| `hotel`, `night`, `days_before` | The hotel, the night, and how many days that is after the as-of date. |
| `customer_type` | It's blank, unless `--by-type` gives a row for each type in place of the night's. |
| `capacity` | The hotel's rooms on that night. |
| `rooms`, `held`, `occupancy`, `gain`, `average_rate` | The report's Rooms, Held, Occ, Gain and Rate. |
| `last_year_night`, `matched_by` | The comparison night, and whether it was found by `weekday`, `event` or `nearby_weekday`. |
| `last_year_rooms`, `pace`, `score` | The report's LY, Pace and Score. |
| `last_year_gain`, `last_year_average_rate`, `last_year_final` | The report's LY gain, LY rate and LY final. |
| `projected_rooms`, `projected_occupancy` | The projection, in rooms and as Proj occ. |
| `events` | The night's events, with "; " between them. |

A cell is blank where the report would have "-", and percentages have no % sign.

### curve
`curve` shows what one night had at each number of days before arrival, in both years. It takes
`--as-of`, `--no-groups` and `--days`, which says how far back to start.

    out/pace curve example Harbor 2027-03-29 --days 34

Its output begins as follows. This year's figures stop at the as-of date, and last year's go on.

    Booking curve as of Fri 2027-02-26

    == Harbor, Mon 2027-03-29, LY is Mon 2026-03-30 ==
    Seen on         Days before  Rooms  Held    Rate  LY  LY held  LY rate  Pace
    Tue 2027-02-23           34     40    18  120.75  22        2   118.64   +18
    Wed 2027-02-24           33     46    18  123.00  22        2   118.64   +24
    Thu 2027-02-25           32     46    18  123.00  22        2   118.64   +24
    Fri 2027-02-26           31     46    18  123.00  22        2   118.64   +24
    Sat 2027-02-27           30      -     -       -  22        2   118.64     -
    Sun 2027-02-28           29      -     -       -  22        2   118.64     -

### groups
`groups` shows which groups to chase, with those whose held rooms go soonest first. It takes
`--as-of`, `--from`, `--to`, `--month`, `--hotel` and `--gain-days`, and counts room nights on the
chosen nights only. For every future group, give `--to 9999-12-31`.

    out/pace groups example

    Groups as of Fri 2027-02-26, for Sat 2027-02-27 to Thu 2027-05-27
    Figures are room nights. Gain is over the last 7 days.

    Hotel   Group          First night     Last night      Block  Taken  Held  Pickup  Gain  Release
    Harbor  Boat Builders  Mon 2027-03-29  Tue 2027-03-30     60     24    36   40.0%     0  Mon 2027-03-15

| Column | Meaning |
|-|-|
| First night, Last night | The first and last on which Block, Taken or Gain isn't 0. |
| Block | The rooms in its holds, released or not, unless they were canceled. |
| Taken, Gain | The rooms in its reservations, and their net change over the gain window. |
| Held | Its untaken rooms that the report still counts. |
| Pickup | Taken as a share of Block. It can pass 100%. |
| Release | The earliest day on which any of those Held rooms go. |

## How the figures are worked out
[NOTES.md](NOTES.md) has the finer rules.

### Comparison nights
A night is compared with the same weekday 52 weeks earlier. A movable event's first night is instead
compared with the first night of last year's event of the same name, and so on. An ordinary night
that would meet last year's movable event moves to the nearest clear week, up to four weeks away.

A hotel's records begin with its first change to a reservation or a hold. In the report and the
export, a night has no comparison if last year would be seen from before that day, or if the hotel
is closed on either night. It has no projection until last year's night has come. A month's total is
split wherever either starts or stops, so that it compares like with like.

### The projection
A night is expected to gain what its comparison night went on to gain. The projection has two parts,
and stops at the hotel's rooms.
- Rooms that aren't group rooms are projected by customer type. Each type has its rooms plus what it
  went on to gain last year, and never fewer than zero.
- Group rooms are projected together, whatever their groups and types. They're this year's, plus
  last year's final, less last year's at the same point, and never fewer than are taken. Each
  customer type has the rooms that it has taken. The types share the rest in proportion to how many
  more each would have if its group rooms were projected alone.

### Groups
A group room is a held room, or one whose reservation names a group on the day that it's seen from,
whatever its customer type.

A room stays with the hold that it was taken from, released or not, until its reservation gives it
up or that hold no longer has space for it. Rooms with no hold fill the group's open holds, oldest
first. Where the rows can't show which room goes, it's the last one in: a reservation that's cut
gives up any rooms that have no hold and then those that got one last, and a hold that's cut loses
the rooms that were taken from it last.

A group that falls on other dates than last year's can swamp the ranking. `--no-groups` leaves group
rooms out of every figure in `report`, `export` and `curve`, in both years. Percentages are still of
the whole hotel, and a projection stops at the rooms that groups leave at the as-of date, or at
those booked if that's more, up to the hotel's rooms. A group's rows can still set the default as-of
date, begin the records, or be refused. The report's Notes end with any rooms that were left out,
now and at the same point of the comparison night, as in "groups 30, LY groups 10".

## Limits
None of these gives a warning.

**The projection**
- It doesn't scale last year's gain for a stronger or a weaker year. How well it forecasts a real
  hotel hasn't been measured.
- A change of customer type last year can look like a gain, unless it was among group rooms. If 40
  rooms went from `business` to `leisure` at check-in, `leisure` is expected to gain 40, but
  `business` can lose only the rooms that it has this year. So can a reservation that joined or left
  a group.

**The history**
- Never reuse an id. The new booking replaces the old one, whose stay then drops out of LY final and
  the projection.
- One old row, even a hold for other nights, starts a hotel's records. If its reservations were only
  loaded later, last year seems to have had no rooms until then, and nights rank as ahead.
- Last year's gain includes any bookings that were loaded within its window. If a hotel's existing
  bookings were all loaded on one day, they look like that day's gain.
- A hotel whose rows stop earlier than the chain's seems to have stopped selling, and ranks as
  behind.
- Give a time to every change on a day that has several. A cut or a rebooking with no time comes
  before that day's timed rows, which then undo it. Rows with no time go in the file's order, so a
  file with its newest rows first can undo a cancellation.
- The check on the latest day doesn't catch every mistyped date. It looks only at that day, only
  without `--as-of`, and one change within 30 days after departure, or before it, is enough to pass.
  A date that's too early isn't caught either, and can make a hotel's records seem to begin sooner.
- A rate of 1.200 is read as 1.20, so write 1200 with no separator.

**Holds**
- Extend a hold by changing its `release_on`. A hold with a new id is an addition, even once the
  first is released, so the rooms that were taken from the first would count twice.
- A released hold loses its rooms if they're booked again under new ids, as for a rooming list, if
  the whole group is renamed or moves its dates, or if the hold is canceled or cut to 0. The rooms
  then come out of the group's open holds, so Rooms and Held fall.
- Give each hold's guests a reservation of their own, with a time. A row names only its group. If a
  reservation across two holds is cut, the hold that it drew on last gets the rooms back, even if
  the guests who left were in the other. If just one of the two is released, Rooms and Held can then
  be out by as many rooms as were cut. The same goes for reservations made at the same time, which
  take their holds in order of id.

**Room counts**
- A count gives way to one from a later night, whichever was decided first. So a closure ends at any
  older count that starts within it, unless you replace that count too.
- Pace and the ranking compare rooms, even if the hotel's size has changed. A hotel that has shrunk
  can rank as behind when it's full.
- A closed night's bookings can count in a month's occupancy, though it adds no rooms. An open night
  and a closed one with 80 rooms each, and no comparison, are 160% of a hotel of 100.

**Events**
- Give a movable event the same name every year. "Easter 2027" doesn't pair with "Easter", so its
  nights are compared with ordinary ones.
- Name an event's two weekends differently. Each run is paired by itself, so if both move by a week,
  both can pair with the same weekend last year.
- An event that isn't movable is compared by weekday, and not by date. List New Year's Eve as
  movable, or the 31st can rank as ahead and the 30th as behind.

**Time and memory**
- A hundred hotels of 300 rooms, with 11 million changes, take 12 to 25 seconds and 2.6 GB of
  memory, depending on the command and the nights. That was measured on a machine with four cores.
- A large group with several holds on one night is slower. With 40,000 reservations, 100 days of its
  curve take about 3 seconds.

## What's proved and what's tested
What's called proved holds for every input, whenever the calculation finishes. The proofs start from
rows that have been read, and stop at figures that are yet to be printed. A snapshot is what was
booked for one night at the end of one day. Where a rule says that some change makes no difference,
it's proved for the same as-of date, the same start of the records, and the same customer types and
groups.

| Rule | Proved | Only tested |
|-|-|-|
| The order of changes | A booking's changes are put in order of time. It's refused if it has a cancellation with no time on the day of a timed `booked` row. | Reading times, and gathering the rows by id. |
| Past snapshots | A booking is seen as its last change up to the snapshot's date left it. Later changes and later bookings make no difference, and no snapshot is taken after the as-of date. | |
| Nights stayed | A reservation counts once on each night from arrival, and never on departure day. | |
| A group's rooms | A group counts as its unreleased holds plus the rooms taken from its released ones, or as all its reserved rooms if that's more. No more rooms come out of its holds than it has reserved. | |
| Competing holds | The group's changes are followed one at a time. After each, every reserved room is in one hold or none, no room has left its hold for a change to another reservation or hold, and none has joined a released hold. | Gathering and ordering those changes, which room goes in a cut, which open hold is filled first, and carrying the outcome into the snapshot. |
| Room counts | A night has the latest count that had begun and been decided, or 0 if there's none. Counts decided after the as-of date make no difference. | |
| Event nights | Every night that a movable event can pair is paired, with the same place in last year's run, by the shortest such event. | Joining an event's rows into runs, and which row wins a tie. |
| Other nights | They go 52 weeks back. If that lands on a movable event, it moves to the nearest clear week within four, if there is one, unless the night is in a movable event that also ran last year. | |
| Unknown days | No pace, score or projection rests on a day before the hotel's records began. A night of the report or the export lacks a comparison only if last year would be seen from such a day, or the hotel is closed on either night. | Finding when the records began. |
| A night's figures | For each customer type, the rooms, held rooms, revenue and gain are those of that night's snapshots, and last year's are from the same number of days before arrival. No night is lost. | The subtraction that gives Pace, percentages, and the Mostly and Notes columns. |
| Totals | A total is the sum of its parts, and has last year's figures just when all of them do. An average rate is revenue over rooms, to the nearest hundredth. | Which nights go into a month's total. |
| A night's projection | A compared night has one once last year's night has come. It's the sum of the two parts above, and stops at the hotel's rooms. With groups, it's never below the rooms that they've taken, unless the hotel has fewer. Without groups, it also stops at the rooms that they leave, or at those booked if that's more. | That relabeling a group room never changes it. |
| Each type's projection | They add up to the night's, and none is below zero. | How much each type gets, even on a night that doesn't sell out. |
| The ranking | Every compared night is considered, and a score is as given above, rounded toward 0 to two places. The nights listed are unusual in the stated direction, and in order of score and then of date. There are as many as were asked for, if that many are unusual. None is listed twice, or left out for a lesser one. | |
| Was | It's the score of Rooms less Gain against LY less LY gain. A compared night lacks one just when last year's gain is counted from before the records began. No booking, change or cancellation within the gain window affects it. | That it changes nothing else in the report. |
| `--no-groups` | Each snapshot keeps just the reservations that name no group, and all its other rooms are counted as left out. No change to the holds affects a night's rooms, rate or gain, or last year's at the same point. | That pace, scores and the ranking's order then stay the same in the output. |
| Each group's night | Its Block, Taken, Held and Gain are those of that night's holds and snapshots. If it has held rooms, its Release is the first day on which any of them go. The groups' Taken and Held add up to the rooms that `--no-groups` leaves out, given that every hold names a group. | Finding each night's bookings, and letting one night stand for a stretch of like ones. |
| The table of groups | Its rows are in order of Release. | Combining the nights into a row, choosing the rows, and ordering ties. |
| The curve | It has a row for each day, and in both years a row is the snapshot of its own day, so it uses no change from after that. Only days after the as-of date are left blank, and last year's if there's no comparison or the records hadn't begun. | |
| Input and output | | Reading the files and refusing bad rows, choosing the date, nights and hotels, and passing each figure to its place in the output. |

Checks at run time stop the program if a number overflows.

The tests generate chains of two hotels, with holds, times of day, dated room counts, closures and
overlapping events. They compare every column of all four commands, with and without groups, with a
room-by-room model (src/model.tests). They also check these rules:
- Deleting later changes and room counts leaves each command's output as it was.
- Deleting the gain window's changes leaves every Was as it was.
- No change to one hold takes a room from another, and a cancellation gives each hold what it took.
- The exported rooms without groups, plus the printed Taken and Held, are all of a hotel's rooms.

Those chains cover about a fortnight in each year, with two customer types and two groups. Longer
spans have tests by example, and a script runs the built program on half a million changes.

## Working on the code
`stet prove --thorough` proves the claims, and `stet test --thorough --scripts` runs the tests.

In src/, `input` reads the files into hotels. A hotel's `ledger` gives a `snapshot` of any night,
for which `sharing` decides what's still held. `pace` sets each night beside its `comparison`, and
adds its `projection`. `report`, `export`, `curve` and `groups` print the four commands. The longer
lemmas are in src/proofs/, and the tests that run whole commands are in src/commands/, by subject.
