# Hotel Booking Pace

`pace` shows the rooms already booked for each future night against the same point last year, and
ranks the dates that are running unusually ahead or behind. It gives pace, recent gains, average
rate and projected occupancy, by hotel and customer type.

    stet release -o out/pace

    out/pace report example --from 2027-03-25 --to 2027-04-03 --top 2
    out/pace export example --month 2027-03 --hotel Harbor --by-type
    out/pace curve example Harbor 2027-03-29 --days 45

- `report` ranks the chain's unusual nights, and then gives each hotel by month and by night.
- `export` prints each night's figures as CSV.
- `curve` shows what one night had at each number of days before arrival, in both years.

Each looks from the end of the day of the latest change in the data, or of `--as-of DATE`. The
report and the export cover the next 90 nights unless you choose others. `pace report --help` lists
the options. The exit code is 1 for a bad row, 2 for a bad command line or a file that can't be
read, and 3 if output was lost.

The first example has this ranking:

    == Unusually behind ==
    Hotel   Night           Score  Rooms  LY  Pace  Gain  Proj occ  Mostly        Notes
    Harbor  Thu 2027-03-25  -3.74      0  14   -14     0     32.5%  business -14
    Harbor  Sat 2027-03-27  -3.49     20  49   -29   -15     48.8%  leisure -29   Easter, vs Sat 2026-04-04

| Column | Meaning |
|-|-|
| Rooms, Occ | Rooms booked, and their share of the hotel's. A month counts room nights. |
| Held | How many of those are held for a group and not yet taken. |
| LY, Pace | Last year's rooms the same number of days before arrival, and Rooms less LY. |
| Gain | The net change in rooms over the last 7 days, or `--gain-days`. |
| Rate | Revenue divided by rooms, in the hotel's own currency. |
| LY final | The rooms that last year's night finished with. |
| Proj occ | Rooms plus what last year went on to gain, as a share of the hotel's, up to 100%. |
| Score | Pace divided by the square root of Rooms plus LY. From 2, either way, it's ranked. |

## Input
A folder has four UTF-8 CSV files, as [example/](example) does. Each needs all of its columns, in
any order, and may have others, or no rows. Dates are written as 2027-03-26.

**reservations.csv** has a row for each booking, change and cancellation, going back to the first
bookings for last year's nights: `hotel, id, changed_at, status, arrival, departure, rooms, rate,
customer_type, group`.
- A `booked` row gives the whole reservation as it then stood. A `canceled`, `cancelled` or
  `no_show` row can leave the cells after the status blank.
- `changed_at` is the hotel's local date, with or without a time, as in 2027-01-08 14:30.
- `rate` is for one room for one night, with up to two decimal places.
- `group` is blank unless the rooms are taken from that group's holds.

**holds.csv** has the same columns, and `release_on`, the day on which untaken rooms are given up,
which may be blank. `rooms` is the whole hold, *including* the rooms already taken from it. If a
group's rooms vary by night, give it several holds with different ids.

**rooms.csv** has `hotel, first_night, rooms, changed_on`. A count lasts until the hotel's next one,
and 0 means closed. `changed_on` is when the count was decided, or blank if it was always known.
Begin each hotel at the first night that your reservations fully cover.

**events.csv** has `event, first_night, last_night, movable, hotel`. A blank hotel means all of
them. If `movable` is yes, the event's first night is compared with the first night of last year's
event of the same name, and so on.

[NOTES.md](NOTES.md) has the finer rules. A hundred hotels of 300 rooms, with 11 million changes,
take about 10 seconds and 2.5 GB of memory.

## What's proved and what's tested
These are proved for every input, of the calculations that finish:
- A reservation or hold is seen as its last change up to the snapshot's date left it, and later
  changes make no difference. No snapshot is taken after the as-of date.
- A snapshot counts no stay on its departure day.
- A group counts as the rooms held for it or the rooms that it has taken, whichever is more.
- A comparison night has the same weekday, or the same place in an earlier run of a movable event.
  It's 52 weeks back unless a movable event falls on one of the two nights. Last year's rooms are
  from the same number of days before arrival.
- The customer types' projected rooms add up to their expected demand, or to the hotel's rooms if
  that's less.
- A night that's ranked as ahead has more rooms than last year, one that's ranked as behind has
  fewer, and they're in order of score.

The rest is only tested: reading the files and putting changes in order, finding every event that
pairs, choosing the room count that was known at the time, gains, rates, expected demand, the size
of a score, totals and all that's printed. The tests compare the export with a room-by-room model on
generated hotels, check that deleting later changes leaves a report as it was, and run the built
program on half a million changes. How well the projection forecasts a real hotel hasn't been
measured.
