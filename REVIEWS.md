# Reviews

The three bugs below have since been fixed. The owner has decided cases 9 and 10, as README.md says.

## 2027-01-08, after Was was added

### Bug: rooms taken from a released hold come out of the group's other hold too
rooms.csv has `A,2020-01-01,100,` and events.csv has no rows. Group G holds 20 rooms for Monday and
10 for Tuesday, and takes Tuesday's 10 before that hold is released. Later, Monday's hold is
extended through Tuesday.

    holds.csv
    hotel,id,changed_at,status,arrival,departure,rooms,rate,customer_type,group,release_on
    A,H1,2027-01-05,booked,2027-03-01,2027-03-02,20,90,group,G,2027-02-25
    A,H2,2027-01-05,booked,2027-03-02,2027-03-03,10,90,group,G,2027-02-01
    A,H1,2027-02-10,booked,2027-03-01,2027-03-03,20,90,group,G,2027-02-25

    reservations.csv
    hotel,id,changed_at,status,arrival,departure,rooms,rate,customer_type,group
    A,R1,2027-01-20,booked,2027-03-02,2027-03-03,10,100,group,G

    pace export FOLDER --as-of 2027-02-10 --from 2027-03-02 --to 2027-03-02

**The right answer** is 30 rooms, 20 held and a gain of 20. H2 was the night's only hold when R1 was
booked, and when it was released. NOTES.md says that a released hold "keeps the rooms that were
taken from it by then, and only other rooms come out of the second", and rule 3 says that a room
comes out of only one hold. Its rule on the order of holds makes no exception to those.

**The program** gives 20 rooms, 10 held and a gain of 10, and exits with 0. `groups` shows Held 10.
With the ids H1 and H2 swapped, both commands give the right answer.

**It also happens when the older hold grows.** For the same night, H1 (made 2027-01-05, release
2027-02-25) and H2 (made 2027-01-10, release 2027-02-01) have 10 rooms each, and all 20 are taken by
2027-01-20. On 2027-02-10, H1 is raised to 20. That day should have 30 rooms, with 10 held. It has
20 with none held, and `groups` shows no Release, so nobody is told to chase the group.

### For the owner to decide
These follow README.md and NOTES.md, but each gave a misleading answer with no warning.

1. **Should one old hold start a hotel's records?** With reservations loaded on 2026-03-01, the
   night of 2027-03-08 has no comparison as of 2027-02-15. Add a hold for September, made on
   2025-06-01, and the night's 60 rooms score 7.74 against 0, and are projected to fill all 100.
2. **Should a hotel whose rows stop early be pointed out?** One whose last change was 13 months
   before the chain's was ranked behind, at -5.91, and projected at 0%.
3. **Should a reused id be refused?** Reusing one from last year's stay of 50 rooms made LY final 0,
   so a night with 50 rooms booked, and level with last year, was projected at 0%.
4. **Should a row with no time be refused whenever its order is in doubt?** A booking of 35 rooms at
   09:00, cut to 5 that day with no time, stays at 35. In a file with its newest rows first, a
   cancellation is undone by that day's earlier change if neither has a time.
5. **Should a mistyped date before departure be caught?** In the example, dating Park's 203 on
   2027-03-26 instead of 2027-02-26 moves the whole chain's as-of date by four weeks.
6. **Should a group's rooms stay with a released hold when they're booked again under new ids,** as
   for a rooming list? They come out of its second hold, which took a night from 20 rooms to 10.
   The other way round, renewing a released hold of 20 under a new id, with 10 taken, gives 30.
7. **Should an event's two weekends be paired in order?** When both moved by a week, both were
   compared with last year's second.
8. **Should LY gain be "-" when Was is?** It showed +60 for 60 rooms that were only loaded that week.

### What else was tried, with no bug found
- On 400 random chains with holds and events, each of 21,385 ranked nights had as its Was the score
  of a run from the window's start. Rooms without groups matched a separate count in both years,
  the curve matched the export, and rules 5 and 11 held.
- Odd numbers, dates, times and names, byte-order marks, line endings, stray quotes, files that were
  empty, cut short or doubled, links, and the export as input. The years 0 and 9999, and the limits
  of `--top` and `--gain-days`.
- Each command took 17 to 27 s on 100 hotels with 11 million changes, where README.md says about 10.
  A year's curve for a hotel of 5,100 rooms took 27 s. A report with 5,000 events and 320,000 room
  counts took 11 s.

## 2027-01-08, a second look at the same code

The bug above is still open. Two more were found, and neither gives a warning.

### Bug 1: a cancellation after a hold's release is charged to the group's other hold
rooms.csv has `A,2020-01-01,100,` and events.csv has no rows. Group G fills a hold of 10, is given a
second, and fills that too. After the first hold's release, its guests cancel. No hold is changed.

    holds.csv
    hotel,id,changed_at,status,arrival,departure,rooms,rate,customer_type,group,release_on
    A,H1,2027-01-05,booked,2027-03-02,2027-03-03,10,90,group,G,2027-02-01
    A,H2,2027-01-10,booked,2027-03-02,2027-03-03,10,90,group,G,2027-02-25

    reservations.csv
    hotel,id,changed_at,status,arrival,departure,rooms,rate,customer_type,group
    A,R1,2027-01-06,booked,2027-03-02,2027-03-03,10,100,group,G
    A,R2,2027-01-20,booked,2027-03-02,2027-03-03,10,100,group,G
    A,R1,2027-02-10,canceled,,,,,,

    pace export FOLDER --as-of 2027-02-10 --from 2027-03-02 --to 2027-03-02

**The right answer** is 10 rooms, none held and a gain of -10. H1 was the only hold when R1 was
booked, and it was full when R2 was. So R1's rooms go back to H1, which has been released, and R2
still fills H2. NOTES.md says that a canceled reservation "gives its rooms back to the hold", and
rule 3 says that a room taken from a hold counts once.

**The program** gives 20 rooms, 10 held and a gain of 0, and exits with 0. The cancellation is
hidden, since R2's rooms count both as reserved and as held. `groups` shows Held 10 with a Release
of 2027-02-25, so someone is told to chase rooms that are taken. If R2 is booked on 2027-02-06
instead, the night rightly has 10 rooms and none held.

**It loses rooms too.** Swap the two `release_on` dates. R1's rooms now go back to the open H1, and
the released H2 "keeps the rooms that were taken from it by then", so the night should have 20
rooms, with 10 held. It has 10 with none held, and `groups` shows no Release.

### Bug 2: listing every group with a far `--to` takes minutes
`groups` covers 90 nights unless it's given a last one, so `--to 9999-12-31` is a natural way to ask
for all of them. The input is the folder that test/large.py writes, with five hotels and half a
million changes, and no stay after January 2028.

    pace groups FOLDER --to 9999-12-31

**The right answer** is the table that `--to 2028-12-31` prints in 0.4 s, in about that time.
**The program** printed the same table after 7 minutes 26 seconds. One hotel alone took 88 s.

### For the owner to decide
These are numbered on from the list above. Each gave a misleading answer with no warning.

9. **Should rooms that only changed customer type be projected as a gain?** Last year, a `group` hold
   of 40 was taken up as `leisure` reservations, and the night stayed at 70 rooms. This year's night
   has 30 rooms and no group, and is projected at 70, because no type may go below zero. Likewise,
   correcting the type of last year's 40 rooms at check-in projects this year's 40 at 80.
10. **Should last year's untaken hold be subtracted from this year's reservations?** A group whose 40
    rooms are all reserved is projected at 0, because last year's hold of 40 was released untaken.
11. **Should a released hold keep its rooms when the whole group is renamed, or moves its dates?**
    With 10 taken from a released hold and a second hold of 10, doing either to every row, under the
    same ids, takes the night from 20 rooms to 10. So does canceling the released hold, or cutting
    it to 0.
12. **Should a closure give way to an older count?** A hotel was to have 120 rooms from 2027-03-01.
    Later it was closed from 02-20, with a count to reopen on 04-01. It's open all through March.
13. **Should a full hotel be ranked as behind?** One that was cut from 100 rooms to 30, and has sold
    them all, scores -5.47 against last year's 90.
14. **Should a movable event with nothing to pair with be pointed out?** With this year's Easter
    named "Easter 2027" and last year's "Easter", Good Friday is compared with an ordinary Friday.
15. **Should a fixed event be compared by date?** With 90 rooms on New Year's Eve in both years, the
    31st is ranked ahead at 9.48, and the 30th behind at -9.48.
16. **Should a closed night's bookings count in a month's occupancy?** If neither has a comparison,
    an open night and a closed one with 80 rooms each are 160% of a hotel of 100.
17. **Should a rate of 1.200 be refused?** It's read as 1.20, though some currencies write 1,200 so.

### What else was tried, with no bug found
- 200 random chains with shuffled rows, four customer types, closures, four years of movable events
  and spans of up to 400 nights were checked against a separate count, with one hold to a group.
  They matched on 121,300 nights' comparisons and each type's projection, 19,589 rows of months,
  1,854 rows of `groups`, and the order and Mostly of 17,149 ranked nights.
- Names with commas, or that look like formulas or numbers, in `--hotel` and the export. The ways to
  write `movable`, the largest rate, and a full or closed output.
- One hotel with 2,000 customer types, or 2,000 holds for one group, took under a second. One with
  266,000 room counts took 17 s.
