# Reviews

## 2027-01-09, a second review of the same code
Three more bugs, and five more known gaps. All that the first review found, below, is still open.

**Tried, and found right.** About 3,000 random runs *with* moves and surprises, but no faults, were
replayed from their logs by a separate model. It agreed on each copy's end, the wear-outs, losses,
exposed days, extra wear, and the forecasts once no move was under way. Also links, pipes, a full
disk, a BOM, repeated keys, nulls, odd numbers, and separations of up to ten years. One thing I
noticed: `--days 0` takes 220 MB for 1,000 drives, and 3.5 GB for 4,000.

The bugs start from this fleet. Run each with `--log --lost 0 --repeated 0 --late 0 --crashes 0`.

    {"start": "2027-01-01", "separation_days": 30,
     "crew": {"every_days": 90, "first_visit_day": 90, "drives_per_visit": 6},
     "drives": [{"name": "a", "endurance_tb": 600, "written_tb": 590, "capacity_gb": 1000},
                {"name": "b", "endurance_tb": 600, "written_tb": 590, "capacity_gb": 1000},
                {"name": "c", "endurance_tb": 600, "capacity_gb": 1000},
                {"name": "d", "endurance_tb": 600, "capacity_gb": 1000},
                {"name": "e", "endurance_tb": 600, "capacity_gb": 1000},
                {"name": "f", "endurance_tb": 600, "capacity_gb": 1000}],
     "groups": [{"name": "orders", "size_gb": 10, "writes_gb_per_day": 0, "on": ["a", "b"]},
                {"name": "photos", "size_gb": 10, "writes_gb_per_day": 0, "on": ["c", "d"]},
                {"name": "videos", "size_gb": 10, "writes_gb_per_day": 0, "on": ["e", "f"]}],
     "surprises": [{"day": 0, "drive_fails": "c"},
                   {"day": 1, "group": "orders", "writes_gb_per_day": 500}]}

### Bug 1: one failed drive stops nodes that share nothing with it, and their group is lost
**The input** is that fleet as it stands.

**The right answer** is that `orders` is exchanged with `videos`, and survives. None of `a`, `b`,
`e` and `f` shares a group with `c`, and NOTES.md only lets a dead node hold up its neighbors. If
`e` fails in place of `c`, one exchange saves `orders` on day 1.

**The program** offers `orders` to the dead `c` 14 times in 20 days, and never to another drive. It
makes no exchange, and `orders` is lost on 01-21. So it is if `d` fails instead, and with the
default faults for each of seeds 1 to 20.

### Bug 2: one more idle group stops all staggering, and a group is lost
**The input** has no surprises. Give `orders` 500 GB a day, and `c` and `d` a `written_tb` of 570.
Replace `photos` by 16 groups just like it, `photos-1` to `photos-16`.

**The right answer** is again to exchange `orders` with `videos`. The program does so on day 0, and
loses nothing, if there are 15 such groups, or if `e` and `f` are listed before `c` and `d`.
README.md allows a greedy search to miss a better plan, but this is a single exchange that clears
all the risk.

**The program** makes no offer at all, and `orders` is lost on 01-20. So it is with the default
faults, for each of seeds 1 to 20.

### Bug 3: during a move, the report gives a wrong date, and no warning of a loss
**The input** has `"copy_gb_per_hour": 1`, and `orders` is 500 GB and takes 200 GB a day. The only
surprise is that from day 1 it takes 1,000. Run it for each of 2 to 11 days.

**The right answer** is that `a` wears out on 01-11, as `b` does, and that `orders` will be lost
then, with half of it copied to `c`. Nothing holds this move up. README.md's limit is for a move
that's held up until the new copy's drive has stopped too, and here `c` is sound throughout.

**The program** says that `a` wears out on the day of the report: 01-03 after 2 days, 01-04 after 3,
and so on. On the very morning of the loss it shows no risky group and none that will be lost,
against one of each without moves. So the hidden losses of the first review's gap 4 need no stall.
With a crew every 7 days from day 7, `--days 2` shows `a` as `5 days LATE`, though it's in time.

### Known gaps that could hurt, for the owner to decide
README.md or NOTES.md names each of these, and I saw each one happen. The numbers go on from the
first review's.

7. **Should a crew that can't reach every drive save one copy of each group first?** Take four
   drives like `a` above, with one group of 500 GB a day on the first two and one on the others, and
   fit 2 every 30 days from day 0. The crew replaces both copies of the first group, and the second
   is lost. List the second and third drives the other way round, and nothing is lost.
8. **Should a move leave time for ordinary faults?** In the fleet above, with no surprises, copy
   1 GB an hour, and make `orders` 400 GB with 500 GB a day. With no faults, a move saves it. With
   the default faults it's lost for each of seeds 1 to 20, and `--days 19`, the morning of the loss,
   lists nothing. With 24 crashes a year of up to a week each, 1 of 10,000 random fleets lost more
   groups with moves than without.
9. **Should an exchange be allowed to take away the margin?** README.md advises a margin of
   `every_days` to allow for a missed visit. In the fleet above, give `a` and `b` a `written_tb` of
   500, the rest 580, and `orders` 500 GB a day. The crew comes every 30 days from day 0, with a
   margin of 30, and the only surprise is that it misses day 30. An exchange leaves `orders` with
   one copy for 21 days. Without moves, nothing is late.
10. **The look-ahead can lose data at a load of 65%,** with no margin and no moves. Take drives of
    5.3, 31.1, 63.8 and 5.9 TB, with 0, 29.1, 0 and 2.2 written. Give each a one-copy group of 1 GB
    and 100 GB a day, and fit 1 every 14 days. The first calendar has nothing late, and the crew
    makes many empty visits, yet a group is lost on 2028-10-02.
11. **Two unrelated exchanges can count on the same place.** In two sets of four drives, exchanges an
    hour apart each needed the one place on day 30. A drive was then 17 days late, and without moves
    none is. I had to arrange that: in 40,000 small random fleets with no faults, moves never led to
    more losses, or to a late drive where there had been none.

## 2027-01-09, after the margin was added
One bug, and six known gaps for the owner.

**Tried, and found right.** 6,000 random fleets, with and without margins and surprises, against a
separate model of the dates, visits, losses, exposed days and crew's load when nothing moves. With
moves and heavy faults, none of those panicked, nor did 3,000 more. Also odd values of
`margin_days`, files that are cut short, empty or doubled, odd names, the year 9999, the extremes of
the options, a century's run, and fleets of up to 300 drives or 8,192 groups.

### Bug: staggering loses a group that was safe, with no faults and a crew with places to spare
    {"start": "2027-01-01", "crew": {"every_days": 90, "drives_per_visit": 4},
     "drives": [{"name": "a", "endurance_tb": 60, "written_tb": 48, "capacity_gb": 1000},
                {"name": "b", "endurance_tb": 30, "written_tb": 15, "capacity_gb": 1000},
                {"name": "c", "endurance_tb": 30, "capacity_gb": 1000},
                {"name": "d", "endurance_tb": 60, "written_tb": 30, "capacity_gb": 1000}],
     "groups": [{"name": "orders", "size_gb": 10, "writes_gb_per_day": 500, "on": ["a", "d"]},
                {"name": "photos", "size_gb": 10, "writes_gb_per_day": 0, "on": ["b", "c"]},
                {"name": "mail", "size_gb": 10, "writes_gb_per_day": 100, "on": ["a", "d"]}]}

Run it with `--days 180 --log --lost 0 --repeated 0 --late 0 --crashes 0`.

**The right answer** is that nothing is lost. Without moves no drive is ever late, and the crew can
fit every drive at every visit. README.md says that with no faults a move "wears out no drive if the
crew can fit every drive at once". Rule 8 is met to the letter, since only drives in service count,
but no owner would want these moves.

**The program** moves both copies of `orders` to `b` and `c`, on 03-10 and 03-15. A new drive there
lasts 60 days, and the crew comes every 90. Both are replaced on 04-01, both wear out on 05-30, and
`orders` is lost. `Groups lost` is 0 without moves and 1 with them. With the default faults, each of
seeds 1 to 20 loses a group too. The default run of 90 days comes after both moves and gives no
warning: nothing late, nothing that will be lost, a load of 58%, and fewer risky groups than without
moves.

### Known gaps that could hurt, for the owner to decide
README.md or NOTES.md names each of these. I saw each one happen.

1. **Should the report warn when a new drive can't last until the next visit?** Put a group of 10 GB
   that takes 1,000 GB a day on two new 20 TB drives, with a crew that fits 10 every 30 days.
   `--days 0` shows 19 days of margin, a load of 20%, and nothing late or to be lost. The group is
   lost on day 19, before the second visit, since only drives in service count.
2. **Should an exchange be allowed to overload the crew?** Its test of waiting leaves out the places
   kept for later drives, so the printed calendar can get much worse. In this fleet, with no faults,
   one exchange takes the load from 67% to 124%, and the calendar from no late days to 308
   (`--days 3`). By day 400 `busy` has been lost twice. Without moves, no drive is late.

       {"start": "2027-01-01", "crew": {"every_days": 60, "drives_per_visit": 1},
        "drives": [{"name": "a", "endurance_tb": 300, "written_tb": 150, "capacity_gb": 1000},
                   {"name": "b", "endurance_tb": 100, "written_tb": 80, "capacity_gb": 1000},
                   {"name": "c", "endurance_tb": 100, "written_tb": 80, "capacity_gb": 1000},
                   {"name": "d", "endurance_tb": 30, "capacity_gb": 1000}],
        "groups": [{"name": "busy", "size_gb": 10, "writes_gb_per_day": 500, "on": ["a", "c"]},
                   {"name": "warm", "size_gb": 10, "writes_gb_per_day": 100, "on": ["b", "c"]},
                   {"name": "cold-1", "size_gb": 10, "writes_gb_per_day": 0, "on": ["b", "d"]},
                   {"name": "cold-2", "size_gb": 10, "writes_gb_per_day": 0, "on": ["b", "c"]}]}

3. **A margin that the crew can't afford loses data** (the open question in NOTES.md). Give four new
   drives of 7.1, 30.1, 30.1 and 30.1 TB a one-copy group each, of 1 GB and 100 GB a day, and fit 1
   every 30 days. In 400 days nothing is lost with no margin, and two groups are with 14 days. The
   first day's report lists neither. Keeping the load within 100% isn't wholly in the operator's
   hands, either: in one fleet with a margin of 7, exchanges took it from 72% to 114%.
4. **A stalled move hides a loss** (settled). A group is moving from `a` to `c` when `c` and the
   group's other drive fail. On the morning that `a` wears out, the list leaves that group out, and
   names the one that was coming to `a`, which is lost already. This needs no failure: in 3,000
   random runs with slow copying, 45 had a loss during a move that wasn't listed that morning, some
   after only a load change.
5. **A discard after a failure can delete the last working copy** (settled). It's rare. I had to
   fail the new copy's drive and the group's other one within hours of a late receipt.
6. **A margin as long as the drives' lives is slow.** Ninety days of 300 drives, with daily visits, a
   margin of 365 and two nearly idle drives, took 82 s if the crew could fit them all, and 181 s if
   it fitted one. The other large fleets took 2 to 15 s. Four runs shared the machine.
