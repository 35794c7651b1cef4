# Reviews

## 2027-01-09, after the margin was added
One bug, and six known gaps for the owner.

**Tried, and found right.** 6,000 random fleets, with and without margins and surprises, against a
separate model of the dates, visits, losses, exposed days and crew's load when nothing moves. With
moves and heavy faults, none of those panicked, nor did 3,000 more. Also odd values of
`margin_days`, files that are cut short, empty or doubled, odd names, the year 9999, the extremes of
the options, a century's run, and fleets of up to 300 drives or 8,192 groups.

### Bug: staggering loses a group that was safe, with no faults and a crew with places to spare
    {"start": "2027-01-01", "crew": {"every_days": 90, "drives_per_visit": 4},
     "drives": [{"name": "a", "endurance_tb": 60, "written_tb": 48, "capacity_gb": 1000},
                {"name": "b", "endurance_tb": 30, "written_tb": 15, "capacity_gb": 1000},
                {"name": "c", "endurance_tb": 30, "capacity_gb": 1000},
                {"name": "d", "endurance_tb": 60, "written_tb": 30, "capacity_gb": 1000}],
     "groups": [{"name": "orders", "size_gb": 10, "writes_gb_per_day": 500, "on": ["a", "d"]},
                {"name": "photos", "size_gb": 10, "writes_gb_per_day": 0, "on": ["b", "c"]},
                {"name": "mail", "size_gb": 10, "writes_gb_per_day": 100, "on": ["a", "d"]}]}

Run it with `--days 180 --log --lost 0 --repeated 0 --late 0 --crashes 0`.

**The right answer** is that nothing is lost. Without moves no drive is ever late, and the crew can
fit every drive at every visit. README.md says that with no faults a move "wears out no drive if the
crew can fit every drive at once". Rule 8 is met to the letter, since only drives in service count,
but no owner would want these moves.

**The program** moves both copies of `orders` to `b` and `c`, on 03-10 and 03-15. A new drive there
lasts 60 days, and the crew comes every 90. Both are replaced on 04-01, both wear out on 05-30, and
`orders` is lost. `Groups lost` is 0 without moves and 1 with them. With the default faults, each of
seeds 1 to 20 loses a group too. The default run of 90 days comes after both moves and gives no
warning: nothing late, nothing that will be lost, a load of 58%, and fewer risky groups than without
moves.

### Known gaps that could hurt, for the owner to decide
README.md or NOTES.md names each of these. I saw each one happen.

1. **Should the report warn when a new drive can't last until the next visit?** Put a group of 10 GB
   that takes 1,000 GB a day on two new 20 TB drives, with a crew that fits 10 every 30 days.
   `--days 0` shows 19 days of margin, a load of 20%, and nothing late or to be lost. The group is
   lost on day 19, before the second visit, since only drives in service count.
2. **Should an exchange be allowed to overload the crew?** Its test of waiting leaves out the places
   kept for later drives, so the printed calendar can get much worse. In this fleet, with no faults,
   one exchange takes the load from 67% to 124%, and the calendar from no late days to 308
   (`--days 3`). By day 400 `busy` has been lost twice. Without moves, no drive is late.

       {"start": "2027-01-01", "crew": {"every_days": 60, "drives_per_visit": 1},
        "drives": [{"name": "a", "endurance_tb": 300, "written_tb": 150, "capacity_gb": 1000},
                   {"name": "b", "endurance_tb": 100, "written_tb": 80, "capacity_gb": 1000},
                   {"name": "c", "endurance_tb": 100, "written_tb": 80, "capacity_gb": 1000},
                   {"name": "d", "endurance_tb": 30, "capacity_gb": 1000}],
        "groups": [{"name": "busy", "size_gb": 10, "writes_gb_per_day": 500, "on": ["a", "c"]},
                   {"name": "warm", "size_gb": 10, "writes_gb_per_day": 100, "on": ["b", "c"]},
                   {"name": "cold-1", "size_gb": 10, "writes_gb_per_day": 0, "on": ["b", "d"]},
                   {"name": "cold-2", "size_gb": 10, "writes_gb_per_day": 0, "on": ["b", "c"]}]}

3. **A margin that the crew can't afford loses data** (the open question in NOTES.md). Give four new
   drives of 7.1, 30.1, 30.1 and 30.1 TB a one-copy group each, of 1 GB and 100 GB a day, and fit 1
   every 30 days. In 400 days nothing is lost with no margin, and two groups are with 14 days. The
   first day's report lists neither. Keeping the load within 100% isn't wholly in the operator's
   hands, either: in one fleet with a margin of 7, exchanges took it from 72% to 114%.
4. **A stalled move hides a loss** (settled). A group is moving from `a` to `c` when `c` and the
   group's other drive fail. On the morning that `a` wears out, the list leaves that group out, and
   names the one that was coming to `a`, which is lost already. This needs no failure: in 3,000
   random runs with slow copying, 45 had a loss during a move that wasn't listed that morning, some
   after only a load change.
5. **A discard after a failure can delete the last working copy** (settled). It's rare. I had to
   fail the new copy's drive and the group's other one within hours of a late receipt.
6. **A margin as long as the drives' lives is slow.** Ninety days of 300 drives, with daily visits, a
   margin of 365 and two nearly idle drives, took 82 s if the crew could fit them all, and 181 s if
   it fitted one. The other large fleets took 2 to 15 s. Four runs shared the machine.
