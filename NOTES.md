# Notes

## Rules that must always hold
1. Every byte written to a drive counts toward its wear, including what's written to move data.
   Clients' writes count at the rate in force on their day.
2. No exchange starts unless it improves the forecast separation after its own wear is counted,
   however stale the report that suggested it. It's judged at the rates in force when it's approved.
3. A move never leaves data with fewer whole copies than it needs, or with two on one drive,
   whatever crashes, fails or changes, and whatever the network loses, repeats or delays.
4. No drive is given more data than it has room for.
5. The calendar never asks more of a visit than the crew can fit, and says so when a drive will be
   late.
6. Every group whose copies will wear out too close together is reported.
7. Every group that the printed calendar will lose is listed, and no other.
8. No exchange is approved that, on the reports it's judged by, raises the number of groups that
   will be lost.
9. Nothing foresees a surprise. A run that ends before one prints exactly what it would without it,
   log included.
10. A margin changes when a drive is replaced, and never the day on which it's forecast to wear out.
11. Each drive gets the last visit that's in time for its margin, if there's one that has room.
12. No exchange shortens a new drive's life to less than the time between visits.
13. Every short-lived node is listed, and no other.
14. A move that nothing holds up gives no drive a wrong date, and hides no coming loss, with one
    exception. A group that's cut off counts on its old drive even if the crew will come in time, so
    a later loss on its new drive may be listed only from that replacement on.

## Other rules
### Wear
- A day's writes land at its end, on every copy, whole or not. A node that's down is charged for
  them as if it had caught up.
- A drive wears out when its writes reach its endurance, so an idle one never does. Its node then
  stops until the crew comes. That isn't a move, so it can leave a group short of working copies.
- A loss stands even if a late chunk then completes a copy that was moving.
- A replacement is the same model, and is filled at once, which wears it. An unfinished copy carries
  on from where it was, and writing that part again is extra wear from moving. Filling it with whole
  copies, even a spare one, isn't.
- A crash loses a node's proposal and the last chunk of an unfinished copy, which is written and
  counted again. A node's own records survive, and aren't kept on the drive that wears.

### The crew
- The crew comes at the start of a day, so a visit on the day of an approval is already over.
- When a visit is full, the oldest drives are brought forward, going by how many days of their
  node's writes they've had, whatever the margin. One whose node will be idle after its move counts
  as the oldest.
- The places kept for later drives aren't printed. A node whose new drives can't keep the margin
  until the next visit has one place kept at each visit, and no more.
- For the crew's load, a node needs a drive at every Nth visit, where N is the most visits ahead
  that would still give a newly filled drive its margin, and at least 1. A node with no writes needs
  none. The load is the sum of 1/N, divided by `drives_per_visit`, and half a percent is rounded up.

### Finding an exchange
- Each day a node weighs up to 400 exchanges, and fully judges at least the best 32, or all of them
  if the fleet has no more than 80 drives and groups together. If none would be approved, it tries
  as many again, going through all its exchanges in order from where it last stopped. So those that
  would be refused never hide one that wouldn't, though a large fleet may take more days to find it.
- A node offers only an exchange that it would approve on the reports that it has.
- A node waits 30 days before it offers a replica that has just arrived, though a partner may ask
  for it sooner.
- When an offer comes to nothing, each side takes the drives that it has had no new report from for
  48 hours as silent, until they next report. It passes over just the exchanges that need an answer
  from a silent drive, or from one that's bound to it by a promise or a move. Any copy that it can't
  account for is taken to be on a silent drive, if there is one.

### Approving an exchange
- It needs an answer from every drive that shares a group with either side. Its effect on the crew
  is judged by those answers, and the latest reports from the rest. A drive that fails after it has
  answered, or during the move, is bad luck.
- A proposal is given up after 48 hours. An answer doesn't count after a load change, or after the
  day of a visit has begun, even a missed one, since nodes aren't told of that.
- The two replicas have different write rates. Each drive needs room for both at once, and has to
  outlast the move.
- Its planned cost is the copy, plus doubled writes for the whole days that copying should take. It
  also has to be a gain at its expected cost, where each replica's doubled writes stop once that
  replica is copied, and `--log` gives that gain. So that nodes never burn a drive just to shift its
  date, it has to be a gain with the copy alone and with no cost at all too.
- It may narrow the gap of a group that's already risky, to widen others by more. A node that's
  short-lived already may stay so, if it doesn't lose a day of its life.
- Its losses are counted at both its planned and its expected cost, by the calendar that the node's
  reports give from tomorrow, with its places for later drives. Only the number matters, so it may
  lose one group to save another. The log gives this as the reason only if there's no other.

### During a move
- An approved move is never called off, and waits as long as it must.
- A node's own reports take its move as finished, with the rest of its copying charged.
- New drives are forecast with every move finished, for the short-lived nodes, the crew's load and
  the places kept for later drives.
- If a chunk wears a drive out in the very hour of the last one that it's to send, its group counts
  as cut off, though the two may come in either order.

### Surprises, the file and the report
- After a load change, a node takes each report that it has as written to at the old rates until
  that day, and at the new ones from then on. A report from before the change that arrives after it
  is ignored, as if it were lost. An entry that repeats a group's rate still counts as a change.
- In `--log`, a surprise has the same words as in the report, at 00:00, or at 23:00 for a failure.
  A drive that fails gets no line for wearing out.
- A drive with no endurance left, or with more data than fits, is refused in the fleet file.
- A node whose data alone would use up a new drive is short-lived, at 0 days, even if it's idle.
- A date after the year 9999 is printed as a day's number.
