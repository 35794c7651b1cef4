# Notes

## Rules that must always hold
1. Every byte written to a drive counts toward its wear, including what's written to move data.
   Clients' writes count at the rate in force on their day.
2. No exchange starts unless it improves the forecast separation after its own wear is counted,
   however stale the report that suggested it. It's judged at the rates in force when it's approved.
3. A move never leaves data with fewer whole copies than it needs, or with two on one drive,
   whatever crashes, fails or changes, and whatever the network loses, repeats or delays.
4. No drive is given more data than it has room for.
5. The calendar never asks more of a visit than the crew can fit, and says so when a drive will be
   late.
6. Every group whose copies will wear out too close together is reported.
7. Every group that the printed calendar will lose is listed, and no other.
8. No exchange is approved that, on the reports it's judged by, raises the number of groups that
   will be lost.
9. Nothing foresees a surprise. A run that ends before one prints exactly what it would without it,
   log included.
10. A margin changes when a drive is replaced, and never the day on which it's forecast to wear out.
11. A margin of 0 is the same as none: each drive gets the last visit that's in time and has room.
12. No exchange shortens a new drive's life to less than the time between visits.
13. Every short-lived node is listed, and no other.
14. A move that nothing holds up gives no drive a wrong date, and hides no coming loss, with one
    exception. A group that's cut off counts on its old drive even if the crew will come in time, so
    a later loss on its new drive may be listed only from that replacement on.

## Other rules
### Settled by the owner
- **Separation.** Any two drives that hold the same group should wear out at least
  `separation_days` apart. The fleet's *shortfall* adds up the square of the days that each such
  pair is short, and an exchange has to lower it. An exchange may narrow the gap of a group
  that's already risky, to widen others by more, but may not make a safe group risky.
- **The crew's visits are fixed.** It comes at a fixed interval and fits a fixed number of drives.
  The calendar brings drives forward when a visit is full, and an exchange may not add to the days
  that worn-out drives are forecast to wait.
- **The crew's margin.** Each drive gets the last visit that has room and is at least `margin_days`
  before it wears out, and so does each place that's kept for a later drive. One that no visit can
  give the margin is fitted at the very next. The report's dates, margins and unused days go by the
  day that a drive really wears out, and the crew's load by the visits that give it its margin.
- **The margin stays as the operator set it,** even when it takes the crew's load over 100%. Drives
  can then be late that would have been in time, and the look-ahead is often wrong.
- **A node is short-lived** if a new drive in it, once filled, would wear out fewer than
  `every_days` days after it's fitted, at its forecast writes. The margin plays no part. No exchange
  is offered or approved that leaves either node short-lived with a shorter life than before,
  whatever it gains.
- **Exchanges that would be refused never hide one that would be approved,** however many there are,
  though a large fleet may take more days to find it.
- **A move's cost has no safety margin.** Faults can make it more than was planned, which can take
  away its gain. It can also wear out a drive just before its visit, and even lose a group.
- **A node has one drive,** so copies on distinct drives are on distinct nodes too.
- **A node that's down holds up its neighbors.** No exchange is approved without an answer from
  every drive that shares a group with either side, and an approved move waits as long as it must.
  Where every drive shares data with every other, one dead node stops all staggering. But a silent
  drive blocks only the exchanges that need its answer, and takes part again once it's back.
- **The look-ahead is approximate.** The calendar keeps places for up to ten years of later drives,
  as if each were fitted just in time for its margin. One that's fitted sooner is due again sooner,
  so a busy crew can still be late where an earlier calendar said it wouldn't. An approval adds up
  the days of waiting for the drives in service alone, so such a crew can also be late more often
  with moves than without. The report compares the two.
- **Two unrelated exchanges may count on the same place at a visit.** The effect on the crew is
  judged with current reports from the drives that share data, and the latest ones known from the
  rest.
- **Refilling a whole spare copy isn't extra wear,** when a drive is replaced in the middle of a
  move.
- **During a move,** the report gives each drive the day on which it will really wear out if nothing
  holds the move up. If a drive wears out, or already has, before the group that's leaving it is
  wholly copied, that group counts as still on it, and not on the new drive, among the risky groups
  and those that will be lost. The new drive is still charged for it.
- **Any other stalled move is taken as finished,** so the copy that's leaving doesn't count as one
  of its group's, even for the list of groups that will be lost.
- **A load change** holds from the start of its day, before the crew comes. Every node learns it
  without a message, and an answer from before it doesn't count after it. An approved move is never
  called off.
- **A drive that fails** stops at the end of its day, after its writes, and counts as having worn
  out then, though nothing extra is written to it. Other nodes aren't told, so a failure after it
  has answered a proposal, or during a move, is bad luck.
- **A failure between a receipt and its discard is bad luck** too. The discard goes ahead, which
  leaves the group a working copy short until the crew comes, or lost if that was its last.
- **A missed visit** fits nothing, and later visits keep their dates and their size.

### Decided here
- A day's writes land at its end, on every copy, whole or not. A node that's down is charged for
  them as if it had caught up.
- After a load change, a node takes each report that it has as written to at the old rates until
  that day, and at the new ones from then on. A report from before the change that arrives after it
  is ignored, as if it were lost. An entry that repeats a group's rate still counts as a change.
- Nodes aren't told of a missed visit, so they ask for their answers again as after any other.
- In `--log`, a surprise has the same words as in the report, at 00:00, or at 23:00 for a failure.
  A drive that fails gets no line for wearing out.
- A drive wears out when its writes reach its endurance. Its node then stops until the crew comes.
  That's a failure and not a planned move, so it can leave a group short of working copies.
- If every copy of a group wears out, it's reported as lost, and the run carries on as if it were
  restored from a backup. That stands even if a late chunk then completes a copy that was moving.
- The crew comes at the start of a day. When a visit is full, the oldest drives are brought forward,
  going by how many days of their node's writes they've had. One whose node will be idle after its
  move counts as the oldest. The places kept for later drives aren't printed.
- If more drives are too near their end for the margin than the next visit can fit, rule 5 comes
  first. They take the soonest places, in order of wearing out.
- A node whose new drives can't keep the margin until the next visit has one place kept at each
  visit, and no more.
- A drive that's short of its margin isn't late, so an exchange may leave one short.
- A replacement is the same model, and is filled at once, which wears it. An unfinished copy carries
  on from where it was, and writing that part again is extra wear from moving. The rest isn't.
- The two replicas in an exchange have different write rates. Each drive needs room for both at
  once, and has to outlast the move.
- An exchange's planned cost is the copy, plus doubled writes for the whole days that copying
  should take. It also has to be a gain at its expected cost, where each replica's doubled writes
  stop once that replica is copied, and `--log` gives that gain. So that nodes never burn a drive
  just to shift its date, it has to be a gain with the copy alone and with no cost at all too.
- A visit on the day of an approval is already over. Whatever it saves elsewhere, an exchange may
  not bring either drive's end forward to before the next visit.
- An exchange's losses are counted at both its planned and its expected cost, by the calendar that
  the node's reports give from tomorrow, with its places for later drives. Only the number matters,
  so an exchange may lose one group to save another. It's the last condition to be checked, so the
  log gives it as the reason only if every other one is met.
- Each day a node weighs up to 400 exchanges, and fully judges at least the best 32, or all of them
  if the fleet has no more than 80 drives and groups together. If none would be approved, it tries
  as many again, going through all its exchanges in order from where it last stopped.
- A node waits 30 days before it offers a replica that has just arrived, though a partner may ask
  for it sooner.
- A proposal is given up after 48 hours, and answers from before a crew's visit don't count after it.
- When an offer comes to nothing, each side takes the drives that it has had no new report from for
  48 hours as silent, until they next report. It offers no exchange that needs an answer from a
  silent drive, or from one that's bound to it by a promise or a move. Any copy that it can't
  account for is taken to be on a silent drive, if there is one.
- A crash loses a node's proposal and the last chunk of an unfinished copy, which is written and
  counted again. A node's own records survive, and aren't kept on the drive that wears.
- A node's own reports take its move as finished, with the rest of its copying charged.
- New drives are forecast with every move finished, for the short-lived nodes, the crew's load and
  the places kept for later drives.
- If a chunk wears a drive out in the very hour of the last one that it's to send, its group counts
  as not wholly copied, though the two may come in either order.
- A crew's load that's exactly halfway between two whole percents is rounded up.
- A group with one copy is always risky. A drive that nothing writes to never wears out.
- A node whose data alone would use up a new drive is short-lived, at 0 days, even if it's idle.
- A drive with no endurance left, or with more data than fits, is refused in the fleet file.
- A date after the year 9999 is printed as a day's number.
