# Notes

## Open questions
SPEC.md is a brief, so these were decided here. The owner may want other answers.

- **What is "separation"?** Any two drives that hold the same group should wear out at least
  `separation_days` apart. The fleet's *shortfall* adds up the square of the days that each such
  pair is short, and an exchange has to lower it. An exchange may narrow the gap of a group
  that's already risky, to widen others by more, but may not make a safe group risky.
- **What is "a schedule people can meet"?** The crew comes at a fixed interval and fits a fixed
  number of drives. The calendar brings drives forward when a visit is full, and an exchange may
  not add to the days that worn-out drives are forecast to wait.
- **How many drives has a node?** One, so copies on distinct drives are on distinct nodes too.

## Rules that must always hold
1. Every byte written to a drive counts toward its wear, including what's written to move data.
2. No exchange starts unless it improves the forecast separation after its own wear is counted,
   however stale the report that suggested it.
3. A move never leaves data with fewer whole copies than it needs, or with two on one drive,
   whatever crashes and whatever the network loses, repeats or delays.
4. No drive is given more data than it has room for.
5. The calendar never asks more of a visit than the crew can fit, and says so when a drive will be
   late.
6. Every group whose copies will wear out too close together is reported.
