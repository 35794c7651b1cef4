// How far apart the drives that hold the same group will wear out. Every function here takes the
// `wanted` separation in days, and each drive's forecast in `wear_outs`.
import ./fleet { Day, DriveId, GroupId, Interval }
import ./forecast { Layout }

spec fn are_close(a: Day?, b: Day?, wanted: Int) -> Bool {
  a is some(x) and b is some(y) and x - y < wanted and y - x < wanted
}

spec fn squared_miss(a: Day?, b: Day?, wanted: Int) -> Int {
  (some(x), some(y)) = (a, b) else return 0
  gap = if x < y { y - x } else { x - y }
  if gap < wanted { (wanted - gap) * (wanted - gap) } else { 0 }
}

// The misses between the copy at position `i` and each one before it.
spec fn misses_of_copy(holders: [DriveId], i: Int, wear_outs: [Day?], wanted: Int) -> Int {
  drive = holders.get(i) else return 0
  holders[..i].sum(
    other => squared_miss(wear_outs.get(drive) else none, wear_outs.get(other) else none, wanted)
  )
}

// Each pair of a group's copies counts once.
spec fn misses_of_group(holders: [DriveId], wear_outs: [Day?], wanted: Int) -> Int {
  range_list(0, holders.size).sum(i => misses_of_copy(holders, i, wear_outs, wanted))
}

// Squaring makes two copies that fail together count for more than several near misses.
fn pair_shortfall(a: Day?, b: Day?, wanted: Interval) -> Int {
  claim result == squared_miss(a, b, wanted)
  claim result >= 0
  claim (result > 0) == are_close(a, b, wanted)

  (some(x), some(y)) = (a, b) else return 0
  missing = max(wanted - (x - y).abs(), 0)
  missing * missing
}

// Moving two close dates apart always lowers the shortfall.
pub proof fn wider_is_better(day: Day, near: Day, far: Day, wanted: Interval) {
  require are_close(day, near, wanted), (near - day).abs() < (far - day).abs()
  claim pair_shortfall(day, far, wanted) < pair_shortfall(day, near, wanted)
}

pub fn group_shortfall(holders: [DriveId], wear_outs: [Day?], wanted: Interval) -> Int {
  claim result == misses_of_group(holders, wear_outs, wanted)

  var total = 0
  for i, a in holders {
    invariant total == range_list(0, i).sum(k => misses_of_copy(holders, k, wear_outs, wanted))

    spec start = total
    for j, b in holders[..i] {
      invariant total
        == start + holders[..j].sum(
          other => squared_miss(wear_outs.get(a) else none, wear_outs.get(other) else none, wanted)
        )

      total += pair_shortfall(wear_outs[a], wear_outs[b], wanted)
    }
  }

  total
}

// The part of a group's shortfall that's from pairs with drive `a` or drive `b` in them.
pub fn shortfall_around(
  a: DriveId,
  b: DriveId,
  holders: [DriveId],
  wear_outs: [Day?],
  wanted: Interval,
) -> Int {
  has_a = holders.has(a)
  has_b = holders.has(b)
  var total = 0
  for other in holders {
    if has_a and other != a {
      total += pair_shortfall(wear_outs[a], wear_outs[other], wanted)
    }

    if has_b and other != a and other != b {
      total += pair_shortfall(wear_outs[b], wear_outs[other], wanted)
    }
  }

  total
}

// The measure that an exchange has to lower. It's 0 once all copies are far enough apart.
pub fn shortfall(layout: Layout, wanted: Interval) -> Int {
  claim if layout.wear_outs() returns days {
    result == layout.holders.sum(holders => misses_of_group(holders, days, wanted))
  }

  wear_outs = layout.wear_outs()
  layout.holders.sum(holders => group_shortfall(holders, wear_outs, wanted))
}

spec fn can_fail_together(holders: [DriveId], wear_outs: [Day?], wanted: Int) -> Bool {
  any i in 0..holders.size {
    any j in 0..i {
      are_close(wear_outs[holders[i]], wear_outs[holders[j]], wanted)
    }
  }
}

// A group with one copy is risky too, though no exchange can help it.
fn is_risky(holders: [DriveId], wear_outs: [Day?], wanted: Interval) -> Bool {
  proved require every drive in holders { drive < wear_outs.size }
  claim result == (holders.size < 2 or can_fail_together(holders, wear_outs, wanted))

  for i in 0..holders.size {
    for j in 0..i {
      if pair_shortfall(wear_outs[holders[i]], wear_outs[holders[j]], wanted) > 0 { return true }
    }
  }

  holders.size < 2
}

pub fn risky_groups(
  holders: [List<DriveId>],
  wear_outs: [Day?],
  wanted: Interval,
) -> List<GroupId> {
  require every drives in holders {
    every drive in drives { drive < wear_outs.size }
  }

  claim every group, drives in holders {
    result.has(group) == (drives.size < 2 or can_fail_together(drives, wear_outs, wanted))
  }

  var risky = List<GroupId>()
  for group, drives in holders {
    if is_risky(drives, wear_outs, wanted) { risky.push(group) }
  }

  risky
}

// The days between the two copies that wear out closest together, if two ever do.
pub fn closest_gap(holders: [DriveId], wear_outs: [Day?]) -> Int? {
  days = holders.filter_map(drive => wear_outs[drive]).sorted()
  if days.size < 2 { return none }
  List.filled_by(days.size - 1, i => days[i + 1] - days[i]).min()
}
