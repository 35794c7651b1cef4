// How a node avoids exchanges that would wait for a drive that has gone silent.
//
// An exchange needs an answer from every drive that shares a group with either side. An offer that
// would wait for one isn't harmless, since it ties up both sides, and so their neighbors too.
part of node

// How long a drive has to go unheard. This can't be longer than a proposer's patience, or a drive
// that let a whole proposal go unanswered wouldn't count as silent.
const silence_hours = patience_hours

// Missed reports alone may just be a bad network, which asking every hour gets through. So they
// only count once an offer has come to nothing, and then until the drive's next report.
fn Node.is_silent(self, other: DriveId) -> Bool {
  other != @id and @gave_up_at - @contacts[other].heard_at >= silence_hours
}

// The drives that this node could exchange with, without waiting for a silent one.
fn Node.possible_partners(self, fleet: Fleet) -> List<DriveId> {
  var others: List<DriveId> = List.filled_by(@readings.size, id => id)
  others.retain(id => id != @id)
  if not others.any(other => @is_silent(other)) { return others }

  blocked = @blocked_groups(fleet)
  if @readings[@id].groups.any(group => blocked[group]) { return [] }
  others.filter(other => not @readings[other].groups.any(group => blocked[group]))
}

// For each group, whether it has a copy whose drive can't be counted on to say that it's free.
fn Node.blocked_groups(self, fleet: Fleet) -> List<Bool> {
  var blocked = List.filled(fleet.groups.size, false), known = List.filled(fleet.groups.size, 0)
  for holder, reading in @readings {
    // A drive that's bound to a silent one won't be free until that one is back.
    would_wait = @is_silent(holder) or (@contacts[holder].bound_to is some(it) and @is_silent(it))
    for group in reading.groups {
      known[group] += 1
      if would_wait { blocked[group] = true }
    }
  }

  // A copy that isn't known of may be on a silent drive too.
  for id, group in fleet.groups {
    if known[id] < group.copies() { blocked[id] = true }
  }

  blocked
}
