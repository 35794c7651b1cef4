// How the clients' writes wear the drives, and what's lost or exposed when one is used up.
part of simulation

spec fn daily_writes_to(fleet: Fleet, replicas: [Replica]) -> Int {
  replicas.sum(replica => fleet.groups.get(replica.group)?.daily_writes else 0)
}

// A drive that works takes a day's writes to each replica on it, whole or not.
spec fn Simulation.written_by_tomorrow(self, id: Int) -> Int {
  machine = @machines.get(id) else return 0
  held = @nodes[id].drive
  held.written()
    + if machine.worn_out_on is none { daily_writes_to(@fleet, held.replicas) } else { 0 }
}

// A node that's down would catch up when it restarts, so its drive is charged all the same.
fn Simulation.write_days_data(edit self) {
  claim every id, each in @nodes { each.drive.written() == (old self).written_by_tomorrow(id) }
  claim hides_no_wear(old self, self)
  claim hides_no_loss(old self, self)

  for id in 0..@nodes.size {
    // The drives so far have been charged, and the rest are untouched.
    invariant every done in 0..id {
      @nodes[done].drive.written() == (old self).written_by_tomorrow(done)
    }

    invariant every rest in id..@nodes.size {
      identical(@nodes[rest], (old @nodes)[rest]) and @machines[rest] == (old @machines)[rest]
    }

    if @machines[id].worn_out_on is not none { continue }
    spec start = self
    for at, replica in copy @nodes[id].drive.replicas {
      invariant @nodes[id].drive.written()
        == start.nodes[id].drive.written()
          + daily_writes_to(@fleet, start.nodes[id].drive.replicas[..at])

      is_spare_copy = @is_spare_copy(id, replica)
      @nodes[id].take_writes(@fleet.groups[replica.group].daily_writes, is_spare_copy)
    }

    @notice_wear(id)
  }
}

// While a group moves, its spare copy is the new one until that's whole, and then the old one.
fn Simulation.is_spare_copy(self, id: DriveId, replica: Replica) -> Bool {
  move = @nodes[id].move() else return false
  if replica.group != move.gives { return not replica.is_whole() }
  @nodes[move.partner].has_stored(move.ticket)
}

// A node stops when its drive wears out, until the crew fits another.
fn Simulation.notice_wear(edit self, id: DriveId) {
  claim (@machines[id].worn_out_on is not none)
    == ((old @machines)[id].worn_out_on is not none or @nodes[id].drive.is_used_up())
  claim @nodes[id].drive.is_used_up() == (old @nodes)[id].drive.is_used_up()
  claim @nodes[id].drive.written() == (old @nodes)[id].drive.written()
  claim fitted(@log) == fitted(old @log)
  claim @nodes.size == old @nodes.size
  claim every other in 0..@nodes.size {
    other == id
      or (identical(@nodes[other], (old @nodes)[other])
        and @machines[other] == (old @machines)[other])
  }

  claim hides_no_loss(old self, self)

  if @machines[id].worn_out_on is not none or not @nodes[id].drive.is_worn_out() { return }
  @record(id, :wore_out)
  @stop_node(id)
}

fn Simulation.stop_node(edit self, id: DriveId) {
  claim hides_no_loss(old self, self)

  @nodes[id].crash()
  @machines[id].worn_out_on = @today()
  replicas = copy @nodes[id].drive.replicas
  for at, replica in replicas {
    // Only the groups that are still to be looked at can have been lost without a word.
    invariant every group: GroupId {
      if (old self).is_kept_or_logged(group) {
        @is_kept_or_logged(group)
          or any rest in replicas[at..] { rest.group == group and rest.is_whole() }
      }
    }

    if replica.is_whole() { @notice_loss(id, replica.group) }
  }
}

fn Simulation.notice_loss(edit self, id: DriveId, group: GroupId) {
  claim @is_kept_or_logged(group)
  claim if @has_working_copy(group) { @log == old @log }
  claim fitted(@log) == fitted(old @log)
  claim (old @log).is_prefix_of(@log)

  survives = @nodes.any(each => {
    each.drive.has_whole(group) and @machines[each.id].worn_out_on is none
  })

  if not survives { @record(id, :lost(group)) }
}

// A node that has only crashed has a working drive.
spec fn Simulation.working_copies(self, group: Int, drives: Int) -> Int {
  range_list(0, drives).count(id => {
    @machines.get(id)?.worn_out_on is none
      and @nodes.get(id) is some(each)
      and any replica in each.drive.replicas {
        replica.group == group and replica.filled == replica.size
      }
  })
}

spec fn Simulation.is_exposed(self, id: Int) -> Bool {
  @fleet.groups.get(id) is some(group)
    and group.first_holders.size >= 2
    and @working_copies(id, @nodes.size) < 2
}

// How many groups need two copies or more, and have fewer than two whole ones on working drives.
fn Simulation.exposed_groups(self) -> Int {
  claim result == range_list(0, @fleet.groups.size).count(id => @is_exposed(id))

  var copies = List.filled(@fleet.groups.size, 0)
  for id, each in @nodes {
    invariant every group, count in copies { count == @working_copies(group, id) }

    if @machines[id].worn_out_on is not none { continue }
    spec before = copies
    for at, replica in each.drive.replicas {
      invariant every group, count in copies {
        count
          == before[group]
            + if any done in each.drive.replicas[..at] {
              done.group == group and done.filled == done.size
            } {
              1
            } else {
              0
            }
      }

      if replica.is_whole() { copies[replica.group] += 1 }
    }
  }

  var exposed = 0
  for id, group in @fleet.groups {
    if group.copies() >= 2 and copies[id] < 2 { exposed += 1 }
  }

  exposed
}
