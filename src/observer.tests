// Checks that a run's log tells the truth about its nodes. It sees only what the report can see,
// and keeps its own account of each node.
import ./fleet { DriveId, GroupId, Hour }
import ./node { Node }
import ./simulation { Entry, Simulation }

data Account { down_since: Hour? = none, is_worn_out: Bool = false }

pub type Observer {
  max_downtime: Int,
  accounts: List<Account>,
  is_lost: List<Bool>,  // for each group, whether it has been logged as lost and not yet restored
  entries_seen: Size = 0,
}

pub fn Observer.new(world: Simulation, max_downtime: Int) -> Observer {
  Observer {
    max_downtime,
    accounts: List.filled(world.nodes.size, Account {}),
    is_lost: List.filled(world.fleet.groups.size, false),
  }
}

pub fn Observer.is_stopped(self, id: DriveId) -> Bool {
  @accounts[id].down_since is not none or @accounts[id].is_worn_out
}

// Call this after each step of the run.
pub fn Observer.check(edit self, world: Simulation, now: Hour) {
  for entry in world.log[@entries_seen..] { @note(world, entry) }
  @entries_seen = world.log.size

  for each in world.nodes {
    if @accounts[each.id].down_since is some(hour) { expect now - hour < @max_downtime }
    if @is_stopped(each.id) { expect_only_saved_state(each) }
    expect @accounts[each.id].is_worn_out == (each.drive.left() <= 0)
  }

  for group, is_lost in @is_lost {
    expect is_lost
      == not world.nodes.any(each => each.drive.left() > 0 and holds_whole(each, group))
  }
}

fn Observer.note(edit self, world: Simulation, entry: Entry) {
  expect (entry.drive is none) == (entry.happening is :surprised(_))
  if entry.happening is :surprised(:drive_fails(id)) { @accounts[id].is_worn_out = true }
  id = entry.drive else return
  was_stopped = @is_stopped(id)
  edit account = @accounts[id]
  match entry.happening {
    :surprised(_) => {}
    :acted(event) => {
      expect not was_stopped

      // A last chunk can arrive after the drive that sent it has stopped.
      if event is :stored(group) { @is_lost[group] = false }
    }
    :crashed => {
      expect not was_stopped
      account.down_since = entry.hour
    }
    :restarted => {
      expect account.down_since is some(hour) and hour < entry.hour
      account.down_since = none
    }
    :wore_out => {
      expect not account.is_worn_out
      account.is_worn_out = true
    }
    :replaced(_, _) => {
      account.is_worn_out = false
      for group in 0..@is_lost.size {
        if holds_whole(world.nodes[id], group) { @is_lost[group] = false }
      }
    }
    :lost(group) => {
      expect not @is_lost[group]
      @is_lost[group] = true
    }
  }
}

fn holds_whole(holder: Node, group: GroupId) -> Bool {
  holder.drive.replicas.any(replica => replica.group == group and replica.filled == replica.size)
}

fn expect_only_saved_state(stopped: Node) {
  expect stopped.drive.replicas.all(replica => replica.filled == replica.synced)
  is_proposing = stopped.engaged_in()?.proposer == stopped.id and stopped.move() is none
  expect not is_proposing
}
