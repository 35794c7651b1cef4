// Checks that a run's log tells the truth about its nodes. It sees only what the report can see,
// and keeps its own account of each node.
import ./fleet { DriveId, Hour }
import ./node { Node }
import ./simulation { Entry, Simulation }

data Account { down_since: Hour? = none, is_worn_out: Bool = false }

pub type Observer { max_downtime: Int, accounts: List<Account>, entries_seen: Size = 0 }

pub fn Observer.new(world: Simulation, max_downtime: Int) -> Observer {
  Observer { max_downtime, accounts: List.filled(world.nodes.size, Account {}) }
}

pub fn Observer.is_stopped(self, id: DriveId) -> Bool {
  @accounts[id].down_since is not none or @accounts[id].is_worn_out
}

// Call this after each step of the run.
pub fn Observer.check(edit self, world: Simulation, now: Hour) {
  for entry in world.log[@entries_seen..] { @note(entry) }
  @entries_seen = world.log.size

  for each in world.nodes {
    if @accounts[each.id].down_since is some(hour) { expect now - hour < @max_downtime }
    if @is_stopped(each.id) { expect_only_saved_state(each) }
  }
}

fn Observer.note(edit self, entry: Entry) {
  was_stopped = @is_stopped(entry.drive)
  edit account = @accounts[entry.drive]
  match entry.happening {
    :acted(_) => expect not was_stopped
    :crashed => {
      expect not was_stopped
      account.down_since = entry.hour
    }
    :restarted => {
      expect account.down_since is some(hour) and hour < entry.hour
      account.down_since = none
    }
    :wore_out => account.is_worn_out = true
    :replaced(_, _) => account.is_worn_out = false
    :lost(_) => {}
  }
}

fn expect_only_saved_state(stopped: Node) {
  expect stopped.drive.replicas.all(replica => replica.filled == replica.synced)
  is_proposing = stopped.engaged_in()?.proposer == stopped.id and stopped.move() is none
  expect not is_proposing
}
