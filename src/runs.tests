// Runs a fleet for the other tests, and reads what happened from its log.
import ./exchange { Approval }
import ./fleet { Day, Days, DriveId, Fleet, GroupId }
import ./samples { calm }
import ./separation
import ./simulation { Entry, Faults, Simulation }
import ./surprise { Surprise, Surprises }

pub fn after_days(
  days: Days,
  take fleet: Fleet,
  faults: Faults = calm,
  seed: Int = 1,
  surprises: [(Day, Surprise)] = [],
) -> Simulation {
  var by_day: Surprises = Map()
  for (day, surprise) in surprises { by_day.get_or_insert(day, []).push(surprise) }
  var simulation = Simulation(fleet, faults, seed, by_day)
  simulation.run(days)
  simulation
}

pub fn shortfall_of(run: Simulation) -> Int {
  outlook = run.outlook()
  wanted = run.fleet.separation_days
  outlook.holders().sum(drives => separation.group_shortfall(drives, outlook.wear_outs, wanted))
}

pub fn approvals_in(run: Simulation) -> List<Approval> {
  run.log.filter_map(entry => if entry.happening is :acted(:approved(it)) {
    some(it)
  } else {
    none
  })
}

pub fn replacements_in(run: Simulation) -> List<(Day, DriveId)> {
  run.log.filter_map(entry => {
    if entry.happening is :replaced(_, _) { some((entry.hour / 24, try entry.drive)) } else { none }
  })
}

// The drives that wore out, and the groups that were lost.
pub fn failures_in(run: Simulation) -> List<Entry> {
  run.log.filter(entry => entry.happening is :wore_out | :lost(_))
}

pub fn losses_in(run: Simulation) -> Int { run.log.count(entry => entry.happening is :lost(_)) }

pub fn has_moved(run: Simulation, id: GroupId) -> Bool {
  run.log.any(entry => entry.happening == :acted(:stored(id)))
}
