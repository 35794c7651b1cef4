// How the operator's surprises take effect, each on its own day.
part of simulation

fn Simulation.surprises_on(self, day: Day) -> List<Surprise> { @surprises.get(day) else [] }

// By day, and then in the file's order.
pub fn Simulation.surprises_so_far(self) -> List<(Day, Surprise)> {
  var past = List<(Day, Surprise)>()
  for day in 0..@today() {
    for surprise in @surprises_on(day) { past.push((day, surprise)) }
  }

  past
}

// Each group has a rate that these surprises give it, or else the one that it had.
spec fn has_loads_of(before: Fleet, after: Fleet, surprises: [Surprise]) -> Bool {
  after.groups.size == before.groups.size and every id, group in after.groups {
    if any surprise in surprises { surprise is :load_changes(changed, _) and changed == id } {
      any surprise in surprises {
        surprise is :load_changes(changed, rate) and changed == id and rate == group.daily_writes
      }
    } else {
      group == before.groups[id]
    }
  }
}

// A node that has stopped is told too, which is the same as learning it when it next runs.
fn Simulation.change_loads(edit self, surprises: [Surprise]) {
  claim has_loads_of(old @fleet, @fleet, surprises)
  claim every each in @nodes { each.has_no_answers_before(@now / hours_per_day) }
  claim fitted(@log) == fitted(old @log)
  claim hides_no_wear(old self, self)
  claim hides_no_loss(old self, self)

  today = @today()
  for edit each in @nodes { each.note_load_change(@fleet, today) }
  for surprise in surprises {
    :load_changes(group, daily_writes) = surprise else continue
    @fleet.groups[group].daily_writes = daily_writes
    @record(none, :surprised(surprise))
  }
}

// These are in the order of the drives, so the order of the file can't change a run.
fn Simulation.failures_today(self) -> List<DriveId> {
  @surprises_on(@today())
    .filter_map(surprise => if surprise is :drive_fails(id) { some(id) } else { none })
    .sorted()
}

fn Simulation.fail_drive(edit self, id: DriveId) {
  // It counts as worn out today, unless it has stopped already, but nothing is written to it.
  claim @machines[id].worn_out_on == ((old @machines)[id].worn_out_on else @now / hours_per_day)
  claim @nodes[id].drive.written() == (old @nodes)[id].drive.written()

  // No other node is told, or stopped.
  claim identical(@network, old @network)
  claim every other in 0..@nodes.size {
    other == id
      or (identical(@nodes[other], (old @nodes)[other])
        and @machines[other] == (old @machines)[other])
  }

  claim hides_no_wear(old self, self)
  claim hides_no_loss(old self, self)

  @record(none, :surprised(:drive_fails(id)))
  if @machines[id].worn_out_on is not none { return }
  @nodes[id].lose_drive()
  @stop_node(id)
}
