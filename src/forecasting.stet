// What will become of the fleet, going by the true state of every node. Nothing here changes a run.
part of simulation

// The true state of the fleet, if nothing holds up the approved moves. Each is taken as finished,
// except that a group stays on a drive that wears out before the group is copied.
pub fn Simulation.layout(self) -> Layout {
  moves = @moves()
  var readings = @nodes.map(each => each.reading(@today()))
  for (id, move) in moves {
    readings[id].groups.retain(group => group != move.gives)
    readings[id].groups.push_unique(move.gets)
  }

  var layout = Layout(@fleet, readings)
  for (id, move) in moves {
    transit = @transit(id, move, layout.gauges[id].daily_writes)
    if transit.wear_out() is some(day) { layout.gauges[id].use_up_on(day) }
    if transit.is_cut_off() {
      layout.holders[move.gives] = moved(layout.holders[move.gives], move.partner, id).sorted()
    }
  }

  for id, machine in @machines {
    if machine.worn_out_on is some(day) { layout.gauges[id].use_up_on(day) }
  }

  layout
}

pub fn Simulation.bookings(self) -> List<calendar.Booking> {
  layout = @layout()
  calendar.plan(@fleet.crew, @today(), layout.wear_outs(), layout.lifespans(@fleet))
}

// Each node's half of an approved move, even if it hasn't heard of the approval.
fn Simulation.moves(self) -> List<(DriveId, Move)> {
  var halves = List<(DriveId, Move)>()
  for mover in @nodes {
    move = mover.move() else continue
    halves.push((mover.id, move))
    partner = @nodes[move.partner]
    if partner.move() is none and not partner.has_stored(move.ticket) {
      halves.push(
        (partner.id, Move { ..move, partner: mover.id, gives: move.gets, gets: move.gives })
      )
    }
  }

  halves
}

// `daily_writes` is what the node's drive will take after the move.
fn Simulation.transit(self, id: DriveId, move: Move, daily_writes: Megabytes) -> Transit {
  Transit {
    today: @today(),
    hour: @now % 24,
    left: @nodes[id].drive.left(),
    daily_writes,
    leaving_writes: @fleet.groups[move.gives].daily_writes,
    to_send: @still_to_copy(move.gives, move.partner, move.ticket),
    to_receive: @still_to_copy(move.gets, id, move.ticket),
    hourly_copy: @fleet.hourly_copy,
  }
}

fn Simulation.still_to_copy(self, group: GroupId, to: DriveId, ticket: Ticket) -> Megabytes {
  if @nodes[to].has_stored(ticket) { return 0 }
  copied = @nodes[to].drive.replicas.first_where(replica => replica.group == group)?.filled else 0
  @fleet.groups[group].size - copied
}
