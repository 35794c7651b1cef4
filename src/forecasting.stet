// What will become of the fleet, going by the true state of every node. Nothing here changes a run.
part of simulation

// The forecast that the crew and the report go by, if nothing holds up the approved moves.
//
// `settled` takes every move as finished, so it's right for new drives. It isn't for the drives in
// service, which can wear out during a move, or have done so already. Their dates are in
// `wear_outs`, and `holders` says where the groups will then be.
pub data Outlook { settled: Layout, wear_outs: List<Day?>, cut_off: List<CutOff> }

// A copy that won't be finished, because the drive that it's leaving wears out first.
pub data CutOff { group: GroupId, from: DriveId, to: DriveId }

// The drives that hold each group. One that's cut off stays on its old drive.
pub fn Outlook.holders(self) -> List<List<DriveId>> {
  var holders = copy @settled.holders
  for each in @cut_off {
    holders[each.group] = moved(holders[each.group], each.to, each.from).sorted()
  }

  holders
}

pub fn Simulation.outlook(self) -> Outlook {
  moves = @moves()
  settled = Layout(@fleet, List.filled_by(@nodes.size, id => @settled_reading(id, moves[id])))
  transits = List.filled_by(@nodes.size, id => {
    moves[id].map(move => @transit(id, move, settled.gauges[id].daily_writes))
  })

  var cut_off = List<CutOff>()
  for id, move in moves {
    if move is some(half) and transits[id] is some(transit) and transit.is_cut_off() {
      cut_off.push(CutOff { group: half.gives, from: id, to: half.partner })
    }
  }

  wear_outs = List.filled_by(@nodes.size, id => @wear_out(id, settled.gauges[id], transits[id]))
  Outlook { settled, wear_outs, cut_off }
}

pub fn Simulation.bookings(self) -> List<calendar.Booking> {
  Outlook { settled, wear_outs, .. } = @outlook()
  calendar.plan(@fleet.crew, @today(), wear_outs, settled.lifespans(@fleet))
}

// Each node's half of an approved move, even if it hasn't heard of the approval.
fn Simulation.moves(self) -> List<Move?> {
  var halves = @nodes.map(each => each.move())
  for mover in @nodes {
    move = mover.move() else continue
    partner = @nodes[move.partner]
    if partner.move() is none and not partner.has_stored(move.ticket) {
      halves[partner.id] = Move { ..move, partner: mover.id, gives: move.gets, gets: move.gives }
    }
  }

  halves
}

// A node's own reading takes its move as finished, but only once it has heard of the approval.
fn Simulation.settled_reading(self, id: DriveId, move: Move?) -> Reading {
  own = @nodes[id].reading(@today())
  (some(unheard), none) = (move, @nodes[id].move()) else return own
  Reading {
    day: own.day,
    left: own.left - @fleet.groups[unheard.gets].size,
    groups: own.groups.filter(group => group != unheard.gives) + [unheard.gets],
  }
}

fn Simulation.wear_out(self, id: DriveId, settled: Gauge, transit: Transit?) -> Day? {
  if @machines[id].worn_out_on is some(day) { return day }
  if transit is some(moving) { moving.wear_out() } else { settled.wear_out() }
}

// `daily_writes` is what the node's drive will take after the move.
fn Simulation.transit(self, id: DriveId, move: Move, daily_writes: Megabytes) -> Transit {
  Transit {
    today: @today(),
    hour: hour_of_day(@now),
    left: @nodes[id].drive.left(),
    daily_writes,
    leaving_writes: @fleet.groups[move.gives].daily_writes,
    to_send: @still_to_copy(move.gives, move.partner, move.ticket),
    to_receive: @still_to_copy(move.gets, id, move.ticket),
    hourly_copy: @fleet.hourly_copy,
  }
}

fn Simulation.still_to_copy(self, group: GroupId, to: DriveId, ticket: Ticket) -> Megabytes {
  if @nodes[to].has_stored(ticket) { return 0 }
  copied = @nodes[to].drive.replicas.first_where(replica => replica.group == group)?.filled else 0
  @fleet.groups[group].size - copied
}
