// How an approved exchange is carried out.
//
// Each side copies the other's replica while it keeps its own, and discards its own only on the
// other's receipt for a whole, synced copy. A move has no timeout and can't be called off: after a
// crash it carries on from the last synced chunk.
part of node

fn Node.begin_move(edit self, fleet: Fleet, ticket: Ticket, approval: Approval) {
  Exchange { proposer, partner } = approval.exchange
  (own, other) = if proposer.drive == @id { (proposer, partner) } else { (partner, proposer) }
  @drive.begin_copy(other.gives, fleet.groups[other.gives].size)
  @role =
    :moving(Move { ticket, approval, partner: other.drive, gives: own.gives, gets: other.gives })
}

// Asking for one chunk an hour is what limits the speed of a copy.
fn Node.press_move(self, move: Move, edit out: Outbox) {
  if not @stored.has(move.ticket) {
    @send(move.partner, :fetch(move.ticket, @drive.replica(move.gets).filled), edit out)
  }

  if @drive.has_whole(move.gives) { @send(move.partner, :inquire(move.ticket), edit out) }
}

fn Node.move_for(self, ticket: Ticket) -> Move? {
  if @role is :moving(move) and move.ticket == ticket { move } else { none }
}

fn Node.serve_chunk(self, fleet: Fleet, ticket: Ticket, offset: Megabytes, edit out: Outbox) {
  move = @move_for(ticket) else return
  if not @drive.has_whole(move.gives) { return }
  amount = min(fleet.hourly_copy, fleet.groups[move.gives].size - offset)
  @send(move.partner, :chunk(ticket, offset, amount), edit out)
}

fn Node.take_chunk(
  edit self,
  ticket: Ticket,
  offset: Megabytes,
  amount: Megabytes,
  now: Hour,
  edit out: Outbox,
) {
  move = @move_for(ticket) else return

  // A repeated chunk isn't written, so it causes no wear.
  if offset != @drive.replica(move.gets).filled { return }
  @drive.write_chunk(move.gets, amount)
  if not @drive.has_whole(move.gets) { return }

  @stored.add(ticket)
  @arrivals[move.gets] = day_of(now)
  @send(move.partner, :stored(ticket), edit out)
  out.events.push(:stored(move.gets))
  @finish_if_done(move, now, edit out)
}

fn Node.take_receipt(edit self, ticket: Ticket, now: Hour, edit out: Outbox) {
  move = @move_for(ticket) else return
  if not @drive.has_whole(move.gives) { return }

  @drive.discard(move.gives)
  out.events.push(:discarded(move.gives))
  @finish_if_done(move, now, edit out)
}

fn Node.finish_if_done(edit self, move: Move, now: Hour, edit out: Outbox) {
  if not @stored.has(move.ticket) or @drive.has_whole(move.gives) { return }
  @role = :free
  @broadcast_report(now, edit out)
}
