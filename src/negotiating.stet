// How a proposal that came from stale reports is checked against current ones.
//
// The proposer first reserves itself and its partner. Only then does it survey the witnesses, which
// are the other drives that share a group with either of them, and it needs each to say that it's
// free. So if two exchanges could change each other's gain, one of them finds a drive that the
// other has reserved, and they can't both be approved. A witness has nothing to remember.
part of node

// How long a proposer keeps asking before it frees itself and its partner.
const patience_hours = 48

// How long a node keeps a new replica before it offers it to another. Without this, two drives can
// pass one back and forth every day for a tiny gain each time.
const settling_days = 30

fn Node.settled_groups(self, today: Day) -> List<GroupId> {
  @readings[@id].groups.filter(group => {
    if @arrivals.get(group) is some(day) { today - day >= settling_days } else { true }
  })
}

fn Node.propose(edit self, fleet: Fleet, now: Hour, edit out: Outbox) {
  choices = Choices {
    drive: @id,
    movable: @settled_groups(day_of(now)),
    partners: @possible_partners(fleet),
  }

  suggested = @search.suggest(fleet, @readings, choices, now) else return
  ticket = Ticket { opened: now, proposer: @id }
  @role = :proposing(Proposal { ticket, exchange: suggested, answered: Set() })
  out.events.push(:proposed(suggested))
}

fn Node.press_proposal(edit self, proposal: Proposal, now: Hour, edit out: Outbox) {
  if now - proposal.ticket.opened >= patience_hours {
    return @withdraw(proposal, :timed_out, now, edit out)
  }

  partner = proposal.exchange.partner.drive
  if not proposal.answered.has(partner) { return @send(partner, :offer(proposal.ticket), edit out) }
  for witness in @missing_witnesses(proposal) { @send(witness, :survey(proposal.ticket), edit out) }
}

fn Node.answer(edit self, ticket: Ticket, now: Hour, edit out: Outbox) {
  report = @next_report(now)
  @send(ticket.proposer, :answer(ticket, report), edit out)
}

fn Node.take_answer(
  edit self,
  fleet: Fleet,
  from: DriveId,
  ticket: Ticket,
  report: Report,
  now: Hour,
  edit out: Outbox,
) {
  :proposing(earlier) = @role else return
  if earlier.ticket != ticket or earlier.answered.has(from) or @is_from_old_load(report) { return }

  // An answer that was on its way while the crew came may describe a drive that's gone.
  if calendar.next_visit(fleet.crew, report.reading.day + 1) <= day_of(now) { return }

  // The younger of two proposals gives way and the older keeps asking, so they can't deadlock.
  engaged_in = report.engaged_in
  if engaged_in is some(other) and other < ticket {
    return @withdraw(earlier, :gave_way, now, edit out)
  }

  is_partner = from == earlier.exchange.partner.drive
  is_ready = if is_partner { engaged_in == ticket } else { engaged_in is none }
  if not is_ready { return }

  var proposal = copy earlier
  proposal.answered.add(from)
  @role = :proposing(proposal)
  if @missing_witnesses(proposal).is_empty() {
    @decide(fleet, proposal, now, edit out)
  } else if is_partner {
    @press_proposal(proposal, now, edit out)
  }
}

// The groups whose separation the exchange could change.
fn Node.affected_groups(self, proposal: Proposal) -> Set<GroupId> {
  Set.of(@readings[@id].groups + @readings[proposal.exchange.partner.drive].groups)
}

fn Node.missing_witnesses(self, proposal: Proposal) -> List<DriveId> {
  affected = @affected_groups(proposal)
  var missing = List<DriveId>()
  for other, reading in @readings {
    if other == @id or proposal.answered.has(other) { continue }
    if reading.groups.any(group => affected.has(group)) { missing.push(other) }
  }

  missing
}

fn Node.decide(edit self, fleet: Fleet, proposal: Proposal, now: Hour, edit out: Outbox) {
  @readings[@id] = @reading(day_of(now))
  layout = Layout(fleet, @readings)

  // A missing copy has moved to a drive that wasn't surveyed, since its report hasn't come yet.
  affected = @affected_groups(proposal)
  if affected.any(group => layout.holders[group].size != fleet.groups[group].copies()) {
    return @withdraw(proposal, :lost_track, now, edit out)
  }

  approval = exchange.approve(
    fleet,
    layout,
    proposal.exchange,
    day_of(now),
    hour_of_day(now),
  ) catch refusal {
    return @withdraw(proposal, :refused(refusal), now, edit out)
  }

  @begin_move(fleet, proposal.ticket, approval)
  @send(proposal.exchange.partner.drive, :approved(proposal.ticket, approval), edit out)
  out.events.push(:approved(approval))
}

fn Node.withdraw(edit self, proposal: Proposal, reason: Withdrawal, now: Hour, edit out: Outbox) {
  @give_up(now)
  @send(proposal.exchange.partner.drive, :closed(proposal.ticket), edit out)
  out.events.push(:withdrew(reason))
}

fn Node.give_up(edit self, now: Hour) {
  @role = :free
  @gave_up_at = now
}
