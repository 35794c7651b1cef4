// The rules that each node follows. A node knows the fleet's description, its own drive and what it
// has been told. It acts once an hour and on each message, and puts what it sends in an Outbox.
import random { Rng }
import ./calendar
import ./drive { Drive }
import ./exchange { Approval, Exchange }
import ./fleet { Day, DriveId, Fleet, GroupId, Hour, Megabytes, day_of, hour_of_day, hours_per_day }
import ./forecast { Layout, Reading }
import ./messages { Envelope, Message, Report, Ticket }
import ./planner { Choices, Search }

part negotiating, moving, silence

// A node is in one exchange at a time.
type Role = free | proposing(Proposal) | promised(Ticket) | moving(Move)

// `answered` is the drives that have confirmed their state for this proposal.
data Proposal { ticket: Ticket, exchange: Exchange, answered: Set<DriveId> }

// This node's half of an approved exchange.
pub data Move {
  ticket: Ticket,
  approval: Approval,
  partner: DriveId,
  gives: GroupId,
  gets: GroupId,
}

// What came with the latest report from another node, and when it came.
data Contact { serial: Int = 0, bound_to: DriveId? = none, heard_at: Hour = 0 }

// What a node did, for whoever is watching. No rule depends on these.
pub type Event =
  | proposed(Exchange)
  | withdrew(Withdrawal)
  | approved(Approval)
  | stored(GroupId)
  | discarded(GroupId)

pub type Withdrawal = gave_way | timed_out | lost_track | refused(exchange.Refusal)

pub data Outbox { sent: List<Envelope> = [], events: List<Event> = [] }

// Everything here is saved before a message about it is sent. `crash` says what a crash loses.
pub type Node {
  pub readonly id: DriveId,
  pub readonly drive: Drive,
  role: Role,
  readings: List<Reading>,      // the latest from each node, however old
  contacts: List<Contact>,      // by node, and its own entry stays empty
  reports_made: Int = 0,        // the serial of its own latest report
  stored: Set<Ticket>,          // the exchanges whose copy this node has completed
  arrivals: Map<GroupId, Day>,  // when each replica last moved here
  loads_changed_on: Day = 0,
  gave_up_at: Hour = 0,  // when a proposal or a promise last came to nothing
  search: Search,
}
  // Only the crew gives a node a fresh drive.
  claim every pub method except [fit_new_drive] { drive.counts_its_writes(old @drive, @drive) }

  // Only a message can make a node give up a whole copy, and `receive` says which.
  claim every pub method except [receive] {
    every group: GroupId {
      if (old @drive).has_whole(group) { @drive.has_whole(group) }
    }
  }

// A node starts with the readings in the operator's file.
pub fn Node.new(fleet: Fleet, id: DriveId, readings: [Reading], take rng: Rng) -> Node {
  Node {
    id,
    drive: Drive(fleet, fleet.drives[id], readings[id].groups),
    role: :free,
    readings: copy readings,
    contacts: List.filled(readings.size, Contact {}),
    stored: Set(),
    arrivals: Map(),
    search: Search { rng },
  }
}

pub fn Node.engaged_in(self) -> Ticket? {
  match @role {
    :free => none
    :proposing(proposal) => proposal.ticket
    :promised(ticket) => ticket
    :moving(move) => move.ticket
  }
}

fn Node.bound_to(self) -> DriveId? {
  match @role {
    :free | :proposing(_) => none
    :promised(ticket) => ticket.proposer
    :moving(move) => move.partner
  }
}

pub fn Node.move(self) -> Move? {
  if @role is :moving(move) { move } else { none }
}

pub fn Node.has_stored(self, ticket: Ticket) -> Bool { @stored.has(ticket) }

// An approved move is never undone, so a node that's in one reports how it will stand afterward.
pub fn Node.reading(self, today: Day) -> Reading {
  var groups = @drive.replicas.map(replica => replica.group)
  if @role is :moving(move) { groups.retain(group => group != move.gives) }
  still_to_copy = @drive.replicas.sum(replica => replica.size - replica.filled)
  Reading { day: today, left: @drive.left() - still_to_copy, groups }
}

pub fn Node.tick(edit self, fleet: Fleet, now: Hour, edit out: Outbox) {
  // No timeout gives up a copy, or vouches for one.
  claim @drive == old @drive and identical(@stored, old @stored)
  claim every envelope in out.sent[(old out.sent.size)..] { envelope.message is not :stored(_) }

  // The crew may have replaced any drive that has answered, so all of them are asked again.
  if edit @role is :proposing(proposal) and calendar.is_visit_hour(fleet.crew, now) {
    proposal.answered.clear()
  }

  // Each node has its own hour of the day, so that proposals seldom collide.
  if hour_of_day(now) == @id % hours_per_day {
    @broadcast_report(now, edit out)
    if @role is :free { @propose(fleet, now, edit out) }
  }

  match @role {
    :free => {}
    :proposing(proposal) => @press_proposal(proposal, now, edit out)
    :promised(ticket) => @send(ticket.proposer, :inquire(ticket), edit out)
    :moving(move) => @press_move(move, edit out)
  }
}

pub fn Node.receive(
  edit self,
  fleet: Fleet,
  from: DriveId,
  message: Message,
  now: Hour,
  edit out: Outbox,
) {
  // A whole copy is given up only on the receipt for the move that it's leaving by.
  claim every group: GroupId {
    if (old @drive).has_whole(group) and not @drive.has_whole(group) {
      old @role is :moving(move)
        and move.gives == group
        and message is :stored(ticket)
        and ticket == move.ticket
    }
  }

  // The simulation is told of every discard, so that it can check the group's other copies.
  claim every group: GroupId {
    if (old @drive).has_whole(group) and not @drive.has_whole(group) {
      out.events.has(:discarded(group))
    }
  }

  // A receipt is sent only for a move that's on record as stored, and a move goes on record only
  // when its new copy is whole.
  claim every envelope in out.sent[(old out.sent.size)..] {
    if envelope.message is :stored(ticket) { @stored.has(ticket) }
  }

  claim every ticket: Ticket {
    if @stored.has(ticket) and not (old @stored).has(ticket) {
      old @role is :moving(move) and move.ticket == ticket and @drive.has_whole(move.gets)
    }
  }

  // An answer from before the latest load change counts for nothing.
  claim if message is :answer(_, report) and report.reading.day < old @loads_changed_on {
    identical(self, old self)
  }

  match message {
    :report(report) => @note_report(from, report, now)
    :offer(ticket) => {
      // A late repeat of an offer mustn't start a finished exchange again.
      if @role is :free and not @stored.has(ticket) { @role = :promised(ticket) }
      @answer(ticket, now, edit out)
    }
    :survey(ticket) => @answer(ticket, now, edit out)
    :answer(ticket, report) => {
      @note_report(from, report, now)
      @take_answer(fleet, from, ticket, report, now, edit out)
    }
    :inquire(ticket) => if @progress(ticket) is some(reply) { @send(from, reply, edit out) }
    :approved(ticket, approval) => if @role == :promised(ticket) {
      @begin_move(fleet, ticket, approval)
    }
    :closed(ticket) => if @role == :promised(ticket) { @give_up(now) }
    :fetch(ticket, offset) => @serve_chunk(fleet, ticket, offset, edit out)
    :chunk(ticket, offset, amount) => @take_chunk(ticket, offset, amount, now, edit out)
    :stored(ticket) => @take_receipt(ticket, now, edit out)
  }
}

pub spec fn Node.has_only_saved_state(self) -> Bool {
  @role is not :proposing(_)
    and every replica in @drive.replicas { replica.filled == replica.synced }
}

// A promise and an approved move survive a crash. A proposal doesn't, and its partner finds out by
// inquiring.
pub fn Node.crash(edit self) {
  claim every group: GroupId { @drive.has_whole(group) == (old @drive).has_whole(group) }
  claim @has_only_saved_state()
  claim old @role is :proposing(_) or identical(@role, old @role)

  if @role is :proposing(_) { @role = :free }
  @drive.lose_unsynced()
}

pub fn Node.take_writes(edit self, amount: Megabytes, is_spare_copy: Bool) {
  @drive.write(amount, is_spare_copy)
}

pub spec fn Node.has_no_answers_before(self, day: Int) -> Bool {
  @loads_changed_on == day
    and if @role is :proposing(proposal) { proposal.answered.size == 0 } else { true }
}

// Loads change at the start of `today`. `fleet` still has the old rates, so each reading is charged
// at those for the days until now, and forecasts only use the new ones from here on.
pub fn Node.note_load_change(edit self, fleet: Fleet, today: Day) {
  claim @has_no_answers_before(today)

  // A promise is kept, and an approved move isn't called off.
  claim old @role is :proposing(_) or identical(@role, old @role)
  claim @drive == old @drive

  @loads_changed_on = today
  for id, edit reading in @readings { reading.advance(fleet, id, today) }
  if edit @role is :proposing(proposal) { proposal.answered.clear() }
}

pub fn Node.lose_drive(edit self) { @drive.break_down() }

// The node's own records aren't on this drive, so it carries on with any exchange that it's in.
pub fn Node.fit_new_drive(edit self) { @drive = @drive.replacement() }

fn Node.send(self, to: DriveId, take message: Message, edit out: Outbox) {
  out.sent.push(Envelope { from: @id, to, message })
}

fn Node.next_report(edit self, now: Hour) -> Frozen<Report> {
  @reports_made += 1
  @readings[@id] = @reading(day_of(now))
  Frozen.of(Report {
    serial: @reports_made,
    reading: @readings[@id],
    engaged_in: @engaged_in(),
    bound_to: @bound_to(),
  })
}

fn Node.broadcast_report(edit self, now: Hour, edit out: Outbox) {
  report = @next_report(now)
  for other in 0..@readings.size {
    if other != @id { @send(other, :report(report), edit out) }
  }
}

fn Node.is_from_old_load(self, report: Report) -> Bool { report.reading.day < @loads_changed_on }

// A report that was overtaken on the way, by another or by a load change, is ignored.
fn Node.note_report(edit self, from: DriveId, report: Report, now: Hour) {
  if report.serial <= @contacts[from].serial or @is_from_old_load(report) { return }
  @contacts[from] = Contact { serial: report.serial, bound_to: report.bound_to, heard_at: now }
  @readings[from] = report.reading
}

// The reply to an inquiry, or none while this node is still deciding.
fn Node.progress(self, ticket: Ticket) -> Message? {
  if @stored.has(ticket) { return :stored(ticket) }
  if @engaged_in() != ticket { return :closed(ticket) }
  if @role is :moving(move) { :approved(ticket, move.approval) } else { none }
}
