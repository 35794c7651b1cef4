// What nodes say to each other. Any message may be lost, repeated or late, so the side that's
// waiting asks again every hour, and every message is safe to handle twice.
import ./exchange { Approval }
import ./fleet { DriveId, Hour, Megabytes }
import ./forecast { Reading }

// Names one attempt at an exchange. When two attempts meet, the older ticket goes first.
pub data Ticket { opened: Hour, proposer: DriveId }

pub Ticket is Ordered

// A node's account of itself. Of two from one node, the one with the higher serial is newer.
pub data Report {
  serial: Int,
  reading: Reading,
  engaged_in: Ticket?,
  bound_to: DriveId?,  // the other side of a promise or a move, which this node can't end alone
}

pub type Message =
  | report(Frozen<Report>)
  | offer(Ticket)  // asks a partner to join no other exchange until this one is decided
  | survey(Ticket)  // asks a drive that shares a group for a current report
  | answer(Ticket, Frozen<Report>)  // the reply to an offer or a survey
  | inquire(Ticket)  // asks the other side how far the exchange has got
  | approved(Ticket, Approval)
  | closed(Ticket)                    // the sender isn't in this exchange
  | fetch(Ticket, offset: Megabytes)  // asks for the next chunk of the replica that's moving
  | chunk(Ticket, offset: Megabytes, amount: Megabytes)
  | stored(Ticket)  // the sender has synced the whole of its new copy

pub data Envelope { from: DriveId, to: DriveId, message: Message }
