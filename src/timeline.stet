// What happened during a run, a line at a time.
import unicode
import ./exchange { Exchange }
import ./fleet { Fleet, day_of, hour_of_day }
import ./node { Event, Withdrawal }
import ./report
import ./simulation { Happening, Simulation }

pub fn text(run: Simulation) -> Text {
  rows: List<List<Text>> = run.log.map(entry => {
    date = report.date(run.fleet, day_of(entry.hour))
    time = "{date} {hour_of_day(entry.hour).zero_pad(2)}:00"
    name = entry.drive.map(id => run.fleet.drives[id].name) else ""
    [time, name, describe(run.fleet, entry.happening)]
  })

  unicode.format_table(rows, [])
}

fn describe(fleet: Fleet, happening: Happening) -> Text {
  match happening {
    :acted(event) => describe_event(fleet, event)
    :crashed => "crashes"
    :restarted => "restarts"
    :wore_out => "wears out"
    :lost(group) => "had the last working copy of {fleet.groups[group].name}"
    :replaced(_, _) => "is replaced"
    :surprised(surprise) => report.describe_surprise(fleet, surprise)
  }
}

fn describe_event(fleet: Fleet, event: Event) -> Text {
  match event {
    :proposed(proposal) => "offers {describe_exchange(fleet, proposal)}"
    :withdrew(withdrawal) => "withdraws: {reason(withdrawal)}"
    :approved(approval) =>
      "approves: the shortfall goes from {approval.shortfall_before.with_commas()} "
        + "to {approval.shortfall_after.with_commas()}"
    :stored(group) => "has a whole copy of {fleet.groups[group].name}"
    :discarded(group) => "discards {fleet.groups[group].name}"
  }
}

fn describe_exchange(fleet: Fleet, proposal: Exchange) -> Text {
  Exchange { proposer, partner } = proposal
  "{fleet.groups[proposer.gives].name} to {fleet.drives[partner.drive].name} "
    + "for {fleet.groups[partner.gives].name}"
}

fn reason(withdrawal: Withdrawal) -> Str {
  match withdrawal {
    :gave_way => "an older exchange goes first"
    :timed_out => "a drive was silent or busy for too long"
    :lost_track => "a copy has moved, and its report hasn't come"
    :refused(refusal) => refusal.reason
  }
}
