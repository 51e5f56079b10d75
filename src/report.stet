// What the command tells its user. It names records only by number.
import error
import system
import time { Date }
import ./ledger { Ledger }
import ./proposal { Proposal }
import ./records { CaseId, Item }
import ./retention { Doubt, Reason }
import ./schedule { Listing, Schedule }

pub type Report { pub readonly problems: Set<Text> = Set() }

pub fn Report.new() -> Report { Report {} }

pub fn Report.done(self, item: Item, what: Str) { Console.print("{item}: {what}") }

// Something that's unfinished, or that a person should look at. It's only said once, though a
// run that polls may meet it many times.
pub fn Report.problem(edit self, item: Item, what: Str) {
  line = "{item}: {what}"
  if @problems.add(line) { Log.line("disposal: {system.unquoted_line(line)}") }
}

pub fn Report.failure(edit self, item: Item, step: Str, failure: error.Error) {
  @problem(item, "can't {step}: {failure.operator_message()}")
}

pub fn Report.loss(edit self, item: Item, kept: CaseId) {
  @problem(item, "already deleted, though {Item.case(kept)} now has to be kept")
}

pub fn Report.doubts(edit self, schedule: Schedule) {
  for item, kept in schedule.retentions {
    if kept.reason is :doubt(doubt) { @problem(item, "kept, because {describe_doubt(doubt)}") }
  }
}

pub fn Report.waiting_for_approval(self, count: Int) {
  if count > 0 { Console.print("waiting for approval: {count}") }
}

pub fn print_schedule(listing: Listing, schedule: Schedule, today: Date) {
  var waits_for = Map<Item, Item>()
  for group, document in schedule.blockers(listing, today, _ => true) {
    for id in schedule.groups[group] { waits_for[:case(id)] = :document(document) }
  }

  for item, kept in schedule.retentions {
    verdict = match kept.last_day {
      some(day) if kept.is_over(today) => "due, was to be kept until {day}"
      some(day) => "keep until {day}"
      none => "keep indefinitely"
    }

    note = waits_for.get(item).map(document => ", but stays while {document} does") else ""
    Console.print("{item}: {verdict} ({describe(kept.reason)}){note}")
  }
}

fn describe(reason: Reason) -> Text {
  match reason {
    :period => "retention period"
    :hold => "hold"
    :open => "still open"
    :linked_to(id) => "linked to {Item.case(id)}"
    :used_by(id) => "used by {Item.case(id)}"
    :doubt(doubt) => describe_doubt(doubt)
  }
}

fn describe_doubt(doubt: Doubt) -> Text {
  match doubt {
    :unreadable(field) => "its {field} can't be read"
    :unknown_kind => "its kind isn't in rules.json"
    :unknown_case(id) => "it names {Item.case(id)}, which isn't on the server or in the register"
    :no_case => "it belongs to no case"
    :back_after_deletion => "the register lists it as deleted, but the server has it again"
  }
}

pub fn print_heading(number: Int, proposal: Proposal) {
  state = if proposal.is_withdrawn {
    "withdrawn"
  } else {
    proposal.approval.map(approval => "approved by {approval.by}") else "waiting"
  }

  Console.print("proposal {number}: {state}")
}

pub fn print_totals(proposal: Proposal) {
  for total in proposal.totals() {
    period =
      proposal.periods.get(total.kind) else panic("a proposal has each of its kinds' periods")
    dates = "{total.earliest} to {total.latest}"
    Console.print("{total.kind} ({period}): {total.count}, kept until {dates}")
  }
}

fn in_order(items: [Item]) -> List<Item> {
  items.sorted_by(item => match item {
    :case(id) => (0, Int(id))
    :document(id) => (1, Int(id))
  })
}

pub fn print_left_out(proposal: Proposal) {
  exceptions = proposal.exceptions else return
  for item in in_order(exceptions.left_out.keys()) { Console.print("{item}: left out") }
}

// Prints a proposal's records, each with what has become of it.
pub fn print_records(number: Int, ledger: Ledger, grace: Duration, now: Moment) {
  records = ledger.proposals[number].records
  for item in in_order(records.keys()) {
    fate = if ledger.register.has(item) {
      "gone"
    } else if ledger.watches.get(item) is some(watch) and watch.proposal == number {
      end = watch.grace_end(grace, now) else panic("stopping a grace period drops its record")
      "grace ends {time.date(end)}"
    } else if ledger.proposals[number].leaves_out(item) {
      "left out"
    } else {
      "dropped"
    }

    due = records[item]
    ids = due.cases.map(id => "{Int(id)}").join(" ")
    cases = if item is :document(_) { "cases {ids}, " } else { "" }
    Console.print("{item}: {due.kind}, {cases}kept until {due.kept_until}, {fate}")
  }
}
