// The ledger's proposals. A watch names the one proposal that its record is in, so whatever stops
// or replaces the watch drops the record, and nothing but a new proposal puts it in one again.
part of ledger

pub table Refusal  | message: LogLine {
  no_approvers     | "rules.json has no approvers"
  unknown_proposal | "there's no such proposal"
  not_an_approver  | "that name isn't among the approvers in rules.json"
  already_approved | "that proposal is already approved"
  withdrawn        | "that proposal has been withdrawn"
}

// Returns the new proposal's number, or none if there's nothing to propose.
pub fn Ledger.propose(edit self, rules: Rules) -> Int? {
  number = @proposals.size + 1
  var proposal = Proposal { records: Map(), periods: Map() }
  for item, watch in @watches {
    if watch.since is none or watch.proposal is not none { continue }
    kind = item.kind(watch.due.kind)
    period = rules.period(kind) else continue
    proposal.periods[kind] = period
    proposal.records[item] = watch.due
  }

  if proposal.records.is_empty() { return none }

  @proposals[number] = proposal
  for item, _ in proposal.records { @watches[item].proposal = number }
  number
}

pub fn Ledger.approve(edit self, approval: Approval, rules: Rules) {
  edit proposal = @proposals.get(approval.proposal) else fail Refusal.unknown_proposal
  if not rules.is_approver(approval.by) { fail Refusal.not_an_approver }
  if proposal.is_withdrawn { fail Refusal.withdrawn }
  if proposal.approval is not none { fail Refusal.already_approved }

  proposal.approval = approval
}

pub fn Ledger.withdraw(edit self, number: Int) {
  edit proposal = @proposals.get(number) else fail Refusal.unknown_proposal
  if proposal.is_withdrawn { fail Refusal.withdrawn }

  proposal.is_withdrawn = true
  for _, edit watch in @watches {
    // A record may have been dropped after its deletion was requested.
    if watch.proposal == number or watch.requested_under?.proposal == number {
      watch.is_withdrawn = true
    }

    if watch.proposal == number { watch.proposal = none }
  }
}

pub fn Ledger.is_withdrawn(self, item: Item) -> Bool {
  @watches.get(item) is some(watch) and watch.is_withdrawn
}

// Drops the records of each proposal that has a period which has since changed in length, or gone.
// Returns whether there were any.
pub fn Ledger.drop_outdated(edit self, rules: Rules) -> Bool {
  outdated = Set.of(@proposals.keys().filter(number => @proposals[number].is_outdated(rules)))
  var has_dropped = false
  for _, edit watch in @watches {
    if watch.proposal is some(number) and outdated.has(number) {
      watch.proposal = none
      has_dropped = true
    }
  }

  has_dropped
}

// Returns the approval that stands for the record as it's watched now.
pub fn Ledger.approval_for(self, item: Item) -> read Approval? {
  number = try @watches.get(item)?.proposal
  @proposals.get(number)?.approval
}

pub fn Ledger.lacks_approval(self, item: Item, rules: Rules) -> Bool {
  rules.approvers is not none and @approval_for(item) is none
}

// This comes just before each request to delete a record.
pub fn Ledger.note_request(edit self, item: Item) {
  approval = copy @approval_for(item)
  if edit @watches.get(item) is some(watch) {
    watch.requested_under = approval
    watch.is_withdrawn = false
  }
}

// Returns what to save ahead of these records' requests, as a crash may come after any of them. The
// run goes on with its own ledger, so its next save has only those that it really made.
pub fn Ledger.as_if_requested(self, items: Set<Item>) -> Ledger {
  var ahead = copy self
  for item in items { ahead.note_request(item) }
  ahead
}
