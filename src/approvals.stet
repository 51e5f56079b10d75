// The ledger's proposals. A watch names the one proposal that its record is in, so whatever stops
// or replaces the watch drops the record, and nothing but a new proposal puts it in one again.
part of ledger

pub table Refusal  | message: LogLine {
  no_approvers     | "rules.json has no approvers"
  unknown_proposal | "there's no such proposal"
  not_an_approver  | "that name isn't among the approvers in rules.json"
  already_approved | "that proposal is already approved"
  withdrawn        | "that proposal has been withdrawn"
}

// A case that was to be left out was never in the proposal, or has gone. `document` is the lowest
// of its documents that are still in it.
pub data NotInProposal { case: CaseId, document: Int? }

pub NotInProposal is Shown {
  fn text(self) -> LogLine {
    document = @document else return "case {Int(@case)} isn't in that proposal"
    "case {Int(@case)} isn't in that proposal, but its document {document} is"
  }
}

// Returns the new proposal's number, or none if there's nothing to propose.
pub fn Ledger.propose(edit self, rules: Rules) -> Int? {
  claim if result is some(made) { made == (old @proposals).size + 1 and @proposals.has(made) }
  claim every item: Item {
    (result is some(made) and @proposals[made].records.has(item))
      == (old self).can_propose(item, rules)
  }

  claim if result is some(made) { has_periods_of_its_records(@proposals[made], rules) }

  number = @proposals.size + 1
  var proposal = Proposal { records: Map(), periods: Map() }
  for item, watch in @watches {
    invariant every other: Item {
      proposal.records.has(other) == (not _rest.has(other) and @can_propose(other, rules))
    }

    invariant every other, due in proposal.records { @watches.get(other)?.due == due }
    invariant has_periods_of_its_records(proposal, rules)

    if watch.since is none or watch.proposal is not none { continue }
    kind = item.kind(watch.due.kind)
    period = rules.period(kind) else continue
    proposal.periods[kind] = period
    proposal.records[item] = watch.due
  }

  if proposal.records.is_empty() { return none }

  @proposals[number] = proposal
  for item, _ in proposal.records {
    invariant every other, watch in @watches {
      (old @watches).get(other) is some(was)
        and (watch == was
          or (proposal.records.has(other) and watch == Watch { ..was, proposal: number }))
    }

    @watches[item].proposal = number
  }

  number
}

// The `excepted` cases and their documents are left out, which drops them from the proposal. A case
// may have been dropped already, and may be in another proposal by now.
pub fn Ledger.approve(edit self, approval: Approval, excepted: [CaseId], rules: Rules) {
  // **Only an approver can approve, and only a proposal that's waiting.**
  claim succeeds
    == (rules.approvers is some(names)
      and (any name in names { name == approval.by })
      and (old @proposals).get(approval.proposal) is some(was)
      and was.approval is none
      and not was.is_withdrawn
      and every id in excepted {
        was.records.has(:case(id)) and not (old @register).has(:case(id))
      })

  claim every number, now in @proposals {
    if succeeds and number == approval.proposal {
      now.approval == approval
    } else {
      now.approval == (old @proposals).get(number)?.approval
    }
  }

  claim if fails { identical(self, old self) }

  // **Just those cases and their documents are left out,** and that changes no grace period.
  claim if succeeds {
    every item: Item {
      @proposals[approval.proposal].leaves_out(item)
        == ((item is :case(id) and excepted.has(id))
          or (old self).is_record_of(item, excepted, approval.proposal))
    }
  }

  claim if succeeds {
    every item, was in old @watches {
      @watches.get(item)
        == if was.proposal == approval.proposal and @proposals[approval.proposal].leaves_out(item) {
          Watch { ..was, proposal: none }
        } else {
          was
        }
    }
  }

  // **Each of those cases is then kept,** whichever approvals were given before.
  claim if succeeds {
    every id in excepted { is_left_out(id, self, rules) }
  }

  // A case is readmitted exactly if it has been left out before, and is now approved.
  claim if succeeds {
    every id: CaseId {
      @proposals[approval.proposal].readmits(id)
        == (@is_in(:case(id), approval.proposal)
          and any _, earlier in old @proposals { earlier.leaves_out(:case(id)) })
    }
  }

  proposal = @proposals.get(approval.proposal) else fail Refusal.unknown_proposal
  if not rules.is_approver(approval.by) { fail Refusal.not_an_approver }
  if proposal.is_withdrawn { fail Refusal.withdrawn }
  if proposal.approval is not none { fail Refusal.already_approved }
  for case in excepted {
    if not proposal.records.has(:case(case)) or @register.has(:case(case)) {
      fail NotInProposal { case, document: @lowest_document_of(case, approval.proposal) }
    }
  }

  dropped = @records_of(excepted, approval.proposal)
  left_out = with_cases(dropped, excepted)
  for item in dropped {
    invariant every other, _ in old @watches { @watches.has(other) }
    invariant every other, watch in @watches {
      is_done = dropped.has(other) and not _rest.has(other)
      (old @watches).get(other) is some(was)
        and watch == if is_done { Watch { ..was, proposal: none } } else { was }
    }

    @watches[item].proposal = none
  }

  readmitted = @cases_to_readmit(approval.proposal)
  overrules = @approved_after(approval.proposal)

  edit approved = @proposals[approval.proposal]
  approved.approval = approval
  is_plain = left_out.is_empty() and readmitted.is_empty()
  approved.exceptions = if is_plain { none } else { Exceptions { left_out, readmitted, overrules } }
}

fn Ledger.is_in(self, item: Item, proposal: Int) -> Bool {
  @watches.get(item)?.proposal == proposal
}

// Returns these cases and their documents, as far as they're still in the proposal.
fn Ledger.records_of(self, ids: [CaseId], proposal: Int) -> Set<Item> {
  claim every item: Item { result.has(item) == @is_record_of(item, ids, proposal) }

  cases = Set.of(ids)
  var found = Set<Item>()
  for item, watch in @watches {
    belongs = match item {
      :case(id) => cases.has(id)
      :document(_) => watch.due.cases.any(id => cases.has(id))
    }

    if belongs and watch.proposal == proposal { _ = found.add(item) }
  }

  found
}

fn with_cases(take items: Set<Item>, cases: [CaseId]) -> Set<Item> {
  claim every item: Item {
    result.has(item) == ((old items).has(item) or (item is :case(id) and cases.has(id)))
  }

  for id in cases { _ = items.add(:case(id)) }
  items
}

// Returns the approved proposals that have higher numbers.
fn Ledger.approved_after(self, proposal: Int) -> Set<Int> {
  claim every number, later in @proposals {
    result.has(number) == (number > proposal and later.approval is not none)
  }

  Set.of(
    @proposals.keys()
      .filter(number => number > proposal and @proposals[number].approval is not none)
  )
}

fn Ledger.lowest_document_of(self, case: CaseId, proposal: Int) -> Int? {
  records = @records_of([case], proposal)
  records.filter_map(item => if item is :document(id) { Int(id) } else { none }).min()
}

// Returns the cases that are still in the proposal, and that some approval has left out.
fn Ledger.cases_to_readmit(self, proposal: Int) -> Set<CaseId> {
  claim every id: CaseId {
    result.has(id)
      == (@is_in(:case(id), proposal)
        and any _, earlier in @proposals { earlier.leaves_out(:case(id)) })
  }

  var found = Set<CaseId>()
  for item, watch in @watches {
    invariant every id: CaseId {
      found.has(id)
        == (not _rest.has(:case(id))
          and @is_in(:case(id), proposal)
          and any _, earlier in @proposals { earlier.leaves_out(:case(id)) })
    }

    if item is :case(id)
        and watch.proposal == proposal
        and @proposals.any((_, earlier) => earlier.leaves_out(item)) {
      _ = found.add(id)
    }
  }

  found
}

pub fn Ledger.withdraw(edit self, number: Int) {
  claim succeeds == ((old @proposals).get(number) is some(was) and not was.is_withdrawn)
  claim if succeeds { @proposals[number].is_withdrawn }

  proposal = @proposals.get(number) else fail Refusal.unknown_proposal
  if proposal.is_withdrawn { fail Refusal.withdrawn }

  for _, edit watch in @watches {
    invariant every item, done in @watches { _rest.has(item) or done.proposal != number }

    // A record may have been dropped after its deletion was requested.
    if watch.proposal == number or watch.requested_under?.proposal == number {
      watch.is_withdrawn = true
    }

    if watch.proposal == number { watch.proposal = none }
  }

  @proposals[number].is_withdrawn = true
}

pub fn Ledger.is_withdrawn(self, item: Item) -> Bool {
  @watches.get(item) is some(watch) and watch.is_withdrawn
}

// Drops the records of each proposal that has a period which has since changed in length, or gone.
// Returns whether there were any.
pub fn Ledger.drop_outdated(edit self, rules: Rules) -> Bool {
  claim has_current_periods(self, rules)

  outdated = Set.of(@proposals.keys().filter(number => @proposals[number].is_outdated(rules)))
  var has_dropped = false
  for _, edit watch in @watches {
    invariant every item, done in @watches {
      _rest.has(item) or if done.proposal is some(number) { not outdated.has(number) }
    }

    if watch.proposal is some(number) and outdated.has(number) {
      watch.proposal = none
      has_dropped = true
    }
  }

  has_dropped
}

// Returns the approval that stands for the record as it's watched now.
pub fn Ledger.approval_for(self, item: Item) -> read Approval? {
  number = try @watches.get(item)?.proposal
  @proposals.get(number)?.approval
}

// A case's approval doesn't count if an earlier proposal has left the case out since.
pub fn Ledger.lacks_approval(self, item: Item, rules: Rules) -> Bool {
  rules.approvers is not none
    and (@approval_for(item) is none or (item is :case(id) and @exception_stands(id)))
}

// This comes just before each request to delete a record.
pub fn Ledger.note_request(edit self, item: Item) {
  claim differs_only_in_requests(old self, self)

  approval = copy @approval_for(item)
  if edit @watches.get(item) is some(watch) {
    watch.requested_under = approval
    watch.is_withdrawn = false
  }
}

// Returns what to save ahead of these records' requests, as a crash may come after any of them. The
// run goes on with its own ledger, so its next save has only those that it really made.
pub fn Ledger.as_if_requested(self, items: Set<Item>) -> Ledger {
  claim differs_only_in_requests(self, result)

  var ahead = copy self
  for item in items { ahead.note_request(item) }
  ahead
}

// ## What the ledger claims of its proposals

// The record's grace period is running or over, it's in no proposal, and its kind is in the rules.
spec fn Ledger.can_propose(self, item: Item, rules: Rules) -> Bool {
  @watches.get(item) is some(watch)
    and watch.since is not none
    and watch.proposal is none
    and rules.period(item.kind(watch.due.kind)) is not none
}

// The record is still in the proposal, and is one of these cases or a document that one of them
// uses.
spec fn Ledger.is_record_of(self, item: Item, cases: [CaseId], proposal: Int) -> Bool {
  @watches.get(item) is some(watch) and watch.proposal == proposal and any id in cases {
    item == :case(id) or (item is :document(_) and watch.due.cases.has(id))
  }
}

spec fn has_periods_of_its_records(proposal: Proposal, rules: Rules) -> Bool {
  every item, due in proposal.records {
    proposal.periods.get(item.kind(due.kind)) == rules.period(item.kind(due.kind))
  }
}

fn was_given(approval: Approval?, item: Item, proposals: Map<Int, Proposal>) -> Bool {
  named = approval else return true
  proposals.get(named.proposal) is some(proposal)
    and proposal.approval == named
    and proposal.records.has(item)
    and not proposal.leaves_out(item)
}

// **A proposal never gains a record,** not even one that it has dropped. An approval is never
// changed, nor is what it left out, and a withdrawal is never undone.
pub spec fn keeps_proposals(was: Ledger, now: Ledger) -> Bool {
  (every number, earlier in was.proposals {
    now.proposals.get(number) is some(proposal)
      and identical(proposal.records, earlier.records)
      and identical(proposal.periods, earlier.periods)
      and (earlier.approval is none or proposal.approval == earlier.approval)
      and (earlier.approval is none or identical(proposal.exceptions, earlier.exceptions))
      and (proposal.is_withdrawn or not earlier.is_withdrawn)
  })
    and every item, watch in now.watches {
      if watch.proposal is some(number) and was.proposals.has(number) {
        was.watches.get(item)?.proposal == number
      }
    }
}

// All that has happened to the proposals is that records may have left them.
pub spec fn only_drops(was: Ledger, now: Ledger) -> Bool {
  identical(now.proposals, was.proposals) and every item, watch in now.watches {
    watch.proposal is none or was.watches.get(item)?.proposal == watch.proposal
  }
}

// Each proposal that still has a record has periods as long as those in the rules.
pub spec fn has_current_periods(ledger: Ledger, rules: Rules) -> Bool {
  every _, watch in ledger.watches {
    if watch.proposal is some(number) and ledger.proposals.get(number) is some(proposal) {
      every kind, period in proposal.periods { rules.period(kind)?.length == period.length }
    }
  }
}

spec fn differs_only_in_requests(one: Ledger, other: Ledger) -> Bool {
  identical(one.register, other.register)
    and identical(one.unchecked, other.unchecked)
    and identical(one.proposals, other.proposals)
    and (every item, _ in one.watches { other.watches.has(item) })
    and every item, watch in other.watches {
      one.watches.get(item) is some(same)
        and same.due == watch.due
        and same.since == watch.since
        and same.later_starts == watch.later_starts
        and same.proposal == watch.proposal
    }
}
