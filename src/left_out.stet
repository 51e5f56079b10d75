// Which cases `approve --except` keeps. There are three terms, and each builds on the one before:
//
// - A case's *exception stands* if an approval left it out, and none has readmitted it since. That
//   goes by the proposals alone, since the case's watch is replaced whenever it changes.
// - It *is left out* if, besides, rules.json has approvers and the case isn't in the register.
// - It *is left out or linked* if that's so of any case in its group of linked cases.
//
// For each term, the code calls a method, and the claims use a spec function of the same name.
part of ledger

fn Ledger.exception_stands(self, case: CaseId) -> Bool {
  claim result == exception_stands(case, self)

  @proposals.any(
    (number, proposal) => proposal.leaves_out(:case(case))
      and not @readmits_after(number, proposal, case)
  )
}

fn Ledger.readmits_after(self, earlier: Int, proposal: Proposal, case: CaseId) -> Bool {
  @proposals.any(
    (number, later) => number > earlier
      and not proposal.overrules(number)
      and later.readmits(case)
      and not later.is_withdrawn
  )
}

pub fn Ledger.is_left_out(self, case: CaseId, rules: Rules) -> Bool {
  claim result == is_left_out(case, self, rules)

  rules.approvers is not none and not @register.has(:case(case)) and @exception_stands(case)
}

// Whether a left-out case uses this document, which may have an approval from another proposal.
pub fn Ledger.has_left_out_case(self, item: Item, rules: Rules) -> Bool {
  @watches.get(item) is some(watch) and watch.due.cases.any(case => @is_left_out(case, rules))
}

pub fn Ledger.left_out_or_linked(self, groups: [Group], rules: Rules) -> Set<CaseId> {
  claim every id: CaseId {
    result.has(id) == is_left_out_or_linked(id, groups, self, rules)
  }

  var cases = Set<CaseId>()
  for at, group in groups {
    invariant every id: CaseId {
      cases.has(id) == is_left_out_or_linked(id, groups[..at], self, rules)
    }

    if group.any(id => @is_left_out(id, rules)) { cases.extend(group) }
  }

  cases
}

// ## The same terms, for claims

// An approval has left the case out, and no later one that stands has approved it since.
pub spec fn exception_stands(case: CaseId, ledger: Ledger) -> Bool {
  any number, proposal in ledger.proposals {
    proposal.leaves_out(:case(case)) and every other, later in ledger.proposals {
      if other > number and later.readmits(case) { later.is_withdrawn or proposal.overrules(other) }
    }
  }
}

pub spec fn is_left_out(case: CaseId, ledger: Ledger, rules: Rules) -> Bool {
  rules.approvers is not none
    and not ledger.register.has(:case(case))
    and exception_stands(case, ledger)
}

pub spec fn is_left_out_or_linked(
  case: CaseId,
  groups: [Group],
  ledger: Ledger,
  rules: Rules,
) -> Bool {
  any group in groups {
    group.has(case) and any member in group { is_left_out(member, ledger, rules) }
  }
}
