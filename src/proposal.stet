// A list of records that's put to an approver.
import json { Json }
import time { Date }
import ./ledger { Due }
import ./records { CaseId, Item, Kind }
import ./rules { Rules, SpelledPeriod }

// The records and their kinds' periods are as they were proposed. The ledger's watches say which of
// the records are still in it.
pub data Proposal is Json {
  records: Map<Item, Due>,
  periods: Map<Kind, SpelledPeriod>,
  approval: Approval? = none,
  is_withdrawn: Bool = false,
  // This is none if it would be empty, so a folder that never uses --except is saved as it was.
  exceptions: Exceptions? = none,
}

// How an approval differs from a plain one.
pub data Exceptions is Json {
  left_out: Set<Item>,
  // The cases that it approved, though an earlier approval had left them out.
  readmitted: Set<CaseId>,
  // The later proposals that were approved before this one. They release nothing that it left out.
  overrules: Set<Int> = Set(),
}

pub fn Proposal.leaves_out(self, item: Item) -> Bool {
  @exceptions is some(made) and made.left_out.has(item)
}

pub fn Proposal.readmits(self, case: CaseId) -> Bool {
  @exceptions is some(made) and made.readmitted.has(case)
}

pub fn Proposal.overrules(self, later: Int) -> Bool {
  @exceptions is some(made) and made.overrules.has(later)
}

pub data Approval is Json { proposal: Int, by: Text, at: Moment }

pub fn Proposal.is_outdated(self, rules: Rules) -> Bool {
  claim result == not every kind, period in @periods { rules.period(kind)?.length == period.length }

  @periods.any((kind, period) => rules.period(kind)?.length != period.length)
}

pub data Total { kind: Kind, count: Int, earliest: Date, latest: Date }

// Cases come before documents, each by kind in alphabetical order.
pub fn Proposal.totals(self) -> List<Total> {
  var totals = Map<Kind, Total>()
  for item, due in @records {
    (kind, day) = (item.kind(due.kind), due.kept_until)
    edit total = totals.get_or_insert(kind, Total { kind, count: 0, earliest: day, latest: day })
    total.count += 1
    total.earliest = min(total.earliest, day)
    total.latest = max(total.latest, day)
  }

  totals.values().sorted_by(total => ("{total.kind}".lower_ascii(), "{total.kind}"))
}
