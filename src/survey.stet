// All that keeps the records of one listing. A schedule goes by periods, holds and links, and a
// survey adds the cases that approvers have left out.
import ./ledger { Ledger, is_left_out_or_linked }
import ./records { CaseId }
import ./rules { Rules }
import ./schedule { Schedule }

pub type Survey { pub readonly schedule: Schedule, left_out_or_linked: Set<CaseId> }

pub fn Survey.new(take schedule: Schedule, ledger: Ledger, rules: Rules) -> Survey {
  claim identical(result.schedule, old schedule) and result.goes_by(ledger, rules)

  left_out_or_linked = ledger.left_out_or_linked(schedule.groups, rules)
  Survey { schedule, left_out_or_linked }
}

// This is false of a case that wasn't listed, as that's in no group.
pub fn Survey.is_left_out_or_linked(self, case: CaseId) -> Bool { @left_out_or_linked.has(case) }

pub spec fn Survey.goes_by(self, ledger: Ledger, rules: Rules) -> Bool {
  every id: CaseId {
    @left_out_or_linked.has(id) == is_left_out_or_linked(id, @schedule.groups, ledger, rules)
  }
}
