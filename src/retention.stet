// How long one case or document has to be kept on its own account, and why.
import time { Date }
import ./records { Case, CaseId, Document, Hold }
import ./rules { Period, Rules }

// The record is kept through `last_day`, or indefinitely if that's none.
pub data Retention { last_day: Date?, reason: Reason }

pub type Reason = period | hold | open | linked_to(CaseId) | used_by(CaseId) | doubt(Doubt)

// Something that a person has to put right before the record can have a disposal date.
pub type Doubt = unknown_kind | unknown_case(CaseId) | no_case | back_after_deletion

pub fn in_doubt(doubt: Doubt) -> Retention { Retention { last_day: none, reason: :doubt(doubt) } }

pub fn Retention.is_over(self, today: Date) -> Bool { @last_day is some(day) and day < today }

// Extends this retention to the other's end, if that's later. A tie keeps this one's reason.
pub fn Retention.extend(edit self, other: Retention) {
  if other.outlasts(self) { self = other }
}

pub fn Retention.outlasts(self, other: Retention) -> Bool {
  other_day = other.last_day else return false
  day = @last_day else return true
  day > other_day
}

pub fn of_case(case: Case, rules: Rules) -> Retention {
  closed_on = case.closed_on else return Retention { last_day: none, reason: :open }
  period = rules.cases.get(case.kind) else return in_doubt(:unknown_kind)
  with_holds(period, closed_on, case.holds)
}

pub fn of_document(document: Document, rules: Rules) -> Retention {
  period = rules.documents.get(document.kind) else return in_doubt(:unknown_kind)
  with_holds(period, document.created_on, document.holds)
}

fn with_holds(period: Period, start: Date, holds: [Hold]) -> Retention {
  var retention = Retention { last_day: period.last_day(start), reason: :period }
  for hold in holds {
    retention.extend(Retention { last_day: hold.until, reason: :hold })
  }

  retention
}
