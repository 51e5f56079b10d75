// How long one case or document has to be kept on its own account, and why.
import time { Date }
import ./records { Case, CaseId, Document, Hold }
import ./rules { Period, Rules }

// The record is kept through `last_day`, or indefinitely if that's none.
pub data Retention { last_day: Date?, reason: Reason }

pub type Reason = period | hold | open | linked_to(CaseId) | used_by(CaseId) | doubt(Doubt)

// Something that a person has to put right before the record can have a disposal date.
pub type Doubt = unknown_kind | unknown_case(CaseId) | no_case | back_after_deletion

pub fn in_doubt(doubt: Doubt) -> Retention { Retention { last_day: none, reason: :doubt(doubt) } }

pub fn Retention.is_over(self, today: Date) -> Bool { @last_day is some(day) and day < today }

// Extends this retention to the other's end, if that's later. A tie keeps this one's reason.
pub fn Retention.extend(edit self, other: Retention) {
  if other.outlasts(self) { self = other }
}

pub fn Retention.outlasts(self, other: Retention) -> Bool {
  other_day = other.last_day else return false
  day = @last_day else return true
  day > other_day
}

// The period and every hold ended before today. This counts months by itself, so that it's a check
// on the date arithmetic too.
spec fn has_expired(period: Period?, start: Date, holds: [Hold], today: Date) -> Bool {
  some(:months(count)) = period else return false
  months_since = (today.year - start.year) * 12 + today.month - start.month
  (months_since > count or (months_since == count and today.day > start.day))
    and every hold in holds { hold.until is some(last_day) and last_day < today }
}

pub spec fn case_has_expired(case: Case, rules: Rules, today: Date) -> Bool {
  case.closed_on is some(closed_on)
    and has_expired(rules.cases.get(case.kind), closed_on, case.holds, today)
}

pub spec fn document_has_expired(document: Document, rules: Rules, today: Date) -> Bool {
  has_expired(rules.documents.get(document.kind), document.created_on, document.holds, today)
}

pub fn of_case(case: Case, rules: Rules) -> Retention {
  claim every today: Date {
    result.is_over(today) == case_has_expired(case, rules, today)
  }

  closed_on = case.closed_on else return Retention { last_day: none, reason: :open }
  period = rules.cases.get(case.kind) else return in_doubt(:unknown_kind)
  with_holds(period, closed_on, case.holds)
}

pub fn of_document(document: Document, rules: Rules) -> Retention {
  claim every today: Date {
    result.is_over(today) == document_has_expired(document, rules, today)
  }

  period = rules.documents.get(document.kind) else return in_doubt(:unknown_kind)
  with_holds(period, document.created_on, document.holds)
}

fn with_holds(period: Period, start: Date, holds: [Hold]) -> Retention {
  claim every today: Date {
    result.is_over(today) == has_expired(period, start, holds, today)
  }

  var retention = Retention { last_day: period.last_day(start), reason: :period }
  for hold in holds {
    retention.extend(Retention { last_day: hold.until, reason: :hold })
  }

  retention
}
