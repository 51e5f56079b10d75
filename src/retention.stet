// How long one case or document has to be kept on its own account, and why.
import time { Date }
import ./records { Case, CaseId, Document, Field, Hold }
import ./rules { Period, Rules }

// The record is kept through `last_day`, or indefinitely if that's none.
pub data Retention { last_day: Date?, reason: Reason }

pub type Reason = period | hold | open | linked_to(CaseId) | used_by(CaseId) | doubt(Doubt)

// Something that a person has to put right before the record can have a disposal date.
pub type Doubt =
  | unreadable(Field)
  | unknown_kind
  | unknown_case(CaseId)
  | no_case
  | back_after_deletion

pub fn in_doubt(doubt: Doubt) -> Retention { Retention { last_day: none, reason: :doubt(doubt) } }

pub fn Retention.is_over(self, today: Date) -> Bool { @last_day is some(day) and day < today }

// Extends this retention to the other's end, if that's later. A tie keeps this one's reason.
pub fn Retention.extend(edit self, other: Retention) {
  if other.outlasts(self) { self = other }
}

pub fn Retention.outlasts(self, other: Retention) -> Bool {
  other_day = other.last_day else return false
  day = @last_day else return true
  day > other_day
}

// The period and every hold ended before today. This counts months by itself, so that it's a check
// on the date arithmetic too.
spec fn has_expired(period: Period?, start: Date, holds: [Hold], today: Date) -> Bool {
  some(:months(count)) = period else return false
  months_since = (today.year - start.year) * 12 + today.month - start.month
  (months_since > count or (months_since == count and today.day > start.day))
    and every hold in holds { hold.until is some(last_day) and last_day < today }
}

pub spec fn case_has_expired(case: Case, rules: Rules, today: Date) -> Bool {
  case.kind is some(kind)
    and case.closed_on is :on(closed_on)
    and case.holds is some(holds)
    and has_expired(rules.cases.get(kind)?.length, closed_on, holds, today)
}

pub spec fn document_has_expired(document: Document, rules: Rules, today: Date) -> Bool {
  document.kind is some(kind)
    and document.created_on is some(created_on)
    and document.holds is some(holds)
    and has_expired(rules.documents.get(kind)?.length, created_on, holds, today)
}

pub fn of_case(case: Case, rules: Rules) -> Retention {
  claim every today: Date {
    result.is_over(today) == case_has_expired(case, rules, today)
  }

  // **A case that can't be read is kept indefinitely,** whatever the rest of it says.
  claim (result.last_day is none and result.reason is :doubt(:unreadable(_)))
    == (case.kind is none or case.closed_on is :unreadable or case.holds is none)

  kind = case.kind else return in_doubt(:unreadable(:kind))
  if case.closed_on is :unreadable { return in_doubt(:unreadable(:closed_on)) }
  holds = case.holds else return in_doubt(:unreadable(:holds))

  :on(closed_on) = case.closed_on else return Retention { last_day: none, reason: :open }
  period = rules.cases.get(kind)?.length else return in_doubt(:unknown_kind)
  with_holds(period, closed_on, holds)
}

pub fn of_document(document: Document, rules: Rules) -> Retention {
  claim every today: Date {
    result.is_over(today) == document_has_expired(document, rules, today)
  }

  // **A document that can't be read is kept indefinitely.**
  claim (result.last_day is none and result.reason is :doubt(:unreadable(_)))
    == (document.kind is none or document.created_on is none or document.holds is none)

  kind = document.kind else return in_doubt(:unreadable(:kind))
  created_on = document.created_on else return in_doubt(:unreadable(:created_on))
  holds = document.holds else return in_doubt(:unreadable(:holds))

  period = rules.documents.get(kind)?.length else return in_doubt(:unknown_kind)
  with_holds(period, created_on, holds)
}

fn with_holds(period: Period, start: Date, holds: [Hold]) -> Retention {
  claim every today: Date {
    result.is_over(today) == has_expired(period, start, holds, today)
  }

  var retention = Retention { last_day: period.last_day(start), reason: :period }
  for hold in holds {
    retention.extend(Retention { last_day: hold.until, reason: :hold })
  }

  retention
}
