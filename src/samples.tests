// Rules and records for the other tests to start from.
import time { Date }
import ./records { Case, CaseId, Document, DocumentId, Hold }
import ./rules { Rules }

pub const rules_json = """
  \{
    "grace_days": 30,
    "cases": \{"housing": "6 years", "adoption": "forever"\},
    "documents": \{"letter": "0 years", "deed": "12 years", "will": "forever"\}
  \}
  """

pub fn sample_rules() -> Rules {
  rules.parse(rules_json) catch _ { panic("the rules are valid") }
}

pub fn date(text: Str) -> Date { Date.parse(text) else panic("that's a date") }

// The day on which every scenario begins.
pub fn today() -> Date { date("2027-03-01") }

pub fn hold_until(day: Str) -> Hold { Hold { until: date(day) } }

pub const open_ended_hold = Hold { until: none }

// A housing case that had to be kept until 2026-01-15.
pub fn expired_case(id: Int, linked: [Int] = []) -> Case {
  Case {
    id: CaseId(id),
    version: 1,
    kind: "housing",
    closed_on: :on(date("2020-01-15")),
    linked: linked.map(other => CaseId(other)),
    holds: [],
  }
}

pub fn open_case(id: Int, linked: [Int] = []) -> Case {
  Case { ..expired_case(id, linked), closed_on: :open }
}

pub fn held(case: Case) -> Case { Case { ..case, holds: [open_ended_hold] } }

pub fn closed_on(case: Case, day_closed: Str) -> Case {
  Case { ..case, closed_on: :on(date(day_closed)) }
}

// Cases 1, 2 and 3 are linked in a chain.
pub fn chain_of_three() -> List<Case> {
  [expired_case(1, linked: [2]), expired_case(2, linked: [1, 3]), expired_case(3, linked: [2])]
}

pub fn letter(id: Int, cases: [Int]) -> Document {
  Document {
    id: DocumentId(id),
    version: 1,
    kind: "letter",
    created_on: date("2019-06-01"),
    state: :active,
    cases: cases.map(case => CaseId(case)),
    holds: [],
  }
}
