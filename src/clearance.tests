import ./ledger { Due }
import ./proposal { Approval }
import ./samples { date, expired_case, hold_until, letter, open_case, sample_rules, today }
import ./schedule { Listing, Schedule }

fn start() -> Moment { date("2027-01-01").start_of_day() }

fn watching(item: Item) -> Ledger {
  var ledger = Ledger()
  kind = if item is :case(_) { "housing" } else { "letter" }
  due = Due { version: 1, kind, cases: [], kept_until: date("2026-01-15") }
  _ = ledger.start_grace(item, due, start())
  ledger
}

fn expired(cases: [Case]) -> Expired? {
  Expired.of(Map.of(cases, case => (case.id, case)), Ledger(), sample_rules(), today())
}

fn is_cleared(document: Document, waited: Duration = 720h) -> Bool {
  cases = expired([expired_case(1)]) else panic("it has expired")
  cases.clear_document(document, watching(:document(DocumentId(10))), start() + waited) is not none
}

fn quarantined(cases: [Int]) -> Document { Document { ..letter(10, cases), state: :quarantined } }

test "cases have expired only if all of them have, and no link leads elsewhere" {
  expect expired([expired_case(1, linked: [2]), expired_case(2)]) is not none
  expect expired([expired_case(1), open_case(2)]) is none
  expect expired([expired_case(1, linked: [2])]) is none
}

test "a document is cleared when the grace period ends, and no sooner" {
  expect is_cleared(quarantined([1]))
  expect not is_cleared(quarantined([1]), waited: each(720h - 1ms, -720h))
}

test "a document that has changed, is held or has other cases isn't cleared" {
  expect not is_cleared(
    each(
      letter(10, [1]),
      Document { ..quarantined([1]), version: 2 },
      Document { ..quarantined([1]), holds: [hold_until("2027-03-01")] },
      quarantined([1, 2]),
      quarantined([]),
    )
  )
}

test "with approvers, nothing is cleared until it's approved" {
  rules = Rules { ..sample_rules(), approvers: ["director"] }
  cases = Expired {
    cases: Map.of([expired_case(1)], case => (case.id, case)),
    rules,
    today: today(),
  }

  var ledger = watching(each(:document(DocumentId(10)), :case(CaseId(1))))
  _ = ledger.propose(rules)
  listing = Listing([], [])
  custody = Custody(listing, Schedule(listing, rules, Map()), Ledger(), today())
  for is_approved in [false, true] {
    if is_approved {
      ledger.approve(Approval { proposal: 1, by: "director", at: start() }, [], rules)
    }

    document = cases.clear_document(quarantined([1]), ledger, start() + 720h)
    case = cases.clear_case(CaseId(1), [], custody, ledger, start() + 720h)
    expect (document is not none or case is not none) == is_approved
  }
}
