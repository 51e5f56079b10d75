import ./samples {
  date, expired_case, hold_until, letter, open_case, open_ended_hold, sample_rules,
}

fn until(day: Str, reason: Reason) -> Retention { Retention { last_day: date(day), reason } }

fn indefinite(reason: Reason) -> Retention { Retention { last_day: none, reason } }

test "a case is kept through the last day of its period" {
  retention = of_case(expired_case(1), sample_rules())
  expect retention == until("2026-01-15", :period)
  expect not retention.is_over(date("2026-01-15"))
  expect retention.is_over(date("2026-01-16"))
}

test "a case that's open, permanent or of an unknown kind has no disposal date" {
  charity = sample_rules()
  expect of_case(open_case(1), charity) == indefinite(:open)
  expect of_case(Case { ..expired_case(1), kind: "adoption" }, charity) == indefinite(:period)
  expect of_case(Case { ..expired_case(1), kind: "Housing" }, charity) == in_doubt(:unknown_kind)
}

test "the longest hold extends a case, and a short one doesn't shorten it" {
  var case = Case { ..expired_case(1), holds: [hold_until("2021-01-01")] }
  expect of_case(case, sample_rules()) == until("2026-01-15", :period)

  var holds: List<Hold> = [
    hold_until("2028-01-01"),
    hold_until("9999-12-31"),
    hold_until("2027-01-01"),
  ]
  case.holds = holds
  expect of_case(case, sample_rules()) == until("9999-12-31", :hold)

  holds.insert(1, open_ended_hold)
  case.holds = holds
  expect of_case(case, sample_rules()) == indefinite(:hold)
}

test "a document has a period and holds of its own" {
  charity = sample_rules()
  plain = letter(1, [1])
  expect of_document(Document { ..plain, kind: "deed" }, charity) == until("2031-06-01", :period)
  expect of_document(Document { ..plain, holds: [open_ended_hold] }, charity) == indefinite(:hold)
  expect of_document(Document { ..plain, kind: "Will" }, charity) == in_doubt(:unknown_kind)
}
