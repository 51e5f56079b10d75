import time { Date }
import ./records { Hold }
import ./retention { Reason }
import ./samples { date, expired_case, hold_until, letter, open_case, sample_rules, today }

fn schedule_of(
  cases: [Case],
  documents: [Document] = [],
  gone: [Item] = [],
  gone_after: Date = date("2000-01-01"),
) -> Schedule {
  register = Map.of(gone, item => (item, gone_after))
  Schedule(Listing(copy cases, copy documents), sample_rules(), register)
}

fn Schedule.case(self, id: Int) -> Retention { @retention(:case(CaseId(id))) }

fn Schedule.document(self, id: Int) -> Retention { @retention(:document(DocumentId(id))) }

fn until(day: Str, reason: Reason) -> Retention { Retention { last_day: date(day), reason } }

test "a hold reaches along a chain of links, whichever end records each one" {
  held = Case { ..expired_case(3, linked: [2]), holds: [hold_until("2030-01-01")] }
  schedule = schedule_of([expired_case(1, linked: [2]), expired_case(2), held, expired_case(4)])
  expect schedule.case(1) == until("2030-01-01", :linked_to(CaseId(3)))
  expect schedule.case(2) == until("2030-01-01", :linked_to(CaseId(3)))
  expect schedule.case(3) == until("2030-01-01", :hold)
  expect schedule.case(4) == until("2026-01-15", :period)
}

test "a shared document lasts as long as its longest case, and doesn't link its cases" {
  schedule = schedule_of([expired_case(1), open_case(2)], [letter(10, [1, 2]), letter(11, [1])])
  expect schedule.document(10) == Retention { last_day: none, reason: :used_by(CaseId(2)) }
  expect schedule.document(11) == until("2026-01-15", :used_by(CaseId(1)))
}

test "whatever names an unknown case is kept, and so is a document with no case" {
  schedule = schedule_of(
    [expired_case(1), expired_case(2, linked: [9])],
    [letter(10, [1, 9]), letter(11, [])],
  )
  expect schedule.case(2) == in_doubt(:unknown_case(CaseId(9)))
  expect schedule.document(10) == in_doubt(:unknown_case(CaseId(9)))
  expect schedule.document(11) == in_doubt(:no_case)
}

test "a case is kept until at least the date of a registered case that it lists" {
  (registered, expected) = each(
    ("2026-01-14", until("2026-01-15", :period)),
    ("2026-01-15", until("2026-01-15", :period)),
    ("2026-01-16", until("2026-01-16", :linked_to(CaseId(9)))),
    ("9999-12-31", until("9999-12-31", :linked_to(CaseId(9)))),
  )
  schedule = schedule_of(
    [expired_case(1, linked: [2, 9]), expired_case(2, linked: [1])],
    [letter(10, [2])],
    gone: [:case(CaseId(9))],
    gone_after: date(registered),
  )
  expect schedule.case(1) == expected and schedule.document(10).last_day == expected.last_day
}

test "a case in the register keeps nothing, but a document still needs a case" {
  schedule = schedule_of(
    [expired_case(1, linked: [9])],
    [letter(10, [1, 9]), letter(11, [9])],
    gone: [:case(CaseId(9))],
  )
  expect schedule.document(10) == until("2026-01-15", :used_by(CaseId(1)))
  expect schedule.document(11) == in_doubt(:no_case)
}

test "a record that's back after its deletion is left for a person" {
  schedule = schedule_of([expired_case(1), expired_case(2)], [letter(10, [2])], gone: [
    :case(CaseId(1)),
    :document(DocumentId(10)),
  ])
  expect schedule.case(1) == in_doubt(:back_after_deletion)
  expect schedule.document(10) == in_doubt(:back_after_deletion)
}

type Few = Int where 0 <= it <= 5
data Sketch { closed_in: Few?, held_until: Few?, linked: List<Few> }

// The model has years for dates, as they all fall on 1 January, and this stands for no date.
const never_ends = 9999

test "matches a simple model" (sketches: [Sketch; 6], used_by: List<Few>) {
  var cases = List<Case>(), years = List<Int>()
  for id, sketch in sketches {
    var case = expired_case(id, sketch.linked.map(other => Int(other)))
    case.closed_on = if sketch.closed_in is some(year) {
      :on(date("{2010 + year}-01-01"))
    } else {
      :open
    }

    var last_year = sketch.closed_in.map(year => 2016 + year) else never_ends
    if sketch.held_until is some(year) {
      case.holds = [hold_until("{2018 + year}-01-01")]
      last_year = max(last_year, 2018 + year)
    }

    cases.push(case)
    years.push(last_year)
  }

  for _ in sketches {
    for id, sketch in sketches {
      for other in sketch.linked {
        years[id] = max(years[id], years[other])
        years[other] = years[id]
      }
    }
  }

  old_letter = Document { ..letter(1, used_by.map(id => Int(id))), created_on: date("2000-01-01") }
  schedule = schedule_of(cases, [old_letter])
  for id, year in years { expect year_of(schedule.case(id).last_day) == year }
  expect year_of(schedule.document(1).last_day)
    == (used_by.map(id => years[id]).max() else never_ends)
}

fn year_of(last_day: Date?) -> Int { last_day?.year else never_ends }

// Links are at both ends here, as API.md says.
fn sketched_cases(sketches: [Sketch; 6]) -> List<Case> {
  List.filled_by(6, id => {
    sketch = sketches[id]
    linked = List
      .filled_by(6, other => other)
      .filter(
        other => sketch.linked.any(it => it == other) or sketches[other].linked.any(it => it == id)
      )
    closed_on = date("{2010 + (sketch.closed_in else 0)}-01-01")
    var holds = List<Hold>()
    if sketch.held_until is some(year) { holds.push(hold_until("{2025 + year}-01-01")) }
    Case { ..expired_case(id, linked), closed_on: :on(closed_on), holds }
  })
}

test "whichever case is removed, a hold on another keeps all that it did" (sketches: [Sketch; 6]) {
  removed = each(0..6)
  var cases = sketched_cases(sketches)
  cases[removed].holds = []
  before = schedule_of(cases)

  _ = cases.remove(removed)
  after = schedule_of(cases, gone: [:case(CaseId(removed))])
  for case in cases {
    expect after.must_keep_case(case.id, today()) == before.must_keep_case(case.id, today())
  }
}
