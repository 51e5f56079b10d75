// Offices that the tests of several subjects start from.
import server/scenarios { Peers }
import ../main { disposal, printed, with_records, without_servers }
import ../samples { expired_case, letter, open_case }
import ./commands { approve_next, change_second_case, leave_out_second_case, run_without_polling }
import ./fake_servers { FakeServers }
import ./register_rows { registered }
import ./rule_changes { add_approvers, drop_grace_period, edit_rules }
import ./saved_folders { saved_case, saved_document, write_old_folder }

with scenarios, Peers = FakeServers.new()

// Cases 1 and 2 are linked and expired. Case 1 shares document 12 with case 3, which is open.
pub fn with_office(scene: fn()) {
  cases = [expired_case(1, linked: [2]), expired_case(2, linked: [1]), open_case(3)]
  with_records(cases, [letter(10, [1]), letter(11, [1, 2]), letter(12, [1, 3])], scene)
}

// This is for the records of `with_office`.
pub fn expect_register_matches_servers() {
  gone_documents = [10, 11, 12].filter(id => not Peers.document_ids().has(id))
  gone_cases = [1, 2, 3].filter(id => not Peers.case_ids().has(id))
  expect registered("document").sorted() == gone_documents.map(id => "document {id}")
  expect registered("case").sorted() == gone_cases.map(id => "case {id}")
}

// Case 1 has documents 10 and 11. There are approvers, and no grace period.
pub fn with_approvers(scene: fn()) {
  with_records([expired_case(1)], [letter(10, [1]), letter(11, [1])], () => {
    drop_grace_period()
    add_approvers()
    scene()
  })
}

// The director has approved proposal 1, and a run has left both of its deletions pending.
pub fn with_pending_deletions(scene: fn()) {
  with_approvers(() => {
    _ = disposal("run")
    approve_next(1)
    Peers.set_deletion_time(2m)
    run_without_polling()
    expect Peers.in_state(:deleting) == [10, 11]
    scene()
  })
}

// Case 1 has document 10, and case 2 has document 20. There are approvers, and no grace period.
pub fn with_two_cases(scene: fn()) {
  with_records([expired_case(1), expired_case(2)], [letter(10, [1]), letter(20, [2])], () => {
    drop_grace_period()
    add_approvers()
    _ = disposal("run")
    scene()
  })
}

// Document 20 is approved in proposal 1, but its case has been left out of proposal 2. There's no
// longer a grace period.
pub fn with_document_approved_apart(scene: fn()) {
  with_records([expired_case(2)], [letter(20, [2])], () => {
    add_approvers()
    _ = disposal("run")
    approve_next(1)
    change_second_case()
    leave_out_second_case(2, [])
    drop_grace_period()
    scene()
  })
}

// Its ledger is from before there were proposals. There are approvers, and no servers.
pub fn with_old_folder(scene: fn()) {
  without_servers(() => {
    add_approvers()
    edit_rules(`"adoption"`, `"advice": "18 months", "adoption"`)
    write_old_folder([
      saved_document(11, "letter", [1], "2021-01-15").watched("2026-12-01"),
      saved_document(10, "letter", [1, 2], "2022-03-01").watched("2026-12-01"),
      saved_case(2, "housing", "2022-03-01").watched("2026-12-01"),
      saved_case(1, "housing", "2021-01-15").watched("2026-12-01"),
      saved_case(5, "housing", "2021-01-15").watched(none),
      saved_document(9, "deed", [4], "2026-06-01").watched("2026-12-20"),
      saved_case(4, "advice", "2016-07-15").watched("2026-12-20"),
    ])
    scene()
  })
}

pub const doubtful_totals: List<Text> = [
  "case advice (18 months): 2, kept until 2016-07-15 to 2019-02-28",
  "case housing (6 years): 2, kept until 2021-01-15 to 2022-03-01",
  "document deed (12 years): 1, kept until 2026-06-01 to 2026-06-01",
  "document letter (0 years): 3, kept until 2016-07-15 to 2022-03-01",
]

// Proposal 1 is waiting, with all of these but case 5. There are no servers.
pub fn with_doubtful_proposal(scene: fn()) {
  with_old_folder(() => {
    write_old_folder([
      saved_document(11, "letter", [2], "2022-03-01").watched("2026-12-01"),
      saved_document(9, "deed", [2], "2026-06-01").watched("2026-12-01"),
      saved_document(10, "letter", [1], "2021-01-15").watched("2026-12-01"),
      saved_document(40, "letter", [4], "2016-07-15").watched("2026-12-20"),
      saved_case(12, "advice", "2019-02-28").watched("2026-12-20"),
      saved_case(2, "housing", "2022-03-01").watched("2026-12-01"),
      saved_case(1, "housing", "2021-01-15").watched("2026-12-01"),
      saved_case(5, "housing", "2021-01-15").watched(none),
      saved_case(4, "advice", "2016-07-15").watched("2026-12-20"),
    ])
    expect disposal("propose") == printed(["proposal 1: waiting", doubtful_totals.join("\n")])
    scene()
  })
}
