// What `approve --except` takes, prints and saves.
import server/scenarios { CommandResult, Peers, read_file, remove_file, write_file }
import ../main { disposal, printed }
import ../samples { expired_case, letter }
import ../support/commands {
  approve_next, change_second_case, expect_refused, fates, leave_out_second_case, run_and_poll,
}
import ../support/fake_servers { FakeServers }
import ../support/offices {
  doubtful_totals, with_doubtful_proposal, with_old_folder, with_two_cases,
}
import ../support/register_rows { approvals_in_register }
import ../support/saved_folders { old_register, write_folder_with_dropped_case }
import ../support/staff { edit_case, set_case_hold }

with scenarios, Peers = FakeServers.new()

// What `show 1` prints of the folder with a dropped case, given the fates of case 2 and of its
// documents.
fn shown_with_dropped_case(state: Str, case: Str, documents: Str) -> CommandResult {
  printed([
    "proposal 1: {state}",
    "case advice (18 months): 1, kept until 2016-07-15 to 2016-07-15",
    "case housing (6 years): 3, kept until 2021-01-15 to 2022-03-01",
    "document deed (12 years): 1, kept until 2026-06-01 to 2026-06-01",
    "document letter (0 years): 3, kept until 2016-07-15 to 2022-03-01",
    "case 1: housing, kept until 2021-01-15, grace ends 2026-12-31",
    "case 2: housing, kept until 2022-03-01, {case}",
    "case 3: advice, kept until 2016-07-15, grace ends 2026-12-31",
    "case 4: housing, kept until 2021-01-15, gone",
    "document 10: letter, cases 1, kept until 2021-01-15, grace ends 2026-12-31",
    "document 20: letter, cases 2, kept until 2022-03-01, {documents}",
    "document 21: deed, cases 2, kept until 2026-06-01, {documents}",
    "document 30: letter, cases 3, kept until 2016-07-15, dropped",
  ])
}

// Case 2 has been dropped from proposal 1, and is in proposal 2 with its new document 21. Both
// proposals are waiting.
fn with_case_proposed_again(scene: fn()) {
  with_two_cases(() => {
    _ = disposal("propose")
    Peers.put(documents: [letter(21, [2])])
    change_second_case()
    _ = disposal("propose")
    scene()
  })
}

test "an approval leaves out cases with their documents, and the next proposal takes them again" {
  with_doubtful_proposal(() => {
    expect_refused("approve 1 --by director --except 4 --except 5", "case 5 isn't in")
    expect disposal("approve 1 --by director --except 12 --except 2 --except 12") == printed([
      "proposal 1: approved by director",
      "case 2: left out",
      "case 12: left out",
      "document 9: left out",
      "document 11: left out",
    ])
    first = disposal("show 1")
    expect first == printed([
      "proposal 1: approved by director",
      doubtful_totals.join("\n"),
      "case 1: housing, kept until 2021-01-15, grace ends 2026-12-31",
      "case 2: housing, kept until 2022-03-01, left out",
      "case 4: advice, kept until 2016-07-15, grace ends 2027-01-19",
      "case 12: advice, kept until 2019-02-28, left out",
      "document 9: deed, cases 2, kept until 2026-06-01, left out",
      "document 10: letter, cases 1, kept until 2021-01-15, grace ends 2026-12-31",
      "document 11: letter, cases 2, kept until 2022-03-01, left out",
      "document 40: letter, cases 4, kept until 2016-07-15, grace ends 2027-01-19",
    ])

    totals = """
      case advice (18 months): 1, kept until 2019-02-28 to 2019-02-28
      case housing (6 years): 1, kept until 2022-03-01 to 2022-03-01
      document deed (12 years): 1, kept until 2026-06-01 to 2026-06-01
      document letter (0 years): 1, kept until 2022-03-01 to 2022-03-01
      """
    expect disposal("propose") == printed(["proposal 2: waiting", totals])
    expect disposal("approve 2 --except 12 --by solicitor")
      == printed(["proposal 2: approved by solicitor", "case 12: left out"])
    expect disposal("show 2") == printed([
      "proposal 2: approved by solicitor",
      totals,
      "case 2: housing, kept until 2022-03-01, grace ends 2026-12-31",
      "case 12: advice, kept until 2019-02-28, left out",
      "document 9: deed, cases 2, kept until 2026-06-01, grace ends 2026-12-31",
      "document 11: letter, cases 2, kept until 2022-03-01, grace ends 2026-12-31",
    ])
    expect disposal("show 1") == first
  })
}

test "the first id that isn't a case in the proposal is named, after every other refusal" {
  with_doubtful_proposal(() => {
    id = each(5, 9, 99, 0, -1)
    ids = "--except 1 --except {id} --except 3"
    expect_refused("approve 1 --by director {ids}", "disposal: case {id} isn't in that proposal\n")
    expect_refused("approve 2 --by director {ids}", "no such proposal")
    expect_refused("approve 1 --by volunteer {ids}", "approvers")

    write_file("office/register.csv", old_register.replace("9030", "9031"))
    expect_refused("approve 1 --by director {ids}", "edited")
    write_file("office/register.csv", old_register)

    _ = disposal("approve 1 --by director --except 2")
    expect_refused("approve 1 --by director {ids}", "already approved")
    _ = disposal("propose")
    expect_refused("approve 2 --by director {ids}", "case 1 isn't in")
    _ = disposal("withdraw 2")
    expect_refused("approve 2 --by director {ids}", "withdrawn")
  })
}

test "a case that's left out stays with its document, and they go under a later approval" {
  with_two_cases(() => {
    plan = disposal("plan")
    leave_out_second_case(1, [20])
    expect disposal("plan") == plan
    expect disposal("proposals") == printed(["proposal 1: approved by director"])
    expect disposal("run") == printed([
      "document 10: deleted, with receipt 5010",
      "case 1: removed",
      "waiting for approval: 2",
    ])
    expect Peers.in_state(:quarantined) == [20]

    approve_next(2, "solicitor")
    expect disposal("run")
      == printed(["document 20: deleted, with receipt 5020", "case 2: removed"])
    expect approvals_in_register() == [
      "document 10: 1,director",
      "case 1: 1,director",
      "document 20: 2,solicitor",
      "case 2: 2,solicitor",
    ]
    expect fates(1) == ["case 1: gone", "case 2: gone", "document 10: gone", "document 20: gone"]
    expect fates(2) == ["case 2: gone", "document 20: gone"]
  })
}

test "a folder that has never left anything out is saved as it was before --except" {
  with_old_folder(() => {
    approve_next(1)
    expect (read_file("office/ledger.json") else "").ends_with(`Z"},"is_withdrawn":false}]]}`)
  })
}

test "every case may be left out, and still shows so after a withdrawal" {
  with_two_cases(() => {
    _ = disposal("propose")
    lines = ["case 1", "case 2", "document 10", "document 20"].map(item => "{item}: left out")
    expect disposal("approve 1 --by director --except 2 --except 1")
      == printed(["proposal 1: approved by director", lines.join("\n")])
    expect disposal("run") == printed(["waiting for approval: 4"])
    expect disposal("withdraw 1").exit_code == 0 and fates(1) == lines
  })
}

test "a document that has been dropped isn't left out" {
  with_two_cases(() => {
    _ = disposal("propose")
    Peers.put(documents: [letter(20, [2])])
    _ = disposal("run")
    expect disposal("approve 1 --by director --except 2")
      == printed(["proposal 1: approved by director", "case 2: left out"])
    expect fates(1).has("document 20: dropped")
  })
}

test "a dropped case can be left out, but not one that has gone or was never in the proposal" {
  with_old_folder(() => {
    write_folder_with_dropped_case()
    remove_file("office/register.csv")
    expect disposal("show 1")
      == shown_with_dropped_case("waiting", "dropped", "grace ends 2026-12-31")
    expect_refused(
      "approve 1 --by director --except 2 --except 4",
      "disposal: case 4 isn't in that proposal\n",
    )
    expect disposal("approve 1 --by director --except 2") == printed([
      "proposal 1: approved by director",
      "case 2: left out",
      "document 20: left out",
      "document 21: left out",
    ])
    expect disposal("show 1")
      == shown_with_dropped_case("approved by director", "left out", "left out")
    expect disposal("propose") == printed([
      "proposal 2: waiting",
      "case housing (6 years): 1, kept until 2022-03-01 to 2022-03-01",
      "document deed (12 years): 1, kept until 2026-06-01 to 2026-06-01",
      "document letter (0 years): 2, kept until 2016-07-15 to 2022-03-01",
    ])
    expect_refused(
      "approve 2 --by solicitor --except 3",
      "disposal: case 3 isn't in that proposal, but its document 30 is\n",
    )
  })
}

test "a case that's left out after a later approval is proposed again once that's withdrawn" {
  with_old_folder(() => {
    write_folder_with_dropped_case()
    case_and_letter = """
      case housing (6 years): 1, kept until 2022-03-01 to 2022-03-01
      document letter (0 years): 1, kept until 2016-07-15 to 2016-07-15
      """
    expect disposal("propose") == printed(["proposal 2: waiting", case_and_letter])
    expect disposal("approve 2 --by solicitor") == printed(["proposal 2: approved by solicitor"])
    expect disposal("approve 1 --by director --except 2") == printed([
      "proposal 1: approved by director",
      "case 2: left out",
      "document 20: left out",
      "document 21: left out",
    ])
    expect disposal("propose") == printed([
      "proposal 3: waiting",
      "document deed (12 years): 1, kept until 2026-06-01 to 2026-06-01",
      "document letter (0 years): 1, kept until 2022-03-01 to 2022-03-01",
    ])

    expect disposal("withdraw 2") == printed(["proposal 2: withdrawn"])
    expect disposal("propose") == printed(["proposal 4: waiting", case_and_letter])
    expect disposal("proposals") == printed([
      "proposal 1: approved by director",
      "proposal 2: withdrawn",
      "proposal 3: waiting",
      "proposal 4: waiting",
    ])
  })
}

test "a refusal names the case's lowest document that's still in the proposal" {
  with_two_cases(() => {
    _ = disposal("propose")
    Peers.put(documents: [letter(23, [2])])
    run_and_poll()
    Peers.put(documents: [letter(21, [2]), letter(22, [1, 2]), letter(19, [1])])
    run_and_poll()
    _ = disposal("propose")
    Peers.put(documents: [letter(21, [2])])
    run_and_poll()
    expect_refused("approve 2 --by director --except 2", "but its document 22 is\n")
  })
}

test "a case that was edited or held after it was proposed is left out, and keeps its document" {
  with_two_cases(() => {
    _ = disposal("propose")
    if each(false, true) { set_case_hold(2, is_held: true) } else { edit_case(2) }
    run_and_poll()
    expect disposal("approve 1 --by director --except 2").stdout.contains("case 2: left out\n")

    Peers.put([expired_case(2)])
    run_and_poll()
    expect Peers.case_ids() == [2] and Peers.in_state(:quarantined) == [20]

    approve_next(2, "solicitor")
    expect disposal("run").exit_code == 0 and Peers.versions() == []
  })
}

test "leaving out a dropped case changes no other proposal, and a later one can approve it" {
  with_case_proposed_again(() => {
    second = disposal("show 2")
    expect disposal("approve 1 --by director --except 2")
      == printed(["proposal 1: approved by director", "case 2: left out", "document 20: left out"])
    expect disposal("show 2") == second and fates(1).has("case 2: left out")

    expect disposal("approve 2 --by solicitor").exit_code == 0
    approve_next(3)
    expect disposal("run").exit_code == 0 and Peers.versions() == []
    expect approvals_in_register().has("case 2: 2,solicitor")
  })
}

test "a case is kept though a later proposal was approved before it was left out" {
  with_case_proposed_again(() => {
    _ = disposal("approve 2 --by solicitor")
    second = disposal("show 2")
    _ = disposal("approve 1 --by director --except 2")
    approve_next(3)
    expect disposal("run") == printed([
      "document 10: deleted, with receipt 5010",
      "case 1: removed",
      "waiting for approval: 1",
    ])
    expect disposal("show 2") == second and Peers.in_state(:quarantined) == [20, 21]

    _ = disposal("withdraw 2")
    approve_next(4)
    expect disposal("run").exit_code == 0 and Peers.versions() == []
  })
}

test "a folder that had left a case out before dropped ones could be still keeps it" {
  with_two_cases(() => {
    leave_out_second_case(1, [20])
    saved = read_file("office/ledger.json") else ""
    expect saved.contains(`,"overrules":[]`)
    write_file("office/ledger.json", saved.replace(`,"overrules":[]`, ""))
    expect disposal("run").exit_code == 0 and Peers.document_ids() == [20]
  })
}
