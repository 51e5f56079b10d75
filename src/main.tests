// These tests run the real main against fakes of the two servers, on a simulated machine. Each one
// begins on 2027-03-01 at 09:00 UTC.
import server/scenarios {
  CommandResult, Peers, day, peer_address, read_file, remove_file, run_command, wait, write_file,
}
import ./records { Case, CaseId, Document, Item }
import ./samples { chain_of_three, expired_case, letter, open_case, rules_json }
import ./support/commands {
  approve_next, change_second_case, expect_refused, fates, leave_out_second_case, run_and_poll,
  run_without_polling,
}
import ./support/fake_servers { FakeServers }
import ./support/offices {
  doubtful_totals, with_document_approved_apart, with_doubtful_proposal, with_office,
  with_old_folder, with_two_cases,
}
import ./support/register_rows { approvals_in_register }
import ./support/rule_changes { add_approvers, drop_grace_period, edit_rules, remove_approvers }
import ./support/saved_folders { old_register, write_folder_with_dropped_case }
import ./support/staff { edit_case, link_cases, set_case_hold }
import ./support/stories { Event, OfficeCase, lift_holds_and_mend_servers, play }

with scenarios, Peers = FakeServers.new()

pub fn with_records(cases: [Case], documents: [Document], scene: fn()) {
  Peers.put(cases, documents)
  variables: [Str] = [
    "CASES_URL={peer_address("cases")}",
    "CASES_TOKEN=cases-token",
    "DOCUMENTS_URL={peer_address("documents")}",
    "DOCUMENTS_TOKEN=documents-token",
  ]
  scenarios.run(
    main,
    autostart: false,
    settings: variables,
    files: [("office/rules.json", rules_json)],
    scene,
  )
}

// There are no settings for the servers either.
pub fn without_servers(scene: fn()) {
  scenarios.run(main, autostart: false, files: [("office/rules.json", rules_json)], scene)
}

pub fn disposal(command: Str) -> CommandResult { run_command("--folder office {command}") }

pub fn printed(lines: [Str]) -> CommandResult {
  CommandResult { stdout: lines.map(line => "{line}\n").join("") }
}

// ## Leaving out a case

test "an approval leaves out cases with their documents, and the next proposal takes them again" {
  with_doubtful_proposal(() => {
    expect_refused("approve 1 --by director --except 4 --except 5", "case 5 isn't in")
    expect disposal("approve 1 --by director --except 12 --except 2 --except 12") == printed([
      "proposal 1: approved by director",
      "case 2: left out",
      "case 12: left out",
      "document 9: left out",
      "document 11: left out",
    ])
    first = disposal("show 1")
    expect first == printed([
      "proposal 1: approved by director",
      doubtful_totals.join("\n"),
      "case 1: housing, kept until 2021-01-15, grace ends 2026-12-31",
      "case 2: housing, kept until 2022-03-01, left out",
      "case 4: advice, kept until 2016-07-15, grace ends 2027-01-19",
      "case 12: advice, kept until 2019-02-28, left out",
      "document 9: deed, cases 2, kept until 2026-06-01, left out",
      "document 10: letter, cases 1, kept until 2021-01-15, grace ends 2026-12-31",
      "document 11: letter, cases 2, kept until 2022-03-01, left out",
      "document 40: letter, cases 4, kept until 2016-07-15, grace ends 2027-01-19",
    ])

    totals = """
      case advice (18 months): 1, kept until 2019-02-28 to 2019-02-28
      case housing (6 years): 1, kept until 2022-03-01 to 2022-03-01
      document deed (12 years): 1, kept until 2026-06-01 to 2026-06-01
      document letter (0 years): 1, kept until 2022-03-01 to 2022-03-01
      """
    expect disposal("propose") == printed(["proposal 2: waiting", totals])
    expect disposal("approve 2 --except 12 --by solicitor")
      == printed(["proposal 2: approved by solicitor", "case 12: left out"])
    expect disposal("show 2") == printed([
      "proposal 2: approved by solicitor",
      totals,
      "case 2: housing, kept until 2022-03-01, grace ends 2026-12-31",
      "case 12: advice, kept until 2019-02-28, left out",
      "document 9: deed, cases 2, kept until 2026-06-01, grace ends 2026-12-31",
      "document 11: letter, cases 2, kept until 2022-03-01, grace ends 2026-12-31",
    ])
    expect disposal("show 1") == first
  })
}

test "the first id that isn't a case in the proposal is named, after every other refusal" {
  with_doubtful_proposal(() => {
    id = each(5, 9, 99, 0, -1)
    ids = "--except 1 --except {id} --except 3"
    expect_refused("approve 1 --by director {ids}", "disposal: case {id} isn't in that proposal\n")
    expect_refused("approve 2 --by director {ids}", "no such proposal")
    expect_refused("approve 1 --by volunteer {ids}", "approvers")

    write_file("office/register.csv", old_register.replace("9030", "9031"))
    expect_refused("approve 1 --by director {ids}", "edited")
    write_file("office/register.csv", old_register)

    _ = disposal("approve 1 --by director --except 2")
    expect_refused("approve 1 --by director {ids}", "already approved")
    _ = disposal("propose")
    expect_refused("approve 2 --by director {ids}", "case 1 isn't in")
    _ = disposal("withdraw 2")
    expect_refused("approve 2 --by director {ids}", "withdrawn")
  })
}

test "a case that's left out stays with its document, and they go under a later approval" {
  with_two_cases(() => {
    plan = disposal("plan")
    leave_out_second_case(1, [20])
    expect disposal("plan") == plan
    expect disposal("proposals") == printed(["proposal 1: approved by director"])
    expect disposal("run") == printed([
      "document 10: deleted, with receipt 5010",
      "case 1: removed",
      "waiting for approval: 2",
    ])
    expect Peers.in_state(:quarantined) == [20]

    approve_next(2, "solicitor")
    expect disposal("run")
      == printed(["document 20: deleted, with receipt 5020", "case 2: removed"])
    expect approvals_in_register() == [
      "document 10: 1,director",
      "case 1: 1,director",
      "document 20: 2,solicitor",
      "case 2: 2,solicitor",
    ]
    expect fates(1) == ["case 1: gone", "case 2: gone", "document 10: gone", "document 20: gone"]
    expect fates(2) == ["case 2: gone", "document 20: gone"]
  })
}

test "a folder that has never left anything out is saved as it was before --except" {
  with_old_folder(() => {
    approve_next(1)
    expect (read_file("office/ledger.json") else "").ends_with(`Z"},"is_withdrawn":false}]]}`)
  })
}

test "every case may be left out, and still shows so after a withdrawal" {
  with_two_cases(() => {
    _ = disposal("propose")
    lines = ["case 1", "case 2", "document 10", "document 20"].map(item => "{item}: left out")
    expect disposal("approve 1 --by director --except 2 --except 1")
      == printed(["proposal 1: approved by director", lines.join("\n")])
    expect disposal("run") == printed(["waiting for approval: 4"])
    expect disposal("withdraw 1").exit_code == 0 and fates(1) == lines
  })
}

test "a document that has been dropped isn't left out" {
  with_two_cases(() => {
    _ = disposal("propose")
    Peers.put(documents: [letter(20, [2])])
    _ = disposal("run")
    expect disposal("approve 1 --by director --except 2")
      == printed(["proposal 1: approved by director", "case 2: left out"])
    expect fates(1).has("document 20: dropped")
  })
}

// What `show 1` prints of the folder with a dropped case, given the fates of case 2 and of its
// documents.
fn shown_with_dropped_case(state: Str, case: Str, documents: Str) -> CommandResult {
  printed([
    "proposal 1: {state}",
    "case advice (18 months): 1, kept until 2016-07-15 to 2016-07-15",
    "case housing (6 years): 3, kept until 2021-01-15 to 2022-03-01",
    "document deed (12 years): 1, kept until 2026-06-01 to 2026-06-01",
    "document letter (0 years): 3, kept until 2016-07-15 to 2022-03-01",
    "case 1: housing, kept until 2021-01-15, grace ends 2026-12-31",
    "case 2: housing, kept until 2022-03-01, {case}",
    "case 3: advice, kept until 2016-07-15, grace ends 2026-12-31",
    "case 4: housing, kept until 2021-01-15, gone",
    "document 10: letter, cases 1, kept until 2021-01-15, grace ends 2026-12-31",
    "document 20: letter, cases 2, kept until 2022-03-01, {documents}",
    "document 21: deed, cases 2, kept until 2026-06-01, {documents}",
    "document 30: letter, cases 3, kept until 2016-07-15, dropped",
  ])
}

test "a dropped case can be left out, but not one that has gone or was never in the proposal" {
  with_old_folder(() => {
    write_folder_with_dropped_case()
    remove_file("office/register.csv")
    expect disposal("show 1")
      == shown_with_dropped_case("waiting", "dropped", "grace ends 2026-12-31")
    expect_refused(
      "approve 1 --by director --except 2 --except 4",
      "disposal: case 4 isn't in that proposal\n",
    )
    expect disposal("approve 1 --by director --except 2") == printed([
      "proposal 1: approved by director",
      "case 2: left out",
      "document 20: left out",
      "document 21: left out",
    ])
    expect disposal("show 1")
      == shown_with_dropped_case("approved by director", "left out", "left out")
    expect disposal("propose") == printed([
      "proposal 2: waiting",
      "case housing (6 years): 1, kept until 2022-03-01 to 2022-03-01",
      "document deed (12 years): 1, kept until 2026-06-01 to 2026-06-01",
      "document letter (0 years): 2, kept until 2016-07-15 to 2022-03-01",
    ])
    expect_refused(
      "approve 2 --by solicitor --except 3",
      "disposal: case 3 isn't in that proposal, but its document 30 is\n",
    )
  })
}

test "a case that's left out after a later approval is proposed again once that's withdrawn" {
  with_old_folder(() => {
    write_folder_with_dropped_case()
    case_and_letter = """
      case housing (6 years): 1, kept until 2022-03-01 to 2022-03-01
      document letter (0 years): 1, kept until 2016-07-15 to 2016-07-15
      """
    expect disposal("propose") == printed(["proposal 2: waiting", case_and_letter])
    expect disposal("approve 2 --by solicitor") == printed(["proposal 2: approved by solicitor"])
    expect disposal("approve 1 --by director --except 2") == printed([
      "proposal 1: approved by director",
      "case 2: left out",
      "document 20: left out",
      "document 21: left out",
    ])
    expect disposal("propose") == printed([
      "proposal 3: waiting",
      "document deed (12 years): 1, kept until 2026-06-01 to 2026-06-01",
      "document letter (0 years): 1, kept until 2022-03-01 to 2022-03-01",
    ])

    expect disposal("withdraw 2") == printed(["proposal 2: withdrawn"])
    expect disposal("propose") == printed(["proposal 4: waiting", case_and_letter])
    expect disposal("proposals") == printed([
      "proposal 1: approved by director",
      "proposal 2: withdrawn",
      "proposal 3: waiting",
      "proposal 4: waiting",
    ])
  })
}

test "a refusal names the case's lowest document that's still in the proposal" {
  with_two_cases(() => {
    _ = disposal("propose")
    Peers.put(documents: [letter(23, [2])])
    run_and_poll()
    Peers.put(documents: [letter(21, [2]), letter(22, [1, 2]), letter(19, [1])])
    run_and_poll()
    _ = disposal("propose")
    Peers.put(documents: [letter(21, [2])])
    run_and_poll()
    expect_refused("approve 2 --by director --except 2", "but its document 22 is\n")
  })
}

test "a case that was edited or held after it was proposed is left out, and keeps its document" {
  with_two_cases(() => {
    _ = disposal("propose")
    if each(false, true) { set_case_hold(2, is_held: true) } else { edit_case(2) }
    run_and_poll()
    expect disposal("approve 1 --by director --except 2").stdout.contains("case 2: left out\n")

    Peers.put([expired_case(2)])
    run_and_poll()
    expect Peers.case_ids() == [2] and Peers.in_state(:quarantined) == [20]

    approve_next(2, "solicitor")
    expect disposal("run").exit_code == 0 and Peers.versions() == []
  })
}

// Case 2 has been dropped from proposal 1, and is in proposal 2 with its new document 21. Both
// proposals are waiting.
fn with_case_proposed_again(scene: fn()) {
  with_two_cases(() => {
    _ = disposal("propose")
    Peers.put(documents: [letter(21, [2])])
    change_second_case()
    _ = disposal("propose")
    scene()
  })
}

test "leaving out a dropped case changes no other proposal, and a later one can approve it" {
  with_case_proposed_again(() => {
    second = disposal("show 2")
    expect disposal("approve 1 --by director --except 2")
      == printed(["proposal 1: approved by director", "case 2: left out", "document 20: left out"])
    expect disposal("show 2") == second and fates(1).has("case 2: left out")

    expect disposal("approve 2 --by solicitor").exit_code == 0
    approve_next(3)
    expect disposal("run").exit_code == 0 and Peers.versions() == []
    expect approvals_in_register().has("case 2: 2,solicitor")
  })
}

test "a case is kept though a later proposal was approved before it was left out" {
  with_case_proposed_again(() => {
    _ = disposal("approve 2 --by solicitor")
    second = disposal("show 2")
    _ = disposal("approve 1 --by director --except 2")
    approve_next(3)
    expect disposal("run") == printed([
      "document 10: deleted, with receipt 5010",
      "case 1: removed",
      "waiting for approval: 1",
    ])
    expect disposal("show 2") == second and Peers.in_state(:quarantined) == [20, 21]

    _ = disposal("withdraw 2")
    approve_next(4)
    expect disposal("run").exit_code == 0 and Peers.versions() == []
  })
}

test "a folder that had left a case out before dropped ones could be still keeps it" {
  with_two_cases(() => {
    leave_out_second_case(1, [20])
    saved = read_file("office/ledger.json") else ""
    expect saved.contains(`,"overrules":[]`)
    write_file("office/ledger.json", saved.replace(`,"overrules":[]`, ""))
    expect disposal("run").exit_code == 0 and Peers.document_ids() == [20]
  })
}

test "a case waits for a left-out one that it's linked to, or shares a document with" {
  with_two_cases(() => {
    is_linked = each(true, false)
    if is_linked { link_cases(1, 2) } else { Peers.put(documents: [letter(15, [1, 2])]) }
    _ = disposal("run")
    leave_out_second_case(1, Peers.document_ids()[1..])
    expect disposal("run")
      == if is_linked {
        printed(["waiting for approval: 2"])
      } else {
        printed(["document 10: deleted, with receipt 5010", "waiting for approval: 3"])
      }

    approve_next(2, "solicitor")
    expect disposal("run").exit_code == 0 and Peers.versions() == []
    expect approvals_in_register().has("case 1: 1,director")
  })
}

test "a left-out case keeps the documents of the cases that are linked to it, however far" {
  documents = [1, 2, 3, 4].map(id => letter(10 * id, [id]))
  with_records(chain_of_three() + [expired_case(4)], documents, () => {
    drop_grace_period()
    add_approvers()
    _ = disposal("run")
    _ = disposal("propose")
    expect disposal("approve 1 --by director --except 3")
      == printed(["proposal 1: approved by director", "case 3: left out", "document 30: left out"])
    expect disposal("run") == printed([
      "document 40: deleted, with receipt 5040",
      "case 4: removed",
      "waiting for approval: 2",
    ])
    expect Peers.in_state(:quarantined) == [10, 20, 30]

    approve_next(2, "solicitor")
    expect fates(2) == ["case 3: grace ends 2027-03-01", "document 30: grace ends 2027-03-01"]
    expect disposal("run").exit_code == 0 and Peers.versions() == []
    expect approvals_in_register().sorted() == [
      "case 1: 1,director",
      "case 2: 1,director",
      "case 3: 2,solicitor",
      "case 4: 1,director",
      "document 10: 1,director",
      "document 20: 1,director",
      "document 30: 2,solicitor",
      "document 40: 1,director",
    ]
  })
}

test "a left-out case keeps them even when a case in between is removed" {
  with_records(chain_of_three(), [letter(10, [1])], () => {
    drop_grace_period()
    add_approvers()
    _ = disposal("run")
    _ = disposal("propose")
    _ = disposal("approve 1 --by director --except 3")
    Peers.remove_by_hand(2)
    _ = disposal("run")
    expect Peers.in_state(:quarantined) == [10] and Peers.case_ids() == [1, 3]
  })
}

test "a document stays approved and waits, if its case is linked to a left-out one in mid-run" {
  with_two_cases(() => {
    leave_out_second_case(1, [20])
    Peers.put_after_listing([expired_case(1, linked: [2]), expired_case(2, linked: [1])])
    expect disposal("run") == printed(["waiting for approval: 2"])
    expect fates(1).has("document 10: grace ends 2027-03-01")
  })
}

test "a left-out case keeps a document that's approved elsewhere, until it's approved itself" {
  with_document_approved_apart(() => {
    expect disposal("run") == printed(["waiting for approval: 1"])
    expect Peers.in_state(:quarantined) == [20]
    expect fates(1) == ["case 2: dropped", "document 20: grace ends 2027-03-01"]

    approve_next(3, "solicitor")
    expect disposal("run").exit_code == 0
    expect approvals_in_register() == ["document 20: 1,director", "case 2: 3,solicitor"]
  })
}

test "nothing but a later approval of the case itself releases its documents" {
  with_document_approved_apart(() => {
    match each(0..6) {
      0 => change_second_case()
      1 => expect disposal("withdraw 2").exit_code == 0
      2 => _ = disposal("propose")
      3 => {
        _ = disposal("propose")
        change_second_case()
        expect disposal("approve 3 --by director").exit_code == 0
      }
      4 => {
        approve_next(3)
        expect disposal("withdraw 3").exit_code == 0
      }
      else => leave_out_second_case(3, [])
    }

    expect disposal("run") == printed(["waiting for approval: 1"])
    expect Peers.in_state(:quarantined) == [20]
  })
}

test "a left-out case keeps documents that are approved later without it, even after a hold" {
  with_two_cases(() => {
    leave_out_second_case(1, [20])
    Peers.put(documents: [letter(21, [2])])
    for is_held in [true, false] {
      set_case_hold(2, is_held)
      run_and_poll()
    }

    _ = disposal("propose")
    change_second_case()
    expect disposal("approve 2 --by solicitor").exit_code == 0
    expect disposal("run") == printed(["waiting for approval: 1"])
    expect Peers.in_state(:quarantined) == [20, 21]
  })
}

test "a case that's dropped after a later approval keeps nothing, unless it's left out again" {
  with_document_approved_apart(() => {
    approve_next(3)
    edit_rules(`"grace_days": 0`, `"grace_days": 30`)
    change_second_case()
    is_left_out = each(false, true)
    if is_left_out { leave_out_second_case(4, []) }
    wait(30 * day)
    expect disposal("run").exit_code == 0 and Peers.case_ids() == [2]
    expect Peers.document_ids().has(20) == is_left_out
  })
}

test "without approvers, a left-out case goes like any other" {
  with_two_cases(() => {
    leave_out_second_case(1, [20])
    remove_approvers()
    expect disposal("run").exit_code == 0
    expect approvals_in_register()
      == ["document 10: 1,director", "document 20: ,", "case 1: 1,director", "case 2: ,"]
  })
}

test "a left-out case that has gone doesn't keep a shared document for ever" {
  with_two_cases(() => {
    Peers.put([open_case(3)], [letter(30, [2, 3])])
    leave_out_second_case(1, [20])
    remove_approvers()
    run_and_poll()
    expect Peers.case_ids() == [3]

    add_approvers()
    Peers.put([expired_case(3)])
    run_and_poll()
    approve_next(2)
    expect disposal("run").exit_code == 0 and Peers.versions() == []
  })
}

// The deletions of documents 10 and 20 are pending, under proposal 1. Its periods have changed, and
// proposal 2 has been approved without case 2 and document 20.
fn with_left_out_deletion(scene: fn()) {
  with_two_cases(() => {
    approve_next(1, "solicitor")
    Peers.set_deletion_time(2m)
    run_without_polling()
    edit_rules("0 years", "1 year")
    run_without_polling()
    leave_out_second_case(2, [20])
    expect Peers.in_state(:deleting) == [10, 20]
    scene()
  })
}

test "leaving a case out cancels its document's pending deletion, and no other" {
  with_left_out_deletion(() => {
    expect disposal("run") == printed([
      "document 20: restored, as a case that uses it was left out",
      "document 10: deleted, with receipt 5010",
      "case 1: removed",
      "waiting for approval: 1",
    ])
    expect disposal("run") == printed([
      "document 20: quarantined, and its grace period has begun",
      "waiting for approval: 2",
    ])
  })
}

test "a deletion that leaving out came too late for is reported, and keeps its own approval" {
  with_left_out_deletion(() => {
    if each(true, false) { Peers.start_fault(:too_late_to_cancel) } else { wait(2m) }
    result = disposal("run")
    expect result.exit_code == 1
    expect result.stderr.contains("document 20: already deleted, though case 2 now has to be kept")
    expect approvals_in_register().has("document 20: 1,solicitor")
    expect disposal("run") == printed(["waiting for approval: 1"])
  })
}

test "leaving a case out cancels a linked case's pending deletion, or reports that it's too late" {
  with_left_out_deletion(() => {
    link_cases(1, 2)
    if each(true, false) {
      result = disposal("run")
      expect result.exit_code == 0 and Peers.in_state(:active) == [10, 20]
      expect result.stdout.contains("document 10: restored, as a linked case was left out\n")
    } else {
      if each(true, false) { Peers.start_fault(:too_late_to_cancel) } else { wait(2m) }
      result = disposal("run")
      expect result.exit_code == 1
      expect result.stderr.contains("10: already deleted, though case 1 now has to be kept")
    }
  })
}

test "the register names no approval for a left-out document that someone else deletes" {
  with_two_cases(() => {
    leave_out_second_case(1, [20])
    Peers.delete_by_hand(20)
    expect disposal("run").exit_code == 1
    expect approvals_in_register().has("document 20: ,") and fates(1).has("document 20: gone")
  })
}

test "a removal is reported if the case turns out to be linked to a left-out one" {
  with_two_cases(() => {
    link_cases(1, 2)
    run_and_poll()
    approve_next(1)
    Peers.start_fault(:removed_cases_fail_to_load)
    run_and_poll()
    for command in ["withdraw 1", "propose", "approve 2 --by director --except 1"] {
      expect disposal(command).exit_code == 0
    }

    Peers.mend()
    expect disposal("run").stderr
      == "disposal: case 2: already deleted, though case 1 now has to be kept\n"
  })
}

// ## Approval, with failures and races

// What people know of a proposal. Its records have the versions that the run before it left.
data SeenProposal {
  records: List<(Item, Int)>,
  by: Text? = none,
  is_withdrawn: Bool = false,
  approved_cases: List<Int> = [],
  left_out_cases: List<Int> = [],
  // How many approvals came before its own.
  turn: Int = 0,
}

data Witness {
  versions: List<(Item, Int)> = [],
  proposals: List<SeenProposal> = [],
  // The row that the register owes for each record's latest request.
  rows: Map<Item, Text> = Map(),
}

type Few = Int where 0 <= it <= 2

type Step =
  | event(Event)
  | propose
  | approve(from_last: Few)
  | withdraw(from_last: Few)
  | sign_off
  | leave_out(OfficeCase)

type Steps = List<Step> where it.size <= 14

fn Witness.act(edit self, step: Step) {
  match step {
    :event(event) => {
      kept = @kept_records()
      play(event)
      if event is :run | :run_without_polling { @check_run(kept) }
    }
    :propose => if disposal("propose").stdout != "nothing to propose\n" {
      shown = disposal("show {@proposals.size + 1}").stdout
      records = @versions.filter(((item, _)) => shown.contains("\n{item}:"))
      @proposals.push(SeenProposal { records })
    }
    :approve(from_last) => @approve(@proposals.size - from_last, [])
    :leave_out(case) => {
      @act(:propose)
      @approve(@proposals.size, [case])
    }
    :withdraw(from_last) => {
      number = @proposals.size - from_last
      if disposal("withdraw {number}").exit_code == 0 { @proposals[number - 1].is_withdrawn = true }
    }
    :sign_off => for part in [Step.propose, :approve(0), :event(:run_without_polling)] {
      @act(part)
    }
  }
}

fn Witness.approve(edit self, number: Int, excepted: [Int]) {
  by = if number % 2 == 0 { "solicitor" } else { "director" }
  options = excepted.map(id => " --except {id}").join("")
  is_allowed = @proposals.get(number - 1) is some(waiting)
    and waiting.by is none
    and not waiting.is_withdrawn
    and excepted.all(
      id => fates(number).any(fate => fate.starts_with("case {id}:") and not fate.ends_with("gone"))
    )
  expect (disposal("approve {number} --by {by}{options}").exit_code == 0) == is_allowed
  if not is_allowed { return }

  shown = fates(number).join("\n")
  left_out = with_their_documents(excepted)
  turn = @proposals.count(seen => seen.by is not none)
  edit seen = @proposals[number - 1]
  seen.turn = turn
  seen.by = by
  seen.approved_cases = [1, 2, 3].filter(id => shown.contains("case {id}: grace ends"))
  seen.left_out_cases = copy excepted
  seen.records.retain(((item, _)) => not left_out.has(item))
}

fn with_their_documents(cases: [Int]) -> List<Item> {
  documents = Peers.document_ids().filter_map(id => Peers.document(id))
  used = documents.filter(document => document.cases.any(id => cases.has(Int(id))))
  cases.map(id => Item.case(CaseId(id))) + used.map(document => Item.document(document.id))
}

// The cases that have been left out and not approved since, and those that are linked to them, with
// their documents.
fn Witness.kept_records(self) -> List<Item> {
  var cases = List<Int>()
  for at, seen in @proposals {
    since = @proposals[at + 1..].filter(later => later.turn > seen.turn and not later.is_withdrawn)
    approved = since.flat_map(later => later.approved_cases)
    cases.extend(seen.left_out_cases.filter(id => not approved.has(id)))
  }

  on_server = Peers.case_ids().filter_map(id => Peers.case(id))
  for _ in on_server {
    for case in on_server {
      if cases.has(Int(case.id)) { cases.extend(case.linked.map(id => Int(id))) }
    }
  }

  with_their_documents(cases)
}

fn Witness.check_run(edit self, kept: [Item]) {
  for request in Peers.take_requests() {
    expect not kept.has(request.0)
    at = @proposals.find_last_where(seen => seen.records.has(request)) else panic("it was proposed")
    by = @proposals[at].by else panic("it was approved")
    expect not @proposals[at].is_withdrawn
    @rows[request.0] = "{request.0}: {at + 1},{by}"
  }

  @versions = Peers.versions()
}

test "whatever people do, each record goes under an approval that stands, and the register names it" (
  steps: Steps,
) {
  set_time_limit(120s)
  with_office(() => {
    drop_grace_period()
    add_approvers()
    Peers.put([expired_case(3)])
    Peers.set_deletion_time(2m)
    var witness = Witness {}
    witness.act(:event(:run))
    for step in steps { witness.act(step) }

    lift_holds_and_mend_servers()
    for step in [Step.event(:run), :event(:run), :sign_off, :event(:run)] { witness.act(step) }
    expect Peers.versions() == []
    expect approvals_in_register().sorted() == witness.rows.values().sorted()
  })
}

// Few of the stories above part a case from its documents, so each of these begins that way.
test "whatever people do once a case is left out, its documents wait until it's approved" (
  case: OfficeCase,
  steps: Steps,
) {
  set_time_limit(120s)
  with_office(() => {
    add_approvers()
    Peers.put([expired_case(3)])
    Peers.set_deletion_time(2m)
    var witness = Witness {}
    for step in [Step.event(:run), :sign_off] { witness.act(step) }
    edit_case(case)
    for step in [Step.event(:run), :leave_out(case)] { witness.act(step) }

    expect witness.kept_records().size > 1
    wait(31 * day)
    for step in steps { witness.act(step) }
    witness.act(:event(:run))
  })
}

// Case 1 or 3 is edited after each of three proposals, so they all list it but only the last has
// it.
test "whichever proposals leave out a dropped case, and in whatever order, it's kept till approved" {
  set_time_limit(120s)
  case = each(1, 3)
  order = each([1, 2, 3], [1, 3, 2], [2, 1, 3], [2, 3, 1], [3, 1, 2], [3, 2, 1])
  leaves_out = [each(false, true), each(false, true), each(false, true)]
  runs_between = each(false, true)
  with_office(() => {
    drop_grace_period()
    add_approvers()
    Peers.put([expired_case(3)])
    Peers.set_deletion_time(2m)
    var witness = Witness {}
    for _ in 0..3 {
      edit_case(case)
      for step in [Step.event(:run), :propose] { witness.act(step) }
    }

    for number in order {
      witness.approve(number, if leaves_out[number - 1] { [case] } else { [] })
      if runs_between { witness.act(:event(:run_without_polling)) }
    }

    witness.act(:event(:run))
    for step in [Step.withdraw(0), :event(:run), :sign_off, :event(:run)] { witness.act(step) }
    expect Peers.versions() == []
    expect approvals_in_register().sorted() == witness.rows.values().sorted()
  })
}
