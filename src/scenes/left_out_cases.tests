// What a left-out case keeps, and what releases it.
import server/scenarios { Peers, day, wait }
import ../main { disposal, printed, with_records }
import ../samples { chain_of_three, expired_case, letter, open_case }
import ../support/commands {
  approve_next, change_second_case, fates, leave_out_second_case, run_and_poll, run_without_polling,
}
import ../support/fake_servers { FakeServers }
import ../support/offices { with_document_approved_apart, with_two_cases }
import ../support/register_rows { approvals_in_register }
import ../support/rule_changes { add_approvers, drop_grace_period, edit_rules, remove_approvers }
import ../support/staff { link_cases, set_case_hold }

with scenarios, Peers = FakeServers.new()

// The deletions of documents 10 and 20 are pending, under proposal 1. Its periods have changed, and
// proposal 2 has been approved without case 2 and document 20.
fn with_left_out_deletion(scene: fn()) {
  with_two_cases(() => {
    approve_next(1, "solicitor")
    Peers.set_deletion_time(2m)
    run_without_polling()
    edit_rules("0 years", "1 year")
    run_without_polling()
    leave_out_second_case(2, [20])
    expect Peers.in_state(:deleting) == [10, 20]
    scene()
  })
}

test "a case waits for a left-out one that it's linked to, or shares a document with" {
  with_two_cases(() => {
    is_linked = each(true, false)
    if is_linked { link_cases(1, 2) } else { Peers.put(documents: [letter(15, [1, 2])]) }
    _ = disposal("run")
    leave_out_second_case(1, Peers.document_ids()[1..])
    expect disposal("run")
      == if is_linked {
        printed(["waiting for approval: 2"])
      } else {
        printed(["document 10: deleted, with receipt 5010", "waiting for approval: 3"])
      }

    approve_next(2, "solicitor")
    expect disposal("run").exit_code == 0 and Peers.versions() == []
    expect approvals_in_register().has("case 1: 1,director")
  })
}

test "a left-out case keeps the documents of the cases that are linked to it, however far" {
  documents = [1, 2, 3, 4].map(id => letter(10 * id, [id]))
  with_records(chain_of_three() + [expired_case(4)], documents, () => {
    drop_grace_period()
    add_approvers()
    _ = disposal("run")
    _ = disposal("propose")
    expect disposal("approve 1 --by director --except 3")
      == printed(["proposal 1: approved by director", "case 3: left out", "document 30: left out"])
    expect disposal("run") == printed([
      "document 40: deleted, with receipt 5040",
      "case 4: removed",
      "waiting for approval: 2",
    ])
    expect Peers.in_state(:quarantined) == [10, 20, 30]

    approve_next(2, "solicitor")
    expect fates(2) == ["case 3: grace ends 2027-03-01", "document 30: grace ends 2027-03-01"]
    expect disposal("run").exit_code == 0 and Peers.versions() == []
    expect approvals_in_register().sorted() == [
      "case 1: 1,director",
      "case 2: 1,director",
      "case 3: 2,solicitor",
      "case 4: 1,director",
      "document 10: 1,director",
      "document 20: 1,director",
      "document 30: 2,solicitor",
      "document 40: 1,director",
    ]
  })
}

test "a left-out case keeps them even when a case in between is removed" {
  with_records(chain_of_three(), [letter(10, [1])], () => {
    drop_grace_period()
    add_approvers()
    _ = disposal("run")
    _ = disposal("propose")
    _ = disposal("approve 1 --by director --except 3")
    Peers.remove_by_hand(2)
    _ = disposal("run")
    expect Peers.in_state(:quarantined) == [10] and Peers.case_ids() == [1, 3]
  })
}

test "a document stays approved and waits, if its case is linked to a left-out one in mid-run" {
  with_two_cases(() => {
    leave_out_second_case(1, [20])
    Peers.put_after_listing([expired_case(1, linked: [2]), expired_case(2, linked: [1])])
    expect disposal("run") == printed(["waiting for approval: 2"])
    expect fates(1).has("document 10: grace ends 2027-03-01")
  })
}

test "a left-out case keeps a document that's approved elsewhere, until it's approved itself" {
  with_document_approved_apart(() => {
    expect disposal("run") == printed(["waiting for approval: 1"])
    expect Peers.in_state(:quarantined) == [20]
    expect fates(1) == ["case 2: dropped", "document 20: grace ends 2027-03-01"]

    approve_next(3, "solicitor")
    expect disposal("run").exit_code == 0
    expect approvals_in_register() == ["document 20: 1,director", "case 2: 3,solicitor"]
  })
}

test "nothing but a later approval of the case itself releases its documents" {
  with_document_approved_apart(() => {
    match each(0..6) {
      0 => change_second_case()
      1 => expect disposal("withdraw 2").exit_code == 0
      2 => _ = disposal("propose")
      3 => {
        _ = disposal("propose")
        change_second_case()
        expect disposal("approve 3 --by director").exit_code == 0
      }
      4 => {
        approve_next(3)
        expect disposal("withdraw 3").exit_code == 0
      }
      else => leave_out_second_case(3, [])
    }

    expect disposal("run") == printed(["waiting for approval: 1"])
    expect Peers.in_state(:quarantined) == [20]
  })
}

test "a left-out case keeps documents that are approved later without it, even after a hold" {
  with_two_cases(() => {
    leave_out_second_case(1, [20])
    Peers.put(documents: [letter(21, [2])])
    for is_held in [true, false] {
      set_case_hold(2, is_held)
      run_and_poll()
    }

    _ = disposal("propose")
    change_second_case()
    expect disposal("approve 2 --by solicitor").exit_code == 0
    expect disposal("run") == printed(["waiting for approval: 1"])
    expect Peers.in_state(:quarantined) == [20, 21]
  })
}

test "a case that's dropped after a later approval keeps nothing, unless it's left out again" {
  with_document_approved_apart(() => {
    approve_next(3)
    edit_rules(`"grace_days": 0`, `"grace_days": 30`)
    change_second_case()
    is_left_out = each(false, true)
    if is_left_out { leave_out_second_case(4, []) }
    wait(30 * day)
    expect disposal("run").exit_code == 0 and Peers.case_ids() == [2]
    expect Peers.document_ids().has(20) == is_left_out
  })
}

test "without approvers, a left-out case goes like any other" {
  with_two_cases(() => {
    leave_out_second_case(1, [20])
    remove_approvers()
    expect disposal("run").exit_code == 0
    expect approvals_in_register()
      == ["document 10: 1,director", "document 20: ,", "case 1: 1,director", "case 2: ,"]
  })
}

test "a left-out case that has gone doesn't keep a shared document for ever" {
  with_two_cases(() => {
    Peers.put([open_case(3)], [letter(30, [2, 3])])
    leave_out_second_case(1, [20])
    remove_approvers()
    run_and_poll()
    expect Peers.case_ids() == [3]

    add_approvers()
    Peers.put([expired_case(3)])
    run_and_poll()
    approve_next(2)
    expect disposal("run").exit_code == 0 and Peers.versions() == []
  })
}

test "leaving a case out cancels its document's pending deletion, and no other" {
  with_left_out_deletion(() => {
    expect disposal("run") == printed([
      "document 20: restored, as a case that uses it was left out",
      "document 10: deleted, with receipt 5010",
      "case 1: removed",
      "waiting for approval: 1",
    ])
    expect disposal("run") == printed([
      "document 20: quarantined, and its grace period has begun",
      "waiting for approval: 2",
    ])
  })
}

test "a deletion that leaving out came too late for is reported, and keeps its own approval" {
  with_left_out_deletion(() => {
    if each(true, false) { Peers.start_fault(:too_late_to_cancel) } else { wait(2m) }
    result = disposal("run")
    expect result.exit_code == 1
    expect result.stderr.contains("document 20: already deleted, though case 2 now has to be kept")
    expect approvals_in_register().has("document 20: 1,solicitor")
    expect disposal("run") == printed(["waiting for approval: 1"])
  })
}

test "leaving a case out cancels a linked case's pending deletion, or reports that it's too late" {
  with_left_out_deletion(() => {
    link_cases(1, 2)
    if each(true, false) {
      result = disposal("run")
      expect result.exit_code == 0 and Peers.in_state(:active) == [10, 20]
      expect result.stdout.contains("document 10: restored, as a linked case was left out\n")
    } else {
      if each(true, false) { Peers.start_fault(:too_late_to_cancel) } else { wait(2m) }
      result = disposal("run")
      expect result.exit_code == 1
      expect result.stderr.contains("10: already deleted, though case 1 now has to be kept")
    }
  })
}

test "the register names no approval for a left-out document that someone else deletes" {
  with_two_cases(() => {
    leave_out_second_case(1, [20])
    Peers.delete_by_hand(20)
    expect disposal("run").exit_code == 1
    expect approvals_in_register().has("document 20: ,") and fates(1).has("document 20: gone")
  })
}

test "a removal is reported if the case turns out to be linked to a left-out one" {
  with_two_cases(() => {
    link_cases(1, 2)
    run_and_poll()
    approve_next(1)
    Peers.start_fault(:removed_cases_fail_to_load)
    run_and_poll()
    for command in ["withdraw 1", "propose", "approve 2 --by director --except 1"] {
      expect disposal(command).exit_code == 0
    }

    Peers.mend()
    expect disposal("run").stderr
      == "disposal: case 2: already deleted, though case 1 now has to be kept\n"
  })
}
