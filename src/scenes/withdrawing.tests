// Withdrawing a proposal.
import server/scenarios { Behavior, Peers, set_peer_behavior, write_file }
import ../main { disposal, printed, with_records }
import ../samples { expired_case, letter }
import ../support/commands {
  approve_next, expect_refused, fates, pass_grace_period, run_without_polling,
}
import ../support/fake_servers { FakeServers }
import ../support/offices { with_approvers, with_old_folder, with_pending_deletions }
import ../support/register_rows { approvals_in_register }
import ../support/rule_changes { add_approvers, edit_rules, remove_approvers }
import ../support/saved_folders { register_with_removed_case, write_folder_with_dropped_case }
import ../support/staff { edit_document }

with scenarios, Peers = FakeServers.new()

test "a withdrawal drops its records, whose grace periods go on" {
  with_records([expired_case(1)], [letter(10, [1])], () => {
    add_approvers()
    pass_grace_period()
    _ = disposal("propose")
    if each(true, false) { _ = disposal("approve 1 --by director") }
    expect disposal("withdraw 1") == printed(["proposal 1: withdrawn"])
    expect_refused("withdraw 1", "withdrawn")
    expect fates(1) == ["case 1: dropped", "document 10: dropped"]
    expect disposal("run") == printed(["waiting for approval: 2"])

    approve_next(2)
    expect disposal("run")
      == printed(["document 10: deleted, with receipt 5010", "case 1: removed"])
  })
}

test "a withdrawal cancels what's pending, and a later run quarantines it afresh" {
  with_pending_deletions(() => {
    _ = disposal("withdraw 1")
    Peers.delete_by_hand(10)
    expect disposal("run") == printed([
      "document 11: restored, as its proposal was withdrawn",
      "document 10: deleted, with receipt 5010",
      "waiting for approval: 1",
    ])
    expect approvals_in_register() == ["document 10: 1,director"]
    expect Peers.in_state(:active) == [11] and Peers.case_ids() == [1]
    expect_refused("approve 1 --by director", "withdrawn")

    _ = disposal("run")
    _ = disposal("propose")
    expect fates(2) == ["case 1: grace ends 2027-03-01", "document 11: grace ends 2027-03-01"]
    expect disposal("proposals") == printed(["proposal 1: withdrawn", "proposal 2: waiting"])
  })
}

test "a withdrawal still cancels after a drop, a new approval or the end of the approvers" {
  with_pending_deletions(() => {
    if each(false, true) {
      edit_rules("0 years", "1 year")
      run_without_polling()
      expect Peers.in_state(:deleting) == [10, 11]
    }

    _ = disposal("withdraw 1")
    if each(false, true) { approve_next(2) }
    if each(false, true) { remove_approvers() }
    expect disposal("run").exit_code == 0
    expect Peers.in_state(:active) == [10, 11] and Peers.case_ids() == [1]
  })
}

test "a withdrawal cancels a deletion from before there were approvers" {
  with_records([expired_case(1)], [letter(10, [1])], () => {
    pass_grace_period()
    run_without_polling()
    add_approvers()
    _ = disposal("propose")
    _ = disposal("withdraw 1")
    expect disposal("run").exit_code == 0 and Peers.in_state(:active) == [10]
  })
}

test "a withdrawal doesn't cancel what a later proposal has taken over" {
  with_approvers(() => {
    _ = disposal("run")
    approve_next(1)
    Peers.set_deletion_time(2m)
    edit_document(11)
    run_without_polling()
    approve_next(2)
    run_without_polling()
    _ = disposal("withdraw 1")
    expect disposal("run").exit_code == 0 and Peers.in_state(:active) == [10]
    expect approvals_in_register() == ["document 11: 2,director"]
  })
}

test "a canceling that fails is reported, and is tried again" {
  with_pending_deletions(() => {
    _ = disposal("withdraw 1")
    set_peer_behavior("documents", Behavior { path: "/documents/10/", response: :status(500) })
    result = disposal("--wait 0s run")
    expect result.exit_code == 1
    expect result.stderr.contains("10: can't restore it, though its proposal was withdrawn")

    set_peer_behavior("documents", Behavior { path: "/documents/10/" })
    expect disposal("run").exit_code == 0 and Peers.in_state(:active) == [10]
  })
}

test "a withdrawal is refused if the register has been edited" {
  with_old_folder(() => {
    write_folder_with_dropped_case()
    write_file("office/register.csv", register_with_removed_case.replace("01-15", "01-16"))
    expect_refused("withdraw 1", "edited")
  })
}
