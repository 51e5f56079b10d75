// Signing off, with failures and races.
import tasks
import server/scenarios { Peers, check_all_or_nothing, check_concurrent, wait }
import ../main { disposal, with_records }
import ../samples { expired_case, letter }
import ../support/commands { approve_next, pass_grace_period, run_and_poll }
import ../support/fake_servers { FakeServers }
import ../support/offices {
  with_approvers, with_document_approved_apart, with_doubtful_proposal, with_old_folder,
}
import ../support/register_rows { approvals_in_register }
import ../support/rule_changes { add_approvers }

with scenarios, Peers = FakeServers.new()

test "propose, approve and withdraw leave while a run has the folder, and the others don't" {
  with_approvers(() => {
    _ = disposal("run")
    approve_next(1)
    Peers.set_deletion_time(2m)
    _ = tasks.all(
      () => run_and_poll(),
      () => {
        _ = tasks.sleep(10s)
        commands = ["propose", "approve 1 --by director", "withdraw 1", "show 1", "proposals"]
        expect commands.map(command => disposal(command).exit_code) == [4, 4, 4, 0, 0]
      },
    )
  })
}

test "two people who act on a proposal at once take turns" {
  set_time_limit(120s)
  with_old_folder(() => {
    _ = disposal("propose")
    check_concurrent(
      "--folder office {each("approve 1 --by director", "withdraw 1")}",
      "--folder office {each("approve 1 --by solicitor", "withdraw 1", "propose")}",
      reads: ["--folder office proposals"],
      busy: ["using the folder"],
    )
  })
}

test "a proposal, an approval or a withdrawal is saved whole or not at all" {
  set_time_limit(120s)
  with_old_folder(() => {
    command = each("propose", "approve 1 --by director", "withdraw 1")
    if command != "propose" { _ = disposal("propose") }
    check_all_or_nothing("--folder office {command}", reads: ["--folder office show 1"])
  })
}

test "an approval and what it leaves out are saved together or not at all" {
  set_time_limit(120s)
  with_doubtful_proposal(() => {
    check_all_or_nothing("--folder office approve 1 --by director --except 2 --except 4", reads: [
      "--folder office show 1",
    ])
  })
}

test "of two people who leave out different cases at once, one has the whole say" {
  set_time_limit(120s)
  with_doubtful_proposal(() => {
    check_concurrent(
      "--folder office approve 1 --by director --except 2",
      "--folder office {each("approve 1 --by solicitor --except 4", "propose")}",
      reads: ["--folder office show 1", "--folder office proposals"],
      busy: ["using the folder"],
    )
  })
}

test "whatever fails, a document that waits for a left-out case isn't requested or counted as so" {
  set_time_limit(120s)
  with_document_approved_apart(() => {
    _ = simulate(() => disposal("run"))
    Peers.delete_by_hand(20)
    run_and_poll()
    expect Peers.take_requests() == [] and approvals_in_register() == ["document 20: ,"]
  })
}

test "whatever fails while deleting, the register names the approval, though it's then withdrawn" {
  set_time_limit(120s)
  with_records([expired_case(1)], [letter(10, [1])], () => {
    add_approvers()
    pass_grace_period()
    approve_next(1)
    _ = simulate(() => disposal("run"))
    wait(1m)
    expect disposal("withdraw 1").exit_code == 0

    requested = Peers.take_requests().map(((item, _)) => "{item}: 1,director")
    expect disposal("run").exit_code == 0 and Peers.take_requests() == []
    expect approvals_in_register() == requested
  })
}
