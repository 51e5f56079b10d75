// A deletion that a hold came too late for is reported.
import server/scenarios { CommandResult, Peers, day, wait }
import ../main { disposal, printed, with_records }
import ../records { Case }
import ../samples { expired_case, held, letter, open_case }
import ../support/commands { pass_grace_period }
import ../support/fake_servers { FakeServers }
import ../support/register_rows { registered }
import ../support/rule_changes { drop_grace_period }

with scenarios, Peers = FakeServers.new()

test "a hold that came after the deletion is reported" {
  with_records([expired_case(1)], [letter(10, [1])], () => {
    pass_grace_period()
    _ = disposal("--wait 0s run")
    wait(1m)
    Peers.put([held(expired_case(1))])
    expect disposal("run") == CommandResult {
      exit_code: 1,
      stdout: "document 10: deleted, with receipt 5010\n",
      stderr: "disposal: document 10: already deleted, though case 1 now has to be kept\n",
    }
  })
}

test "a hold that comes too late to cancel is reported by the run that polls, and only once" {
  with_records([expired_case(1), open_case(2)], [letter(10, [1])], () => {
    drop_grace_period()
    Peers.start_fault(:too_late_to_cancel)

    changes: List<Case> = if each(true, false) {
      [held(expired_case(1))]
    } else {
      [expired_case(1, linked: [2]), open_case(2, linked: [1])]
    }

    Peers.put_after_call("GET deletions 10", changes)
    result = disposal("run")
    expect result.exit_code == 1
    expect result.stderr.lines() == [
      "disposal: document 10: can't restore it, though it has to be kept: the peer refused it: 409",
      "disposal: document 10: already deleted, though case 1 now has to be kept",
    ]
    expect registered("document") == ["document 10"]
    expect disposal("run") == printed([])
  })
}

test "a loss that a run couldn't look for is reported by the next" {
  with_records([expired_case(1)], [letter(10, [1])], () => {
    pass_grace_period()
    Peers.set_deletion_time(0s)
    Peers.put_after_call("GET deletions 10", [held(expired_case(1))])
    Peers.start_fault_at("PUT deletions 10", :cases_are_down)
    expect disposal("run").exit_code == 3 and registered("document") == ["document 10"]

    Peers.mend()
    result = disposal("run")
    expect result.exit_code == 1 and result.stderr.contains("10: already deleted, though case 1")
  })
}

test "a hold that comes too late for a linked case is reported" {
  with_records([expired_case(1, linked: [2]), expired_case(2, linked: [1])], [], () => {
    pass_grace_period()
    Peers.put_after_call("DELETE cases 2", [held(expired_case(1, linked: [2]))])
    expect disposal("run") == CommandResult {
      exit_code: 1,
      stdout: "case 2: removed\ncase 1: kept, as the recheck found a change\n",
      stderr: "disposal: case 2: already deleted, though case 1 now has to be kept\n",
    }

    expect disposal("run") == printed([])
  })
}

test "a removal that can't be confirmed isn't taken for a hold on the linked case" {
  cases = [expired_case(1, linked: [2]), expired_case(2, linked: [1])]
  with_records(cases, [letter(10, [1])], () => {
    pass_grace_period()
    Peers.start_fault(:removed_cases_fail_to_load)
    expect disposal("run") == CommandResult {
      exit_code: 1,
      stdout: "document 10: deleted, with receipt 5010\n",
      stderr: "disposal: case 2: can't confirm its removal: the peer responded with 500\n",
    }

    Peers.mend()
    expect disposal("run") == printed(["case 2: removed", "case 1: removed"])
  })
}

test "whatever fails, a document that's lost to a hold is reported" {
  set_time_limit(120s)
  with_records([expired_case(1)], [letter(10, [1])], () => {
    pass_grace_period()
    Peers.start_fault(:too_late_to_cancel)
    Peers.put_after_call("PUT deletions 10", [held(expired_case(1))])
    var errors = simulate(() => disposal("run")).stderr

    // A clock that's put back starts the grace period again.
    for _ in 0..2 {
      wait(31 * day)
      errors += disposal("run").stderr
    }

    expect errors.contains("document 10: already deleted, though case 1 now has to be kept")
    expect registered("document") == ["document 10"] and Peers.case_ids() == [1]
  })
}
