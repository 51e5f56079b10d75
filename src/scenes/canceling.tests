// A hold cancels a pending deletion, wherever the run reads it.
import random
import tasks
import server/scenarios { Peers, checkpoint, wait }
import ../main { disposal, printed, with_records }
import ../records { Document, DocumentId, Item }
import ../samples { expired_case, held, letter }
import ../support/commands { pass_grace_period, run_and_poll, run_without_polling }
import ../support/fake_servers { FakeServers, Fault }
import ../support/offices { expect_register_matches_servers, with_office }
import ../support/register_rows { registered }
import ../support/stories { Event, play }

with scenarios, Peers = FakeServers.new()

type Seconds = Int where 1 <= it <= 200

// A run in the next test makes about this many calls.
const calls_in_a_run = 50

fn plan_drawn_fault(edit rng: random.Rng) {
  id = 10 + rng.below(4)
  faults: List<Fault> = [
    :call_fails,
    :answer_is_lost,
    :late_request(id),
    :reads_fail(id),
    :cases_are_down,
  ]
  Peers.start_fault_ahead(1 + rng.below(calls_in_a_run), faults[rng.below(faults.size)])
}

test "a hold cancels a pending deletion, and one that's too late to cancel is still registered" {
  with_records([expired_case(1)], [letter(10, [1])], () => {
    pass_grace_period()
    Peers.set_deletion_time(2m)
    _ = disposal("--wait 0s run")
    Peers.put([held(expired_case(1))])

    if each(true, false) {
      expect disposal("run").exit_code == 0
      expect Peers.in_state(:active) == [10] and registered("document") == []
    } else {
      Peers.start_fault(:too_late_to_cancel)
      result = disposal("run")
      expect result.exit_code == 1 and result.stderr.contains("can't restore it")
      expect registered("document") == ["document 10"]
    }
  })
}

test "a hold that stops one document's deletion also cancels another's" {
  with_records([expired_case(1)], [letter(10, [1]), letter(11, [1])], () => {
    pass_grace_period()
    Peers.set_deletion_time(2m)
    Peers.put_after_call("PUT deletions 10", [held(expired_case(1))])
    expect disposal("run") == printed([
      "document 11: kept, as the recheck found a change",
      "document 10: restored, as it has to be kept",
    ])
    wait(1h)
    expect disposal("run").exit_code == 0 and Peers.in_state(:active) == [10, 11]
  })
}

test "a hold that a recheck finds cancels a deletion before the run's next request" {
  documents = [letter(10, [1]), letter(11, [1]), letter(20, [2])]
  with_records([expired_case(1), expired_case(2)], documents, () => {
    pass_grace_period()
    Peers.put_after_call("PUT deletions 10", [held(expired_case(1))])
    since = checkpoint()
    expect disposal("run").exit_code == 0
    calls = since.outgoing_calls("").filter(call => not call.contains("GET"))
    expect calls[1].contains("DELETE /documents/10/") and calls[2].contains("PUT /deletions/20")
  })
}

test "a hold cancels a deletion, though a call about it has failed" {
  with_records([expired_case(1)], [letter(10, [1]), letter(11, [1])], () => {
    pass_grace_period()
    Peers.set_deletion_time(2h)
    if each(true, false) {
      Peers.start_fault_at("GET deletions 10", :call_fails)
    } else {
      Peers.start_fault_at("PUT deletions 10", :answer_is_lost)
    }

    (result, _) = tasks.all(
      () => disposal("run"),
      () => {
        _ = tasks.sleep(3s)
        Peers.put([held(expired_case(1))])
      },
    )
    expect Peers.in_state(:active) == [10, 11]
    expect result.exit_code == 1 and result.stderr.lines().size == 1
  })
}

test "a killed run's request that's carried out late is canceled for a hold, or else followed up" {
  with_records([expired_case(1)], [letter(10, [1])], () => {
    pass_grace_period()
    Peers.start_fault_at("GET documents 10", :late_request(10))
    if each(true, false) {
      Peers.put_after_listing([held(expired_case(1))])
      expect disposal("run") == printed(["document 10: restored, as it has to be kept"])
      expect Peers.in_state(:active) == [10]
    } else {
      expect disposal("run")
        == printed(["document 10: deleted, with receipt 5010", "case 1: removed"])
    }
  })
}

test "a hold cancels the deletion of a document that's back from a backup" {
  with_records([expired_case(1)], [letter(10, [1])], () => {
    pass_grace_period()
    _ = disposal("run")
    Peers.put([held(expired_case(1))], [Document { ..letter(10, [1]), state: :deleting }])
    expect disposal("run").exit_code == 1 and Peers.in_state(:active) == [10]
  })
}

test "a pending deletion is canceled exactly if its document comes to be kept" (delay: Seconds) {
  set_time_limit(120s)
  (event, left): (Event, List<Int>) = each(
    (:set_case_hold(2, true), [10, 11, 12]),
    (:link(2, 3), [10, 11, 12]),
    (:set_document_hold(10, true), [10, 12]),
    (:share(11, 3), [11, 12]),
    (:share(10, 2), [12]),
  )
  with_office(() => {
    pass_grace_period()
    Peers.set_deletion_time(4m)
    _ = tasks.all(
      () => run_and_poll(),
      () => {
        _ = tasks.sleep(1s * delay)
        play(event)
      },
    )
    expect Peers.document_ids() == left and Peers.in_state(:active) == left
    expect_register_matches_servers()
  })
}

// Generated parameters lean toward small numbers, and would leave the end of the run untried.
test "whenever a run reads a hold, and whatever else fails, it tries to cancel what that covers" {
  set_time_limit(120s)
  var rng = random.new(each(0..1000))
  cases = [
    expired_case(1, linked: [2]),
    expired_case(2, linked: [1]),
    expired_case(3),
    expired_case(4),
  ]
  documents = [letter(10, [1]), letter(11, [2]), letter(12, [1, 3]), letter(13, [3])]
  items = cases.map(case => Item.case(case.id)) + [Item.document(DocumentId(10 + rng.below(4)))]
  with_records(cases, documents, () => {
    pass_grace_period()
    Peers.set_deletion_time(2h)
    if rng.below(3) == 0 {
      // This leaves the deletions pending, and case 4's removal to be confirmed.
      Peers.start_fault_at("DELETE cases 4", :answer_is_lost)
      run_without_polling()
    }

    for _ in 0..rng.below(5) { plan_drawn_fault(edit rng) }
    calls_ahead = if rng.below(5) == 0 { 1 } else { rng.below(calls_in_a_run) }
    Peers.plan_hold(items[rng.below(items.size)], calls_ahead)
    _ = disposal("--wait {rng.below(2)}s run")
    expect Peers.neglected_deletions() == []
  })
}
