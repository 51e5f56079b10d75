// A document's grace period, its recheck, and the proof that it has gone.
import json
import server/scenarios {
  Behavior, CommandResult, Peers, checkpoint, day, move_clock, set_peer_behavior, wait,
}
import ../main { disposal, printed, with_records }
import ../records { Document }
import ../samples { expired_case, held, letter, open_case }
import ../support/commands { pass_grace_period }
import ../support/fake_servers { FakeServers, case_json, document_json }
import ../support/register_rows { registered }

with scenarios, Peers = FakeServers.new()

test "a document is deleted once the grace period is over, and not before" {
  with_records([expired_case(1)], [letter(10, [1])], () => {
    _ = disposal("run")
    wait(30 * day - 1m)
    expect disposal("run") == printed([])

    wait(1m)
    result = disposal("run")
    expect result.exit_code == 0 and result.stdout.contains("10: deleted, with receipt 5010\n")
    expect Peers.document_ids() == [] and registered("document") == ["document 10"]
  })
}

test "a night with a slow clock doesn't cut a grace period short" {
  with_records([expired_case(1)], [letter(10, [1])], () => {
    _ = disposal("run")
    wait(1 * day)
    move_clock(-60 * day)
    _ = disposal("run")
    move_clock(60 * day)
    wait(28 * day)
    expect disposal("run") == printed([])

    wait(1 * day)
    expect disposal("run").exit_code == 0 and Peers.case_ids() == []
  })
}

test "a hold or a link that comes in the middle of a run is found by the recheck" {
  with_records([expired_case(1), open_case(2)], [letter(10, [1])], () => {
    pass_grace_period()
    Peers.put_after_listing([each(held(expired_case(1)), expired_case(1, linked: [2]))])
    expect disposal("run") == printed(["document 10: kept, as the recheck found a change"])
    _ = disposal("run")
    expect Peers.in_state(:active) == [10]
  })
}

test "the recheck doesn't take another case for the one that it asked about" {
  with_records([expired_case(1), expired_case(2)], [letter(10, [1])], () => {
    pass_grace_period()
    Peers.put_after_listing([held(expired_case(1))])
    set_peer_behavior("cases", Behavior { path: "/cases/1", body: case_json(expired_case(2)) })
    result = disposal("run")
    expect result.exit_code == 1
    expect result.stderr.contains("document 10: can't recheck its cases")
    expect result.stderr.contains("the response is about another case")
    expect Peers.in_state(:quarantined) == [10] and Peers.case_ids() == [1]
  })
}

test "the recheck doesn't take another document for the one that it asked about" {
  with_records([expired_case(1)], [letter(10, [1]), letter(11, [1])], () => {
    pass_grace_period()
    other = Document { ..letter(11, [1]), version: 2, state: :quarantined }
    set_peer_behavior("documents", Behavior { path: "/documents/10", body: document_json(other) })
    result = disposal("run")
    expect result.exit_code == 1 and result.stderr.contains("document 10: can't recheck it")
    expect Peers.in_state(:quarantined) == [10] and registered("document") == ["document 11"]
  })
}

test "a case is read again before each of its documents is deleted" {
  with_records([expired_case(1)], [letter(10, [1]), letter(11, [1])], () => {
    pass_grace_period()
    since = checkpoint()
    _ = disposal("run")
    calls =
      since.outgoing_calls("").filter(call => call.contains("GET /cases/1") or call.contains("PUT"))
    expect calls.first_items(4).map(call => call.contains("PUT")) == [false, true, false, true]
  })
}

test "the grace period starts again after a hold is lifted" {
  with_records([expired_case(1)], [letter(10, [1])], () => {
    pass_grace_period()
    Peers.put([held(expired_case(1))])
    _ = disposal("run")
    Peers.put([expired_case(1)])
    _ = disposal("run")
    expect Peers.in_state(:quarantined) == [10]
  })
}

test "a slow deletion is registered by a later run, when it has finished" {
  with_records([expired_case(1)], [letter(10, [1])], () => {
    pass_grace_period()
    Peers.set_deletion_time(2h)
    result = disposal("--wait 1m run")
    expect result.exit_code == 1 and result.stderr.contains("document 10: not confirmed gone yet")
    expect registered("document") == []

    wait(each(119m, 1 * day))
    expect disposal("run").exit_code == 0
    expect registered("document") == ["document 10"]
  })
}

test "a listing that's out of date doesn't lose a deletion" {
  with_records([expired_case(1)], [letter(10, [1])], () => {
    pass_grace_period()
    _ = disposal("--wait 0s run")
    wait(1m)
    body = json.object().raw_list("items", [document_json(letter(10, [1]))]).finish()
    set_peer_behavior("documents", Behavior { path: "/documents?after=0", body })
    expect disposal("run").exit_code == 1 and Peers.case_ids() == [1]

    set_peer_behavior("documents", Behavior { path: "/documents?after=0" })
    expect disposal("run").exit_code == 0 and registered("document") == ["document 10"]
  })
}

test "a failed deletion isn't registered, and is requested again" {
  with_records([expired_case(1)], [letter(10, [1])], () => {
    pass_grace_period()
    Peers.start_fault(:deletions_fail)
    expect disposal("run").exit_code == 1 and registered("document") == []

    Peers.mend()
    expect disposal("run").exit_code == 0 and registered("document") == ["document 10"]
  })
}

test "a receipt isn't believed while the server still has the document" {
  with_records([expired_case(1)], [letter(10, [1])], () => {
    pass_grace_period()
    Peers.start_fault(:deleted_documents_stay)
    expect disposal("run").exit_code == 1 and registered("document") == []
  })
}

test "a 404 isn't proof that a document has gone" {
  with_records([expired_case(1)], [letter(10, [1])], () => {
    pass_grace_period()
    _ = disposal("--wait 0s run")
    wait(1m)
    path = each("/documents/10", "/deletions/10")
    set_peer_behavior("documents", Behavior { path, response: :status(404) })
    expect disposal("run").exit_code == 1 and registered("document") == []
  })
}

test "a run goes on polling for a deletion after a call about it has failed" {
  with_records([expired_case(1)], [letter(10, [1])], () => {
    pass_grace_period()
    Peers.start_fault_at("GET deletions 10", :call_fails)
    expect disposal("run") == CommandResult {
      exit_code: 1,
      stdout: "document 10: deleted, with receipt 5010\ncase 1: removed\n",
      stderr: "disposal: document 10: can't confirm its deletion: the peer responded with 500\n",
    }
  })
}
