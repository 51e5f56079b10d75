// Which documents a run quarantines, and what it does when a call fails.
import tasks
import server/scenarios { Behavior, Peers, checkpoint, set_peer_behavior, write_file }
import ../main { disposal, printed, with_records }
import ../records { Document }
import ../samples { expired_case, held, hold_until, letter, open_case }
import ../support/fake_servers { FakeServers }

with scenarios, Peers = FakeServers.new()

test "only documents that are due are quarantined, and only once" {
  documents = [
    letter(10, [1]),
    letter(11, [1, 2]),
    Document { ..letter(12, [1]), holds: [hold_until("2027-03-01")] },
    Document { ..letter(13, [1]), kind: "will" },
  ]
  with_records([expired_case(1), open_case(2)], documents, () => {
    result = disposal("run")
    expect result.exit_code == 0
    expect result.stdout.contains("document 10: quarantined, and its grace period has begun\n")
    expect Peers.in_state(:quarantined) == [10]
    expect disposal("run") == printed([])
  })
}

test "a hold on a linked case brings a document out of quarantine" {
  with_records(
    [expired_case(1, linked: [2]), expired_case(2, linked: [1])],
    [letter(10, [1])],
    () => {
      _ = disposal("run")
      Peers.put([held(expired_case(2, linked: [1]))])
      expect disposal("run").stdout.contains("document 10: restored, as it has to be kept\n")
      expect Peers.in_state(:active) == [10]
    },
  )
}

test "a record in doubt is reported and kept, and the others go on" {
  with_records([expired_case(1)], [letter(10, [1, 9]), letter(11, [1])], () => {
    result = disposal("run")
    expect result.exit_code == 1
    expect result.stderr
      == "disposal: document 10: kept, because it names case 9, "
        + "which isn't on the server or in the register\n"
    expect Peers.in_state(:quarantined) == [11]
  })
}

test "one document's failure doesn't stop the others" {
  with_records([expired_case(1)], [letter(10, [1]), letter(11, [1])], () => {
    set_peer_behavior("documents", Behavior { path: "/documents/10/", response: :status(500) })
    result = disposal("run")
    expect result.exit_code == 1 and result.stderr.contains("document 10: can't quarantine it")
    expect Peers.in_state(:quarantined) == [11]
  })
}

test "a server that stops working ends the run at its first failure" {
  with_records([expired_case(1)], [letter(10, [1]), letter(11, [1])], () => {
    set_peer_behavior("documents", Behavior { path: "/documents/", response: :stall })
    since = checkpoint()
    (result, _) = tasks.all(
      () => disposal("run"),
      () => {
        // By now, the run has checked the clocks and is waiting for its first write.
        _ = tasks.sleep(1s)
        set_peer_behavior("documents", Behavior { path: "/health", response: :stall })
      },
    )
    expect result.exit_code == 3 and result.stderr.contains("document 10: can't quarantine it")
    expect since.outgoing_calls("PUT /documents/11").is_empty()
  })
}

test "nothing is touched if the register can't be kept" {
  with_records([expired_case(1)], [letter(10, [1])], () => {
    write_file(each("office/register.csv", "office/ledger.json"), "something else")
    expect disposal("run").exit_code == 2
    expect Peers.in_state(:active) == [10]
  })
}
