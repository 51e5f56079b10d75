// When a case is removed, and what the register says of it.
import json
import server/scenarios {
  Behavior, PeerResponse, Peers, count_files_containing, day, read_file, set_peer_behavior, wait,
}
import ../main { disposal, printed, with_records }
import ../records { Case, CaseId, Document }
import ../samples { expired_case, held, letter, open_case }
import ../support/commands { pass_grace_period }
import ../support/fake_servers { FakeServers, client_name, document_json }
import ../support/register_rows { registered }

with scenarios, Peers = FakeServers.new()

test "a case goes after its documents, and the register has no client details" {
  with_records([expired_case(1)], [letter(10, [1])], () => {
    expect disposal("run") == printed([
      "document 10: quarantined, and its grace period has begun",
      "case 1: due, and its grace period has begun",
    ])
    wait(30 * day)
    expect disposal("run")
      == printed(["document 10: deleted, with receipt 5010", "case 1: removed"])
    expect disposal("run") == printed([])

    rows = (read_file("office/register.csv") else "").lines()
    expect rows.size == 3
    expect rows[1].starts_with("document,10,letter,1,2026-01-15,2027-03-31T09:00:")
    expect rows[2].starts_with("case,1,housing,,2026-01-15,2027-03-31T09:00:")
    expect count_files_containing(client_name) == 0
  })
}

test "a kind that isn't in the rules is never written down, as it might be a name" {
  named = Document { ..letter(10, [1]), kind: client_name }
  with_records([expired_case(1), Case { ..expired_case(2), kind: client_name }], [named], () => {
    pass_grace_period()
    result = disposal("run")
    expect result.exit_code == 1 and not (result.stdout + result.stderr).contains(client_name)
    expect Peers.case_ids() == [1, 2] and count_files_containing(client_name) == 0
  })
}

test "a server's error or malformed response isn't repeated, as it might have a name in it" {
  with_records([expired_case(1)], [letter(10, [1])], () => {
    pass_grace_period()
    body = json.object().put("state", client_name).put("error", client_name).finish()
    response = each(PeerResponse.ok, :status(400), :status(500))
    set_peer_behavior("documents", Behavior { path: "/deletions/", response, body })
    result = disposal("run")
    expect result.exit_code == 1 and not (result.stdout + result.stderr).contains(client_name)
  })
}

test "a case with no documents has a grace period too" {
  with_records([expired_case(1)], [], () => {
    _ = disposal("run")
    wait(29 * day)
    expect disposal("run") == printed([])
    wait(1 * day)
    expect disposal("run") == printed(["case 1: removed"])
  })
}

test "a shared document outlives its first case, and goes with its last" {
  with_records([expired_case(1), open_case(2)], [letter(10, [1]), letter(11, [1, 2])], () => {
    pass_grace_period()
    expect disposal("run").exit_code == 0
    expect Peers.case_ids() == [2] and Peers.in_state(:active) == [11]

    Peers.put([expired_case(2)])
    pass_grace_period()
    expect disposal("run").exit_code == 0
    expect registered("document") == ["document 10", "document 11"]
    expect registered("case") == ["case 1", "case 2"]
  })
}

test "a document that has to outlive its case keeps that case and the linked ones" {
  cases = [expired_case(1, linked: [2]), expired_case(2, linked: [1])]
  lasting = Document { ..letter(11, [1]), kind: each("will", "deed") }
  with_records(cases, [letter(10, [1]), lasting], () => {
    pass_grace_period()
    expect disposal("run") == printed(["document 10: deleted, with receipt 5010"])
    expect disposal("plan").stdout.count("(retention period), but stays while document 11 does")
      == 2
  })
}

test "a case stays while a deletion is pending, has failed or can't be confirmed" {
  with_records([expired_case(1)], [letter(10, [1])], () => {
    pass_grace_period()
    match each(0..3) {
      0 => Peers.set_deletion_time(2h)
      1 => Peers.start_fault(:deletions_fail)
      else => {
        _ = disposal("--wait 0s run")
        wait(1m)
        set_peer_behavior("documents", Behavior { path: "/deletions/", response: :status(404) })
      }
    }

    expect disposal("run").exit_code == 1 and Peers.case_ids() == [1]
  })
}

test "a hold or a document that comes in the middle of a run keeps the case" {
  with_records([expired_case(1, linked: [2]), expired_case(2, linked: [1])], [], () => {
    pass_grace_period()
    if each(true, false) {
      Peers.put_after_listing([held(expired_case(1, linked: [2]))])
    } else {
      Peers.put_after_listing(documents: [letter(10, [2])])
    }

    expect disposal("run") == printed(["case 2: kept, as the recheck found a change"])
  })
}

test "a will that's filed in the middle of a run keeps the linked cases too" {
  with_records([expired_case(1, linked: [2]), expired_case(2, linked: [1])], [], () => {
    pass_grace_period()
    Peers.put_after_listing(documents: [Document { ..letter(10, [1]), kind: "will" }])
    expect disposal("run") == printed(["case 1: kept, as the recheck found a change"])
    expect Peers.case_ids() == [1, 2]
  })
}

test "linked cases all stay, whichever of them changes in the middle of a run" {
  size = each(2, 3, 9)
  ids = List.filled_by(size, index => index + 1)
  chain = ids.map(id => expired_case(id, linked: [id - 1, id + 1].filter(other => ids.has(other))))
  changed = chain[each(0..size)]
  id = Int(changed.id)
  with_records(chain + [expired_case(20)], [Document { ..letter(10, [20]), kind: "will" }], () => {
    pass_grace_period()
    match each(0..3) {
      0 => Peers.put_after_listing(documents: [letter(11, [id])])
      1 => Peers.put_after_listing([changed])
      else => Peers.put_after_listing([
        Case { ..changed, linked: changed.linked + [CaseId(20)] },
        expired_case(20, linked: [id]),
      ])
    }

    expect disposal("run") == printed(["case {id}: kept, as the recheck found a change"])
    expect Peers.case_ids() == ids + [20]
  })
}

test "a case isn't removed on the strength of another case's documents" {
  with_records([expired_case(1), open_case(2)], [], () => {
    pass_grace_period()
    Peers.put_after_listing(documents: [letter(10, [1])])
    body = json.object().raw_list("items", [document_json(letter(11, [2]))]).finish()
    set_peer_behavior("documents", Behavior { path: "/documents?case=1&after=0", body })
    result = disposal("run")
    expect result.exit_code == 1 and result.stderr.contains("case 1: can't recheck its documents")
    expect Peers.case_ids() == [1, 2]
  })
}

test "linked cases that are left after a failure are still linked" {
  cases = [
    expired_case(1, linked: [2]),
    expired_case(2, linked: [1, 3]),
    expired_case(3, linked: [2]),
  ]
  with_records(cases, [], () => {
    pass_grace_period()
    set_peer_behavior("documents", Behavior { path: "/documents?case=2", response: :status(500) })
    expect disposal("run").exit_code == 1 and Peers.case_ids() == [1, 2, 3]

    set_peer_behavior("documents", Behavior { path: "/documents?case=2" })
    Peers.start_fault_at("DELETE cases 2", :call_fails)
    expect disposal("run").exit_code == 1 and Peers.case_ids() == [1, 2]
  })
}

test "a record that comes back from a backup is reported, and isn't registered twice" {
  with_records([expired_case(1)], [letter(10, [1])], () => {
    pass_grace_period()
    _ = disposal("run")
    Peers.put([expired_case(1)], [letter(10, [1])])
    pass_grace_period()
    result = disposal("run")
    expect result.exit_code == 1 and result.stderr.count("the server has it again") == 2
    expect registered("document") == ["document 10"] and registered("case") == ["case 1"]
  })
}
