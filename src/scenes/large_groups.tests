// How many calls the rechecks of many linked cases take.
import server/scenarios { Peers, checkpoint }
import ../main { disposal, with_records }
import ../samples { expired_case, letter }
import ../support/commands { pass_grace_period }
import ../support/fake_servers { FakeServers }

with scenarios, Peers = FakeServers.new()

// Cases 1 to 24 are linked in a ring, and each has a document, which it shares with `others`. Cases
// 25 to 48 are on their own. Returns how many cases a run reads to request all the deletions.
fn cases_read_for_ring(others: fn(Int) -> List<Int>) -> Int {
  ids = List.filled_by(24, index => index + 1)
  cases = ids.flat_map(id => [expired_case(id, linked: [id % 24 + 1]), expired_case(24 + id)])
  documents = ids.map(id => letter(id, [id] + others(id)))
  var reads = 0
  with_records(cases, documents, () => {
    pass_grace_period()
    since = checkpoint()
    _ = disposal("--wait 0s run")
    expect Peers.in_state(:deleting) == ids
    removed = 48 - Peers.case_ids().size
    reads = since.outgoing_calls("GET /cases/").size - 2 * removed
  })

  reads
}

type Outsider = Int where 25 <= it <= 48

test "many linked cases don't need a recheck of them all for each document" {
  ids = List.filled_by(40, index => index + 1)
  cases = ids.map(id => expired_case(id, linked: [id % 40 + 1]))
  with_records(cases, ids.map(id => letter(id, [id])), () => {
    pass_grace_period()
    since = checkpoint()
    expect disposal("run").exit_code == 0 and Peers.case_ids() == []
    expect since.outgoing_calls("GET /cases/").size <= 80 * 8
  })
}

test "linked cases share a recheck even if each document has another case too" {
  expect cases_read_for_ring(id => [24 + id]) <= 24 * 8 + 48
}

// That's eight for each document, and one more recheck of everything for those that are left over.
test "however documents are shared, rechecks don't grow with the square of the linked cases" (
  others: [List<Outsider>; 24],
) {
  set_time_limit(120s)
  expect cases_read_for_ring(id => others[id - 1].map(other => Int(other))) <= 24 * 8 + 48
}
