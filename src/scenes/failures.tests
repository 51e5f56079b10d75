// Runs that fail, crash or race. The fakes refuse any deletion that breaks a rule, so these tests
// only have to check the end.
import json
import tasks
import server/scenarios { Behavior, Peers, kill, read_file, set_peer, set_peer_behavior, wait }
import ../ledger { Ledger }
import ../main { disposal, with_records }
import ../samples { expired_case, held, letter }
import ../support/commands { pass_grace_period }
import ../support/fake_servers { FakeServers }
import ../support/offices { expect_register_matches_servers, with_office }
import ../support/register_rows { records_in_register, registered }
import ../support/stories { Events, lift_holds_and_mend_servers, play }

with scenarios, Peers = FakeServers.new()

fn saved_ledger() -> Ledger {
  text = read_file("office/ledger.json") else panic("every run leaves a ledger")
  json.decode_saved<Ledger>(text) catch _ { panic("the ledger is never left damaged") }
}

// Nothing in the office is on hold, so whatever fails, a run has no loss to report.
fn run_without_losses() {
  expect not disposal("run").stderr.contains("already deleted")
}

fn expect_disposal_finishes() {
  pass_grace_period()
  expect disposal("run").exit_code == 0
  expect Peers.case_ids() == [3]
    and Peers.document_ids() == [12]
    and Peers.in_state(:active) == [12]
  expect records_in_register() == ["document", "document", "case", "case"]
  expect_register_matches_servers()
}

test "whatever fails while quarantining, the disposal finishes later" {
  set_time_limit(120s)
  with_office(() => {
    _ = simulate(() => disposal("run"))
    expect_disposal_finishes()
  })
}

test "whatever fails while deleting, each deletion is registered exactly once" {
  set_time_limit(120s)
  with_office(() => {
    pass_grace_period()
    simulate(() => run_without_losses())
    expect_disposal_finishes()
  })
}

test "a crash after a removal doesn't put the case ahead of its document in the register" {
  with_records([expired_case(1)], [letter(10, [1])], () => {
    pass_grace_period()
    set_peer_behavior("cases", Behavior { delay: 1s })
    _ = tasks.all(
      () => disposal("run"),
      () => {
        while Peers.case_ids() == [1] { _ = tasks.sleep(100ms) }
        kill()
      },
    )
    expect registered("case") == []

    expect disposal("run").exit_code == 0
    expect records_in_register() == ["document", "case"]
  })
}

test "a clock that's put back during the recheck doesn't cut the grace period short" {
  with_office(() => {
    pass_grace_period()
    _ = simulate(only: [:clock_jump], () => disposal("run"))
    expect_disposal_finishes()
  })
}

test "a hold that follows a failed run keeps what's left, and the register stays complete" {
  set_time_limit(120s)
  with_office(() => {
    pass_grace_period()
    _ = simulate(() => disposal("run"))
    wait(1m)
    is_held = Peers.case_ids().has(1)
    if is_held { Peers.put([held(expired_case(1, linked: [2]))]) }

    // Any deletion that this run is the first to record or to check was lost to the hold.
    unchecked = saved_ledger().unchecked.size
    result = disposal("run")
    recorded = result.stdout.count("deleted, with receipt") + result.stdout.count(": removed")
    losses = if is_held { unchecked + recorded } else { 0 }
    expect result.stderr.count("already deleted, though case 1") == losses
    expect result.exit_code == min(losses, 1)
    expect Peers.in_state(:active) == Peers.document_ids()
    expect_register_matches_servers()
  })
}

test "runs against flaky servers, one straight after another, register each deletion once" (
  _seed: u8,
) {
  set_time_limit(120s)
  with_office(() => {
    pass_grace_period()
    for server in ["cases", "documents"] { set_peer(server, :flaky(15), optional: true) }
    for _ in 0..4 { run_without_losses() }

    for server in ["cases", "documents"] { set_peer(server, :ok) }
    expect_disposal_finishes()
  })
}

test "of two runs at once, one does the work and the other leaves" {
  with_office(() => {
    pass_grace_period()
    results = simulate(only: [], () => tasks.map_index(2, _ => disposal("run")))
    expect results.map(result => result.exit_code).sorted() == [0, 4]
    expect Peers.case_ids() == [3]
    expect_register_matches_servers()
  })
}

test "whatever staff do between runs, everything goes in the end and is registered once" (
  events: Events,
) {
  set_time_limit(120s)
  with_office(() => {
    Peers.put([expired_case(3)])
    Peers.set_deletion_time(2m)
    pass_grace_period()
    for event in events { play(event) }

    lift_holds_and_mend_servers()
    pass_grace_period()
    expect disposal("run").exit_code == 0
    expect Peers.case_ids() == [] and Peers.document_ids() == []
    expect_register_matches_servers()
  })
}
