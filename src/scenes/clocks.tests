// A run goes ahead only if both servers agree with this machine's clock.
import server/scenarios {
  Behavior, Peers, checkpoint, day, read_file, remove_file, set_peer_behavior,
}
import ../main { disposal, printed, with_records }
import ../records { Case }
import ../samples { expired_case, hold_until, letter }
import ../support/commands { pass_grace_period, run_and_poll }
import ../support/fake_servers { DateHeader, FakeServers, client_name }
import ../support/offices { with_office }
import ../support/rule_changes { drop_grace_period }
import ../support/stories { Events, play }

with scenarios, Peers = FakeServers.new()

// Returns what the run says, once it's known to have ended with 3 and only read from the servers.
fn refused_run() -> Text {
  since = checkpoint()
  result = disposal("run")
  expect result.exit_code == 3 and result.stdout == ""
  expect since.outgoing_calls("").size == since.outgoing_calls("GET").size
  result.stderr
}

// A header drops the fraction of a second, so a clock that's just five minutes behind seems more.
type FairLead = Int where -299 <= it <= 300
type Excess = Int where 2 <= it <= 500_000_000

// A server's clock, in seconds.
type DrawnClock = fair(FairLead) | fast(Excess) | slow(Excess) | missing | garbled

fn DrawnClock.header(self) -> DateHeader {
  match self {
    :fair(lead) => :ahead_by(1s * lead)
    :fast(excess) => :ahead_by(5m + 1s * excess)
    :slow(excess) => :ahead_by(-5m - 1s * excess)
    :missing => :missing
    :garbled => :garbled
  }
}

test "a fast clock doesn't end a hold early, and plan doesn't check it" {
  on_hold = Case { ..expired_case(1), holds: [hold_until("2027-02-19")] }
  with_records([on_hold], [letter(10, [1])], () => {
    drop_grace_period()
    for server in ["cases", "documents"] { Peers.set_date_header(server, :ahead_by(-60 * day)) }

    complaint = refused_run()
    expect complaint.contains("clock")
    expect complaint.contains("2026-12-31T09:00:") and complaint.contains("2027-03-01T09:00:")
    expect disposal("plan") == printed([
      "case 1: due, was to be kept until 2027-02-19 (hold)",
      "document 10: due, was to be kept until 2027-02-19 (used by case 1)",
    ])
  })
}

test "one server's clock may be four minutes ahead, but not six" {
  with_records([expired_case(1)], [letter(10, [1])], () => {
    drop_grace_period()
    Peers.set_date_header("documents", :ahead_by(6m))
    expect refused_run().contains("document server") and Peers.in_state(:active) == [10]

    Peers.set_date_header("documents", :ahead_by(4m))
    expect disposal("run").exit_code == 0
    expect Peers.case_ids() == [] and Peers.document_ids() == []
  })
}

test "a server that doesn't give its time stops the run" {
  with_records([expired_case(1)], [letter(10, [1])], () => {
    drop_grace_period()
    Peers.set_date_header("cases", each(:missing, :garbled))
    complaint = refused_run()
    expect complaint.contains("case server") and complaint.contains("clock")
    expect not complaint.contains(client_name)
  })
}

test "a server that fails its health check stops the run before it starts" {
  with_records([expired_case(1)], [letter(10, [1])], () => {
    (server, name) = each(("cases", "case server"), ("documents", "document server"))
    set_peer_behavior(server, Behavior { path: "/health", response: :status(500) })
    expect refused_run().contains("can't check the {name}'s clock")
  })
}

test "the limit is five minutes, to the second" {
  with_records([], [], () => {
    (lead, exit_code) = each((5m, 0), (5m + 1s, 3), (-5m + 1s, 0), (-5m - 1s, 3))
    Peers.set_date_header(each("cases", "documents"), :ahead_by(lead))
    expect disposal("run").exit_code == exit_code
  })
}

test "whatever a run has to do, it does it if both clocks agree, and otherwise changes nothing" (
  cases: DrawnClock,
  documents: DrawnClock,
  earlier: Events,
) {
  set_time_limit(120s)
  with_office(() => {
    pass_grace_period()
    for event in earlier { play(event) }

    // Any save would write this again.
    remove_file("office/register.csv")
    ledger_before = read_file("office/ledger.json")
    Peers.set_date_header("cases", cases.header())
    Peers.set_date_header("documents", documents.header())
    if cases is :fair(_) and documents is :fair(_) { return run_and_poll() }

    complaint = refused_run()
    expect complaint.contains("clock")
    expect complaint.contains(if documents is :fair(_) { "case server" } else { "document server" })
    expect read_file("office/ledger.json") == ledger_before
    expect read_file("office/register.csv") is none
  })
}
