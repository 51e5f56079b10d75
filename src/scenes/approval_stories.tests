// Stories of signing off, in which a witness checks each request against what people approved.
import server/scenarios { Peers, day, wait }
import ../main { disposal }
import ../records { CaseId, Item }
import ../samples { expired_case }
import ../support/commands { fates }
import ../support/fake_servers { FakeServers }
import ../support/offices { with_office }
import ../support/register_rows { approvals_in_register }
import ../support/rule_changes { add_approvers, drop_grace_period }
import ../support/staff { edit_case }
import ../support/stories { Event, OfficeCase, lift_holds_and_mend_servers, play }

with scenarios, Peers = FakeServers.new()

// What people know of a proposal. Its records have the versions that the run before it left.
data SeenProposal {
  records: List<(Item, Int)>,
  by: Text? = none,
  is_withdrawn: Bool = false,
  approved_cases: List<Int> = [],
  left_out_cases: List<Int> = [],
  // How many approvals came before its own.
  turn: Int = 0,
}

data Witness {
  versions: List<(Item, Int)> = [],
  proposals: List<SeenProposal> = [],
  // The row that the register owes for each record's latest request.
  rows: Map<Item, Text> = Map(),
}

type Few = Int where 0 <= it <= 2

type Step =
  | event(Event)
  | propose
  | approve(from_last: Few)
  | withdraw(from_last: Few)
  | sign_off
  | leave_out(OfficeCase)

type Steps = List<Step> where it.size <= 14

fn Witness.act(edit self, step: Step) {
  match step {
    :event(event) => {
      kept = @kept_records()
      play(event)
      if event is :run | :run_without_polling { @check_run(kept) }
    }
    :propose => if disposal("propose").stdout != "nothing to propose\n" {
      shown = disposal("show {@proposals.size + 1}").stdout
      records = @versions.filter(((item, _)) => shown.contains("\n{item}:"))
      @proposals.push(SeenProposal { records })
    }
    :approve(from_last) => @approve(@proposals.size - from_last, [])
    :leave_out(case) => {
      @act(:propose)
      @approve(@proposals.size, [case])
    }
    :withdraw(from_last) => {
      number = @proposals.size - from_last
      if disposal("withdraw {number}").exit_code == 0 { @proposals[number - 1].is_withdrawn = true }
    }
    :sign_off => for part in [Step.propose, :approve(0), :event(:run_without_polling)] {
      @act(part)
    }
  }
}

fn Witness.approve(edit self, number: Int, excepted: [Int]) {
  by = if number % 2 == 0 { "solicitor" } else { "director" }
  options = excepted.map(id => " --except {id}").join("")
  is_allowed = @proposals.get(number - 1) is some(waiting)
    and waiting.by is none
    and not waiting.is_withdrawn
    and excepted.all(
      id => fates(number).any(fate => fate.starts_with("case {id}:") and not fate.ends_with("gone"))
    )
  expect (disposal("approve {number} --by {by}{options}").exit_code == 0) == is_allowed
  if not is_allowed { return }

  shown = fates(number).join("\n")
  left_out = with_their_documents(excepted)
  turn = @proposals.count(seen => seen.by is not none)
  edit seen = @proposals[number - 1]
  seen.turn = turn
  seen.by = by
  seen.approved_cases = [1, 2, 3].filter(id => shown.contains("case {id}: grace ends"))
  seen.left_out_cases = copy excepted
  seen.records.retain(((item, _)) => not left_out.has(item))
}

fn with_their_documents(cases: [Int]) -> List<Item> {
  documents = Peers.document_ids().filter_map(id => Peers.document(id))
  used = documents.filter(document => document.cases.any(id => cases.has(Int(id))))
  cases.map(id => Item.case(CaseId(id))) + used.map(document => Item.document(document.id))
}

// The cases that have been left out and not approved since, and those that are linked to them, with
// their documents.
fn Witness.kept_records(self) -> List<Item> {
  var cases = List<Int>()
  for at, seen in @proposals {
    since = @proposals[at + 1..].filter(later => later.turn > seen.turn and not later.is_withdrawn)
    approved = since.flat_map(later => later.approved_cases)
    cases.extend(seen.left_out_cases.filter(id => not approved.has(id)))
  }

  on_server = Peers.case_ids().filter_map(id => Peers.case(id))
  for _ in on_server {
    for case in on_server {
      if cases.has(Int(case.id)) { cases.extend(case.linked.map(id => Int(id))) }
    }
  }

  with_their_documents(cases)
}

fn Witness.check_run(edit self, kept: [Item]) {
  for request in Peers.take_requests() {
    expect not kept.has(request.0)
    at = @proposals.find_last_where(seen => seen.records.has(request)) else panic("it was proposed")
    by = @proposals[at].by else panic("it was approved")
    expect not @proposals[at].is_withdrawn
    @rows[request.0] = "{request.0}: {at + 1},{by}"
  }

  @versions = Peers.versions()
}

test "whatever people do, each record goes under an approval that stands, and the register names it" (
  steps: Steps,
) {
  set_time_limit(120s)
  with_office(() => {
    drop_grace_period()
    add_approvers()
    Peers.put([expired_case(3)])
    Peers.set_deletion_time(2m)
    var witness = Witness {}
    witness.act(:event(:run))
    for step in steps { witness.act(step) }

    lift_holds_and_mend_servers()
    for step in [Step.event(:run), :event(:run), :sign_off, :event(:run)] { witness.act(step) }
    expect Peers.versions() == []
    expect approvals_in_register().sorted() == witness.rows.values().sorted()
  })
}

// Few of the stories above part a case from its documents, so each of these begins that way.
test "whatever people do once a case is left out, its documents wait until it's approved" (
  case: OfficeCase,
  steps: Steps,
) {
  set_time_limit(120s)
  with_office(() => {
    add_approvers()
    Peers.put([expired_case(3)])
    Peers.set_deletion_time(2m)
    var witness = Witness {}
    for step in [Step.event(:run), :sign_off] { witness.act(step) }
    edit_case(case)
    for step in [Step.event(:run), :leave_out(case)] { witness.act(step) }

    expect witness.kept_records().size > 1
    wait(31 * day)
    for step in steps { witness.act(step) }
    witness.act(:event(:run))
  })
}

// Case 1 or 3 is edited after each of three proposals, so they all list it but only the last has
// it.
test "whichever proposals leave out a dropped case, and in whatever order, it's kept till approved" {
  set_time_limit(120s)
  case = each(1, 3)
  order = each([1, 2, 3], [1, 3, 2], [2, 1, 3], [2, 3, 1], [3, 1, 2], [3, 2, 1])
  leaves_out = [each(false, true), each(false, true), each(false, true)]
  runs_between = each(false, true)
  with_office(() => {
    drop_grace_period()
    add_approvers()
    Peers.put([expired_case(3)])
    Peers.set_deletion_time(2m)
    var witness = Witness {}
    for _ in 0..3 {
      edit_case(case)
      for step in [Step.event(:run), :propose] { witness.act(step) }
    }

    for number in order {
      witness.approve(number, if leaves_out[number - 1] { [case] } else { [] })
      if runs_between { witness.act(:event(:run_without_polling)) }
    }

    witness.act(:event(:run))
    for step in [Step.withdraw(0), :event(:run), :sign_off, :event(:run)] { witness.act(step) }
    expect Peers.versions() == []
    expect approvals_in_register().sorted() == witness.rows.values().sorted()
  })
}
