// Cases stay linked, and keep their date, when one between them is removed.
import server/scenarios { Peers, day, wait }
import ../main { disposal, printed, with_records }
import ../records { Case, Document }
import ../samples { chain_of_three, closed_on, expired_case, held, letter }
import ../support/commands { approve_next, pass_grace_period, run_and_poll }
import ../support/fake_servers { FakeServers }
import ../support/register_rows { dates_in_register, register_rows }
import ../support/rule_changes { add_approvers, remove_approvers }
import ../support/stories { Stage, run_with_changes }

with scenarios, Peers = FakeServers.new()

// Cases 1 to 4 have these links, and just one of them closed late. All are approved.
fn with_one_late_case(links: [[Int; 2]], late: Int, scene: fn()) {
  cases = [1, 2, 3, 4].map(id => {
    linked = links.filter(ends => ends.has(id)).map(ends => ends.sum() - id)
    closed_on(expired_case(id, linked), if id == late { "2020-06-30" } else { "2015-01-15" })
  })

  with_records(cases, [], () => {
    add_approvers()
    pass_grace_period()
    approve_next(1)
    scene()
  })
}

test "a hold goes on working when a case in between is removed" {
  chain = chain_of_three()
  with_records(chain, [letter(10, [1])], () => {
    _ = disposal("run")
    Peers.put([held(chain[2])])
    expect disposal("run") == printed(["document 10: restored, as it has to be kept"])

    Peers.remove_by_hand(2)
    result = disposal("run")
    expect result.exit_code == 1 and result.stdout == "case 2: removed\n"
    expect result.stderr.contains("case 2: already deleted, though case 3 now has to be kept")
    expect disposal("plan") == printed([
      "case 1: keep indefinitely (linked to case 3)",
      "case 3: keep indefinitely (hold)",
      "document 10: keep indefinitely (used by case 1)",
    ])
    wait(31 * day)
    expect disposal("run") == printed([])

    Peers.put([chain[2]])
    expect disposal("run") == printed([
      "document 10: quarantined, and its grace period has begun",
      "case 1: due, and its grace period has begun",
      "case 3: due, and its grace period has begun",
    ])
    wait(31 * day)
    expect disposal("run").exit_code == 0 and Peers.versions() == []
  })
}

test "a hold that's placed after that works too, at any stage and through a new link" {
  chain = chain_of_three()
  stage = each(Stage.all)
  is_link_new = each(false, true)
  with_records(chain + [expired_case(4)], [letter(10, [if is_link_new { 4 } else { 1 }])], () => {
    _ = disposal("run")
    Peers.remove_by_hand(2)
    var changes: List<Case> = [held(chain[2])]
    if is_link_new {
      changes += [expired_case(1, linked: [2, 4]), expired_case(4, linked: [1])]
    }

    // Otherwise, the cases could go before the changes.
    Peers.put(documents: [1, 4].map(id => Document { ..letter(10 + id, [id]), kind: "will" }))
    _ = run_with_changes(stage, changes, [])
    _ = disposal("run")
    expect Peers.in_state(:active) == [10, 11, 14] and Peers.case_ids() == [1, 3, 4]
  })
}

test "a case that a failed removal leaves behind keeps its linked case's date, and its approval" {
  cases = [
    closed_on(expired_case(1, linked: [2]), "2015-01-15"),
    closed_on(expired_case(2, linked: [1]), "2020-06-30"),
  ]
  with_records(cases, [], () => {
    add_approvers()
    pass_grace_period()
    approve_next(1)
    Peers.start_fault_at("DELETE cases 1", :call_fails)
    expect disposal("run").exit_code == 1 and Peers.case_ids() == [1]

    expect disposal("plan")
      == printed(["case 1: due, was to be kept until 2026-06-30 (linked to case 2)"])
    expect disposal("run") == printed(["case 1: removed"])
    expect dates_in_register() == ["case 2: 2026-06-30,1", "case 1: 2026-06-30,1"]
  })
}

test "wherever the removal of linked cases stops, they all go with the date that was approved" {
  set_time_limit(120s)
  links: List<[Int; 2]> =
    each([[1, 2], [2, 3], [3, 4]], [[1, 4], [2, 4], [3, 4]], [[1, 3], [3, 2], [2, 4], [4, 1]])
  with_one_late_case(links, each(1..=4), () => {
    for _ in 0..2 {
      Peers.start_fault_at("DELETE cases {each(1..=4)}", each(:call_fails, :answer_is_lost))
    }

    for _ in 0..3 { run_and_poll() }
    expect dates_in_register().sorted() == [1, 2, 3, 4].map(id => "case {id}: 2026-06-30,1")
  })
}

test "whatever fails while linked cases are removed, the register has the same date for them all" {
  set_time_limit(120s)
  with_one_late_case([[1, 2], [2, 3], [3, 4]], 4, () => {
    _ = simulate(() => disposal("run"))

    // A clock that's put back starts the grace period again.
    remove_approvers()
    pass_grace_period()
    expect disposal("run").exit_code == 0
    expect register_rows().map(row => row.kept_until) == List.filled(4, "2026-06-30")
  })
}
