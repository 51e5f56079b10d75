// Proposing and approving, and what drops a record from its proposal.
import server/scenarios {
  Behavior, Peers, day, move_clock, read_file, set_peer_behavior, wait, write_file,
}
import ../main { disposal, printed, with_records }
import ../records { Case }
import ../samples { expired_case, held, hold_until, letter }
import ../support/commands { approve_next, expect_refused, fates, pass_grace_period }
import ../support/fake_servers { FakeServers }
import ../support/offices { with_approvers, with_old_folder }
import ../support/register_rows { approvals_in_register, register_rows }
import ../support/rule_changes { add_approvers, edit_rules, remove_approvers }
import ../support/saved_folders { write_old_folder }
import ../support/staff { edit_case, edit_document, set_document_hold }

with scenarios, Peers = FakeServers.new()

const old_folder_totals: List<Text> = [
  "case advice (18 months): 1, kept until 2016-07-15 to 2016-07-15",
  "case housing (6 years): 2, kept until 2021-01-15 to 2022-03-01",
  "document deed (12 years): 1, kept until 2026-06-01 to 2026-06-01",
  "document letter (0 years): 2, kept until 2021-01-15 to 2022-03-01",
]

test "with approvers, a run destroys nothing by itself, and counts what's past its grace period" {
  with_records([expired_case(1), expired_case(2)], [letter(10, [1])], () => {
    add_approvers()
    expect not disposal("run").stdout.contains("waiting")
    wait(30 * day)
    expect disposal("run") == printed(["waiting for approval: 3"])
    expect Peers.case_ids() == [1, 2] and Peers.in_state(:quarantined) == [10]
  })
}

test "a proposal has each record whose grace period is running or over, and needs no server" {
  with_old_folder(() => {
    totals = old_folder_totals.join("\n")
    expect disposal("proposals") == printed([])
    expect disposal("propose") == printed(["proposal 1: waiting", totals])
    expect disposal("propose") == printed(["nothing to propose"])
    expect disposal("proposals") == printed(["proposal 1: waiting"])

    expect_refused("approve 1 --by volunteer", "approver")
    expect disposal("approve 1 --by director") == printed(["proposal 1: approved by director"])
    expect_refused("approve 1 --by solicitor", "already approved")
    expect disposal("propose") == printed(["nothing to propose"])

    edit_rules("6 years", each("6 years", "72 months", "forever"))
    expect disposal("show 1") == printed([
      "proposal 1: approved by director",
      totals,
      "case 1: housing, kept until 2021-01-15, grace ends 2026-12-31",
      "case 2: housing, kept until 2022-03-01, grace ends 2026-12-31",
      "case 4: advice, kept until 2016-07-15, grace ends 2027-01-19",
      "document 9: deed, cases 4, kept until 2026-06-01, grace ends 2027-01-19",
      "document 10: letter, cases 1 2, kept until 2022-03-01, grace ends 2026-12-31",
      "document 11: letter, cases 1, kept until 2021-01-15, grace ends 2026-12-31",
    ])
  })
}

test "a kind that has left the rules isn't proposed until it's back" {
  with_old_folder(() => {
    edit_rules("advice", "counsel")
    expect disposal("propose")
      == printed(["proposal 1: waiting", old_folder_totals[1..].join("\n")])

    edit_rules("counsel", "advice")
    expect disposal("propose") == printed(["proposal 2: waiting", old_folder_totals[0]])
  })
}

test "an unknown proposal is refused, and so is proposing without approvers" {
  with_old_folder(() => {
    expect_refused("show {each(1, 0, Int.min_value())}", "no such proposal")
    _ = disposal("propose")
    expect_refused("approve 2 --by director", "no such proposal")
    expect_refused("withdraw 2", "no such proposal")
    remove_approvers()
    expect_refused("propose", "no approvers")
    expect_refused("approve 1 --by director", "approver")
  })
}

test "a ledger whose proposal doesn't add up is refused" {
  with_old_folder(() => {
    _ = disposal("propose")
    (from, to) = each((`{"case":"advice"}`, `{"case":"debt"}`), (`"proposal":1`, `"proposal":2`))
    write_file("office/ledger.json", (read_file("office/ledger.json") else "").replace(from, to))
    expect_refused("show 1", "can't read ledger.json")
  })
}

test "a record that's held or changed is dropped from its proposal for good" {
  with_approvers(() => {
    _ = disposal("run")
    _ = disposal("propose")
    was_held = each(true, false)
    for is_held in [true, false] {
      if was_held { set_document_hold(11, is_held) } else { edit_document(11) }
      _ = disposal("run")
    }

    _ = disposal("propose")
    expect fates(1) == [
      "case 1: grace ends 2027-03-01",
      "document 10: grace ends 2027-03-01",
      "document 11: dropped",
    ]
    expect fates(2) == ["document 11: grace ends 2027-03-01"]
  })
}

test "a new version needs a new approval, and the rest of its proposal goes ahead" {
  with_approvers(() => {
    first = disposal("run")
    expect first.exit_code == 0 and first.stdout.ends_with("\nwaiting for approval: 3\n")
    expect Peers.in_state(:quarantined) == [10, 11]

    approve_next(1)
    edit_document(11)
    expect disposal("run").stdout.ends_with("\nwaiting for approval: 1\n")
    expect Peers.document_ids() == [11] and Peers.case_ids() == [1]
    expect fates(1)[1..] == ["document 10: gone", "document 11: dropped"]

    wait(1h)
    approve_next(2, "solicitor")
    expect disposal("run")
      == printed(["document 11: deleted, with receipt 5011", "case 1: removed"])
    expect fates(2) == ["document 11: gone"]
    expect approvals_in_register()
      == ["document 10: 1,director", "document 11: 2,solicitor", "case 1: 1,director"]
    expect register_rows().map(row => "{row.approved_at.first_bytes(17)}")
      == ["2027-03-01T09:00:", "2027-03-01T10:00:", "2027-03-01T09:00:"]
  })
}

test "approval shortens nothing and overrides no hold, and a lifted hold needs a new one" {
  with_records([expired_case(1), expired_case(2)], [letter(10, [1]), letter(20, [2])], () => {
    add_approvers()
    _ = disposal("run")
    approve_next(1)
    wait(10 * day)
    Peers.put([held(expired_case(1))])
    expect disposal("run") == printed(["document 10: restored, as it has to be kept"])

    wait(1 * day)
    Peers.put([expired_case(1)])

    // This moves no disposal date.
    has_new_period = each(false, true)
    if has_new_period { edit_rules("0 years", "1 year") }
    _ = disposal("run")
    expect Peers.in_state(:quarantined) == [10, 20]

    wait(34 * day)
    if has_new_period {
      expect disposal("run") == printed(["waiting for approval: 4"])
      return
    }

    expect disposal("run") == printed([
      "document 20: deleted, with receipt 5020",
      "case 2: removed",
      "waiting for approval: 2",
    ])
  })
}

test "linked cases wait until all are approved, and an approval outlasts its approver" {
  with_records([expired_case(1, linked: [2]), expired_case(2, linked: [1])], [], () => {
    add_approvers()
    _ = disposal("run")
    approve_next(1)
    edit_case(each(1, 2))
    pass_grace_period()
    _ = disposal("propose")
    expect disposal("run") == printed(["waiting for approval: 1"])

    edit_rules(`"director", `, "")
    expect_refused("approve 2 --by director", "approver")
    _ = disposal("approve 2 --by solicitor")
    expect disposal("run") == printed(["case 2: removed", "case 1: removed"])
  })
}

test "a recheck that keeps a record drops it, and so do a new date and a clock that's put back" {
  with_records([expired_case(1)], [letter(10, [1])], () => {
    add_approvers()
    pass_grace_period()
    approve_next(1)
    match each(0..3) {
      0 => Peers.put_after_listing([held(expired_case(1))])
      1 => Peers.put([Case { ..expired_case(1), holds: [hold_until("2026-06-01")] }])
      else => move_clock(-31 * day)
    }

    _ = disposal("run")
    expect fates(1).has("document 10: dropped")

    Peers.put([expired_case(1)])
    pass_grace_period()
    wait(2 * day)
    expect disposal("run") == printed(["waiting for approval: 2"])
  })
}

test "a date that moves in the middle of a run needs a new approval, though it's still past" {
  cases = [expired_case(1, linked: [2, 3]), expired_case(2, linked: [1])]
  with_records(cases, [letter(10, [1, 3])], () => {
    write_old_folder([])
    add_approvers()
    pass_grace_period()
    approve_next(1)
    (until, fate) = each(("2026-01-16", "dropped"), ("2026-01-15", "gone"))
    Peers.put_after_listing([Case { ..cases[each(0, 1)], holds: [hold_until(until)] }])
    expect disposal("run").exit_code == 0 and fates(1).has("document 10: {fate}")
  })
}

test "a period that changes or goes drops its whole proposal, even if the run then fails" {
  with_approvers(() => {
    _ = disposal("run")
    _ = disposal("propose")
    if each(true, false) { _ = disposal("approve 1 --by director") }

    (from, to) = each(("6 years", "6 months"), ("0 years", "1 month"), ("letter", "note"))
    edit_rules(from, to)
    set_peer_behavior("cases", Behavior { path: "/cases", response: :status(500) })
    expect disposal("run").exit_code == 3

    set_peer_behavior("cases", Behavior { path: "/cases" })
    edit_rules(to, from)
    _ = disposal("approve 1 --by director")
    expect disposal("run") == printed(["waiting for approval: 3"])
    expect fates(1) == ["case 1: dropped", "document 10: dropped", "document 11: dropped"]
  })
}

test "a period that's only spelled another way, or isn't in the totals, drops nothing" {
  with_approvers(() => {
    _ = disposal("run")
    approve_next(1)
    edit_rules("6 years", "72 months")
    edit_rules("12 years", "15 years")
    expect disposal("run").exit_code == 0 and Peers.case_ids() == []
  })
}
