// What `plan` prints, and what stops it.
import server/scenarios {
  Behavior, Peers, checkpoint, remove_file, run_command, set_peer, set_peer_behavior, write_file,
}
import ../main { disposal, printed, with_records }
import ../records { Case }
import ../samples { expired_case, hold_until, letter, open_case, rules_json }
import ../support/fake_servers { FakeServers }

with scenarios, Peers = FakeServers.new()

test "plan gives each record's date and the reason, and only reads" {
  on_hold = Case { ..expired_case(3), holds: [hold_until("2030-01-01")] }
  cases = [expired_case(1), expired_case(2, linked: [3]), on_hold, open_case(4)]
  with_records(cases, [letter(10, [1]), letter(11, [1, 4]), letter(12, [])], () => {
    since = checkpoint()
    expect disposal("plan") == printed([
      "case 1: due, was to be kept until 2026-01-15 (retention period)",
      "case 2: keep until 2030-01-01 (linked to case 3)",
      "case 3: keep until 2030-01-01 (hold)",
      "case 4: keep indefinitely (still open)",
      "document 10: due, was to be kept until 2026-01-15 (used by case 1)",
      "document 11: keep indefinitely (used by case 4)",
      "document 12: keep indefinitely (it belongs to no case)",
    ])
    expect since.outgoing_calls("").size == since.outgoing_calls("GET").size
  })
}

test "bad rules or settings end with 2" {
  with_records([], [], () => {
    expect run_command("CASES_URL=nowhere --folder office plan").exit_code == 2

    write_file("office/rules.json", rules_json.replace("6 years", "6 yrs"))
    result = disposal("plan")
    expect result.exit_code == 2 and result.stderr.contains("must be a period such as")

    remove_file("office/rules.json")
    expect disposal("plan").exit_code == 2
  })
}

test "a server that's down or refuses the token ends with 3" {
  with_records([expired_case(1)], [], () => {
    set_peer(each("cases", "documents"), each(:down, :status(401)))
    result = disposal("plan")
    expect result.exit_code == 3 and result.stdout == ""
  })
}

test "a list that repeats itself, or has a case without its links, is refused" {
  with_records([], [], () => {
    (rest, complaint) = each((`, "linked": []`, "order of id"), ("", "linked"))
    case = `{"id": 1, "version": 1, "kind": "housing", "holds": []` + rest + `}`
    set_peer_behavior("cases", Behavior { body: `{"items": [` + case + `]}` })
    result = disposal("plan")
    expect result.exit_code == 3 and result.stderr.contains(complaint)
  })
}
