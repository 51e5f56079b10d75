// The register's columns for approvals.
import server/scenarios { Peers, read_file, write_file }
import ../main { disposal, printed, with_records }
import ../samples { expired_case, held, letter }
import ../support/commands { approve_next, expect_refused, run_and_poll, run_without_polling }
import ../support/fake_servers { FakeServers }
import ../support/offices { with_approvers, with_pending_deletions }
import ../support/register_rows { approvals_in_register, register_rows }
import ../support/rule_changes { add_approvers, edit_rules }
import ../support/saved_folders { old_register, saved_case, saved_document, write_old_folder }
import ../support/staff { edit_document, set_case_hold }

with scenarios, Peers = FakeServers.new()

const widened_register =
  "record,id,kind,cases,kept_until,confirmed_gone_at,receipt,proposal,approved_by,approved_at\r\n"
    + "document,30,letter,3,2021-01-15,2026-11-01T02:00:31.549157Z,9030,,,\r\n"
    + "case,3,housing,,2021-01-15,2026-11-01T02:00:31.549157Z,,,,\r\n"

test "an old register gains three empty cells in each row, unless it has been edited" {
  with_records([expired_case(1)], [letter(10, [1])], () => {
    write_old_folder([
      saved_document(10, "letter", [1], "2026-01-15").watched("2026-12-01"),
      saved_case(1, "housing", "2026-01-15").watched("2026-12-01"),
    ])
    add_approvers()
    Peers.delete_by_hand(10)

    write_file("office/register.csv", old_register.replace("9030", "9031"))
    expect_refused("run", "edited")

    write_file("office/register.csv", old_register)
    expect disposal("run")
      == printed(["document 10: deleted, with receipt 5010", "waiting for approval: 1"])
    text = read_file("office/register.csv") else ""
    expect text.starts_with(widened_register + "document,10,") and text.ends_with(",5010,,,\r\n")
    expect register_rows().size == 3 and Peers.case_ids() == [1]
  })
}

test "whatever fails while an old register is widened, its rows are kept" {
  set_time_limit(120s)
  with_records([], [], () => {
    write_old_folder([])
    _ = simulate(() => disposal("run"))
    expect disposal("run") == printed([])
    expect read_file("office/register.csv") == widened_register
  })
}

test "a register whose approvals are edited or cut off is refused" {
  with_approvers(() => {
    _ = disposal("run")
    approve_next(1)
    Peers.put([expired_case(2)])
    _ = disposal("run")

    text = read_file("office/register.csv") else ""
    cut_off = text.lines().map(row => row.split(',').list().first_items(7).join(",") + "\r\n")
    write_file("office/register.csv", each(text.replace("director", "solicitor"), cut_off.join("")))
    expect_refused(each("run", "propose"), "edited")
  })
}

test "an approval isn't named for a deletion that was never requested under it" {
  with_approvers(() => {
    _ = disposal("run")
    approve_next(1)
    if each(true, false) {
      Peers.put_after_listing([held(expired_case(1))])
      _ = disposal("run")
    }

    Peers.delete_by_hand(10)
    _ = disposal("run")
    expect approvals_in_register()[0] == "document 10: ,"
  })
}

test "a deletion keeps the approval that it was requested under, whatever comes too late" {
  with_pending_deletions(() => {
    Peers.start_fault(:too_late_to_cancel)
    match each(0..4) {
      0 => set_case_hold(1, is_held: true)
      1 => edit_document(10)
      2 => _ = disposal("withdraw 1")
      else => edit_rules("0 years", "1 year")
    }

    run_without_polling()

    // This lifts any hold, and the new version drops the case from its proposal.
    Peers.put([expired_case(1)])
    run_without_polling()
    approve_next(2, "solicitor")
    run_and_poll()
    expect approvals_in_register()
      == ["document 10: 1,director", "document 11: 1,director", "case 1: 2,solicitor"]
  })
}
