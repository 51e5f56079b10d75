// What generated tests are made of.
import tasks
import server/scenarios { CommandResult, Peers, day, wait }
import ../main { disposal }
import ../records { Case }
import ./commands { pass_grace_period, run_and_poll, run_without_polling }
import ./fake_servers { FakeServers, Slip }
import ./staff { link_cases, set_case_hold, set_document_hold, share_document }

with scenarios, Peers = FakeServers.new()

pub type OfficeCase = Int where 1 <= it <= 3
type OfficeDocument = Int where 10 <= it <= 12

// What staff and the servers may do between runs, to the office's three cases and three documents.
// Lifting a hold that isn't there still gives the record a new version, so stories have edits too.
pub type Event =
  | run
  | run_without_polling
  | next_month
  | set_case_hold(OfficeCase, Bool)
  | set_document_hold(OfficeDocument, Bool)
  | link(OfficeCase, OfficeCase)
  | share(OfficeDocument, OfficeCase)
  | deletions_fail(Bool)
  | too_late_to_cancel

pub type Events = List<Event> where it.size <= 14

pub fn play(event: Event) {
  match event {
    :run => run_and_poll()
    :run_without_polling => run_without_polling()
    :next_month => wait(31 * day)
    :set_case_hold(id, is_held) => set_case_hold(id, is_held)
    :set_document_hold(id, is_held) => set_document_hold(id, is_held)
    :link(from, to) => link_cases(from, to)
    :share(document, case) => share_document(document, case)
    :deletions_fail(do_fail) => {
      Peers.mend()
      if do_fail { Peers.start_fault(:deletions_fail) }
    }
    :too_late_to_cancel => {
      Peers.mend()
      Peers.start_fault(:too_late_to_cancel)
    }
  }
}

// Ends a story, so that everything can go.
pub fn lift_holds_and_mend_servers() {
  Peers.mend()
  for id in 1..=3 { set_case_hold(id, is_held: false) }
  for id in 10..=12 { set_document_hold(id, is_held: false) }
}

// How far a record's disposal has got.
pub type Stage = before_quarantine | in_quarantine | before_recheck | while_polling | left_pending

// Changes the records at this stage of their disposal, and returns the first run that can see that.
pub fn run_with_changes(stage: Stage, cases: [Case], slips: [Slip]) -> CommandResult {
  Peers.set_deletion_time(2m)
  if stage is not :before_quarantine { pass_grace_period() }
  if stage is :left_pending { _ = disposal("--wait 0s run") }
  match stage {
    :before_quarantine | :in_quarantine | :left_pending => Peers.put(cases, slips: slips)
    :before_recheck => Peers.put_after_listing(cases, slips: slips)
    :while_polling => {
      (result, _) = tasks.all(
        () => disposal("run"),
        () => {
          _ = tasks.sleep(10s)
          Peers.put(cases, slips: slips)
        },
      )
      return result
    }
  }

  disposal("run")
}
