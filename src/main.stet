// disposal --folder FOLDER COMMAND
//
// FOLDER has the charity's rules and the register. CASES_URL and DOCUMENTS_URL say where the two
// servers are, and CASES_TOKEN and DOCUMENTS_TOKEN are their tokens. Only plan and run need those.
import cli
import client
import io
import time
import web
import ./api
import ./case_server { CaseServer }
import ./clearance { Expired, is_authorized }
import ./document_server { DocumentServer }
import ./ledger {
  Ledger, NotInProposal, Refusal, has_current_periods, has_watched_document, keeps_proposals,
  keeps_watches,
}
import ./folder { AlreadyRunning, FolderFailure }
import ./records { CaseId, Item }
import ./report
import ./run
import ./schedule { Schedule }
import ./servers { BadSetting, ServerFailure, Servers }
import ./sign_off

// **Only what has really gone is registered.** The last thing that was heard of it was that it had.
claim before Ledger.record_deletion(_, item, receipt, _) {
  match item {
    :document(id) =>
      receipt is some(number) and last DocumentServer.progress(_, id) returned :gone(number)
    :case(id) => last CaseServer.get(_, id) returned none
  }
}

// The register is only written together with the ledger, and with the check that it grows.
claim never uses io.save except [folder.save, folder.save_proposals]

claim never uses folder.save except [run.dispose]

// Proposing, approving and withdrawing change no entry, lose no watch and add to no proposal.
claim before folder.save_proposals(_, saved) {
  last folder.read_ledger returned was
    and identical(saved.register, was.register)
    and keeps_watches(was, saved)
    and keeps_proposals(was, saved)
}

// A deletion stays unchecked until the function that reports losses has looked at it.
claim never uses Ledger.mark_all_checked except [run.Run.report_losses]

// **A watch is forgotten only for a version that the server has shown** of that very record.
claim before Ledger.forget(_, item, version) {
  match item {
    :document(id) => (last Servers.list returned listing
        and listing.documents.get(id)?.version == version)
      or last DocumentServer.restore(_, id) returned version
    :case(id) => last Servers.list returned listing and listing.cases.get(id)?.version == version
  }
}

// **A watch is on the disk before its deletion is requested,** with the version that's requested.
claim before DocumentServer.request_deletion(_, permit) {
  is_watch_saved(:document(permit.id), permit.version)
}

claim before CaseServer.remove(_, permit) { is_watch_saved(:case(permit.id), permit.version) }

spec fn is_watch_saved(item: Item, version: Int) -> Bool {
  last folder.save(_, saved) returned _ and saved.watches.get(item)?.due.version == version
}

// **With approvers, a destruction is requested only under a saved approval that still stands.**
claim before DocumentServer.request_deletion(_, permit) { is_approval_saved(:document(permit.id)) }
claim before CaseServer.remove(_, permit) { is_approval_saved(:case(permit.id)) }

spec fn is_approval_saved(item: Item) -> Bool {
  last folder.read_rules returned rules
    and last folder.save(_, saved) returned _
    and is_authorized(item, saved, rules)
    and has_current_periods(saved, rules)
}

// An approval is judged by the charity's rules, and is dated by the clock.
claim before Ledger.approve(_, approval, _, rules) {
  last folder.read_rules returned read
    and identical(rules, read)
    and last Clock.now returned now
    and approval.at == now
}

claim never uses Ledger.approve except [sign_off.approve]

// **A case is removed only once the disk shows that its documents have gone,** so that no crash can
// leave it in the register without them.
claim before CaseServer.remove(_, permit) {
  last folder.save(_, saved) returned _ and not has_watched_document(permit.id, saved)
}

// A recheck goes by the charity's rules and today's date, and a grace period starts by the clock.
claim before Expired.of(_, _, rules, today) {
  last folder.read_rules returned read
    and identical(rules, read)
    and last run.read_today returned today
}

claim before Ledger.start_grace(_, _, _, now) { last Clock.now returned now }

// **A run changes nothing on a server until it has found that both agree with its clock.** dispose
// claims the same of the folder.
claim before api.if_unchanged(_, _, _, _) { Servers.check_clocks returned _ }
claim never uses network except [web.Client.get, web.Client.get_json, api.if_unchanged]

// The kept cases that a removal goes by are those of this run's listing and the charity's rules.
claim before Schedule.new(_, rules, gone) {
  last folder.read_rules returned read
    and identical(rules, read)
    and ((last Ledger.gone returned registered and identical(gone, registered))
      or (last Ledger.gone_or_unlisted returned missing and identical(gone, missing)))
}

claim never uses Ledger.gone_or_unlisted except [run.Run.report_losses]

claim before run.Run.remove_cases(_, _, schedule) {
  last Servers.list returned listing
    and any Schedule.new(scheduled, _, _) returned made {
      identical(scheduled, listing) and identical(schedule, made)
    }
}

// A document's watch names all the cases that it was listed with, so that each waits for it.
claim before Ledger.start_grace(_, item, due, _) {
  if item is :document(id) {
    last Servers.list returned listing and listing.documents.get(id)?.cases == due.cases
  }
}

// **The register has no client details.** Its only text is the kind in a watch, and that's always
// one of the charity's own words, whatever the servers send.
claim before Ledger.start_grace(_, item, due, _) {
  last folder.read_rules returned rules and match item {
    :case(_) => rules.cases.has(due.kind)
    :document(_) => rules.documents.has(due.kind)
  }
}

// A run can't read a record again except by the functions that look out for holds.
claim never uses CaseServer.get except [run.Run.read_case]
claim never uses Servers.list_cases except [Servers.list, run.Run.read_cases]

claim never uses DocumentServer.get except [
  DocumentServer.progress,
  run.Run.read_and_cancel_if_kept,
]

// These are all that restore a document or cancel its deletion, and they're in canceling.stet.
claim never uses DocumentServer.restore except [
  run.Run.restore_kept_documents,
  run.Run.cancel_while_polling,
  run.Run.cancel_for_newly_kept_cases,
  run.Run.cancel_if_kept,
]

// Nothing is destroyed except by the two functions that recheck it, which have claims of their own.
claim never uses DocumentServer.request_deletion except [run.Run.request_batch]
claim never uses CaseServer.remove except [run.Run.remove_batch]
claim never uses run.Run.remove_batch except [run.Run.remove_cases]

claim never uses network except [
  web.Client.get,
  web.Client.get_json,
  DocumentServer.quarantine,
  DocumentServer.restore,
  DocumentServer.request_deletion,
  CaseServer.remove,
]

// Disposes of a legal charity's expired cases and documents.
data Options {
  folder: cli.File,     // the folder that has rules.json, and where the register is kept
  wait: Duration = 5m,  // how long a run waits for deletions to finish
  command: Command,
}

type Command =
  | plan  // show how long each record has to be kept, and change nothing
  | run  // quarantine what is due, and delete what has waited out the grace period
  | propose  // put what is in its grace period, or past it, to the approvers
  | approve(number: Int, Approver)  // approve a waiting proposal
  | withdraw(number: Int)  // end a waiting or approved proposal
  | show(number: Int)  // print a proposal and its records
  | proposals  // list the proposals

data Approver {
  by: Text,             // one of the approvers in rules.json
  excepted: List<Int>,  // leave out this case and its documents
}

Approver is cli.Cli { by as "--by NAME", excepted as "--except ID" }
Options is cli.Cli { folder as "--folder FOLDER", command as "COMMAND" }

fn plan(path: Path, remote: Servers) {
  claim never uses files except [files.read]
  claim never uses network except [web.Client.get_json]

  rules = folder.read_rules(path)
  gone = folder.read_ledger(path).gone()
  listing = remote.list()
  report.print_schedule(listing, Schedule(listing, rules, gone), time.date(Clock.now()))
}

fn carry_out(options: Options) -> u8 {
  path = options.folder.path()
  match options.command {
    :plan => plan(path, servers.from_env())
    :run => {
      problems = run.dispose(path, servers.from_env(), options.wait)
      if problems > 0 { return 1 }
    }
    :propose => sign_off.propose(path)
    :approve(number, approver) =>
      sign_off.approve(path, number, approver.by, approver.excepted.map(id => CaseId(id)))
    :withdraw(number) => sign_off.withdraw(path, number)
    :show(number) => sign_off.show(path, number)
    :proposals => sign_off.list(path)
  }

  0
}

fn main() -> u8 {
  options = cli.read<Options>("disposal") catch e { return cli.report(e) }
  with Http = client.new_pool(quiet: true) {
    carry_out(options) catch e {
      match e {
        BadSetting(failure) => io.report(2, "disposal: {failure.message}")
        Refusal(refusal) => io.report(2, "disposal: {refusal.message}")
        NotInProposal(refusal) => io.report(2, "disposal: {refusal}")
        FolderFailure(failure) => io.report(2, "disposal: {failure.message}")
        ServerFailure(failure) => io.report(3, "disposal: {failure.message}")
        AlreadyRunning(_) => io.report(4, "disposal: another run is using the folder")
      }
    }
  }
}
