// One run of the disposal. It takes each record as far as it can go today, and a later run carries
// on from there.
part quarantine, recheck, deletion, canceling, removal, losses

import error
import io
import tasks
import time { Date }
import ./case_server { CaseServer }
import ./clearance { CasePermit, DocumentPermit, Expired, has_waited, is_authorized }
import ./custody { Custody }
import ./document_server { DocumentServer }
import ./folder
import ./ledger {
  Due, Ledger, adds_no_watch, has_watched_document, is_left_out, is_left_out_or_linked,
  keeps_entries, keeps_watches, keeps_watches_unless_forgotten, only_drops,
}
import ./links { Group }
import ./lookout { Lookout }
import ./records { Case, CaseId, Document, DocumentId, Gone, Item }
import ./report { Report }
import ./retention { document_has_expired }
import ./rules { Rules }
import ./schedule { Listing, Schedule }
import ./servers { ServerFailure, Servers }
import ./survey { Survey }

type Run {
  servers: Servers,
  rules: Rules,
  today: Date,
  ledger: Ledger,
  report: Report,
  lookout: Lookout = Lookout(),
  restored: Set<DocumentId> = Set(),
}
  claim every method { identical(@rules, old @rules) and @today == old @today }
  claim every method { keeps_entries(old @ledger, @ledger) }
  claim every method { only_drops(old @ledger, @ledger) }

  // Watches are only forgotten or added before the save that comes ahead of every deletion.
  claim every method except [prepare, update_watches, restore_kept_documents, watch_cases] {
    keeps_watches(old @ledger, @ledger)
  }

  claim every method except [
    prepare,
    update_watches,
    quarantine_due_documents,
    quarantine,
    watch_cases,
  ] { adds_no_watch(old @ledger, @ledger) }

  // What the lookout finds is acted on before the run moves on. Only these parts of a step may
  // leave that to their caller, which then has to call `cancel_for_newly_kept_cases`.
  claim every method except [
    read_case,
    read_cases,
    recheck,
    recheck_group,
    request_batch,
    remove_group,
    can_all_go,
    remove_batch,
  ] {
    if succeeds and (old @lookout).newly_kept.is_empty() { @lookout.newly_kept.is_empty() }
  }

// `patience` is how long to wait for deletions to finish. Returns how many problems were reported.
pub fn dispose(path: Path, take servers: Servers, patience: Duration) -> Int {
  // **A run saves nothing until it has found that both servers agree with its clock.**
  claim before folder.save(_, _) { Servers.check_clocks returned _ }
  claim never uses io.save except [folder.save]

  // **No save loses what was on the disk.**
  claim before folder.save(_, saved) {
    if folder.save called {
      last folder.save(_, was) returned _
        and keeps_entries(was, saved)
        and keeps_watches_unless_forgotten(was, saved)
    } else {
      last folder.read_ledger returned was and identical(was, saved)
    }
  }

  // **A run never proposes or approves anything.**
  claim before folder.save(_, saved) {
    if folder.save called {
      last folder.save(_, was) returned _ and only_drops(was, saved)
    }
  }

  // **A run that finishes has registered every deletion that it could.** A record that's no longer
  // listed is only still watched if its server was asked, and didn't confirm that it had gone.
  // Each deletion has been compared with the holds, too.
  claim if succeeds {
    last folder.save(_, saved) returned _
      and last Servers.list returned listing
      and saved.unchecked.is_empty()
      and has_registered_gone_documents(saved)
      and has_asked_about_unlisted_documents(saved, listing)
      and has_asked_about_unlisted_cases(saved, listing)
  }

  rules = folder.read_rules(path)
  _lock = folder.lock(path)
  ledger = folder.read_ledger(path)
  servers.check_clocks()

  // Nothing is touched on a server unless it can be recorded.
  folder.save(path, ledger)

  var run = Run { servers, rules, today: read_today(), ledger, report: Report() }

  // The records are dropped for good, even if the run gets no further.
  if run.ledger.drop_outdated(run.rules) { folder.save(path, run.ledger) }

  // Any stage may end in the last save, so the proof is told this before each.
  prove has_only_dropped_since_save(run.ledger)
  listing = run.servers.list()
  {
    survey = run.prepare(listing)
    prove has_only_dropped_since_save(run.ledger)

    // The watches have to be on the disk before anything is deleted, or a crash could lose a
    // deletion.
    documents = run.ready_documents(listing, survey)
    folder.save(path, run.ledger.as_if_requested(documents))
    prove has_only_dropped_since_save(run.ledger)
    run.delete_documents(listing, survey.schedule, documents, patience)
    prove has_only_dropped_since_save(run.ledger)

    // The register has to show that a case's documents have gone before the case goes.
    cases = run.ready_cases(listing)
    folder.save(path, run.ledger.as_if_requested(cases))
    prove has_only_dropped_since_save(run.ledger)
    run.remove_cases(listing, survey.schedule, cases)
    prove has_only_dropped_since_save(run.ledger)
    run.report_losses()

    // Without this step, the proof needs a long search.
    prove has_asked_about_unlisted_cases(run.ledger, listing)
  } catch ServerFailure(failure) {
    folder.save(path, run.ledger)
    fail failure
  }

  folder.save(path, run.ledger)
  run.report.waiting_for_approval(run.count_waiting_for_approval())
  run.report.problems.size
}

fn read_today() -> Date {
  claim last Clock.now returned now and result == time.date(now)

  time.date(Clock.now())
}

// Brings the quarantine and the watches up to date, and destroys nothing.
fn Run.prepare(edit self, listing: Listing) -> Survey {
  claim keeps_watches_unless_forgotten(old @ledger, @ledger)
  claim if succeeds { has_asked_about_unlisted_cases(@ledger, listing) }

  @start_lookout(listing)
  @confirm_earlier_removals(listing) catch ServerFailure(failure) {
    @cancel_those_kept(listing.documents.values())
    fail failure
  }

  survey = Survey(Schedule(listing, @rules, @ledger.gone()), @ledger, @rules)
  @report.doubts(survey.schedule)
  @update_watches(listing, survey)
  survey
}

fn Run.update_watches(edit self, listing: Listing, survey: Survey) {
  claim keeps_watches_unless_forgotten(old @ledger, @ledger)
  claim every item, _ in @ledger.watches {
    if item is :case(id) { (old @ledger).watches.has(item) or listing.cases.has(id) }
  }

  kept = @restore_kept_documents(listing, survey)
  @quarantine_due_documents(listing, survey.schedule, kept)
  @watch_cases(listing, survey.schedule)
}

// Deletes those that are `ready`. The watches have to be saved already.
fn Run.delete_documents(
  edit self,
  listing: Listing,
  schedule: Schedule,
  ready: Set<Item>,
  patience: Duration,
) {
  claim if succeeds { has_registered_gone_documents(@ledger) }
  claim if succeeds { has_asked_about_unlisted_documents(@ledger, listing) }

  earlier = @earlier_deletions(listing)
  requested = @request_deletions(listing, schedule, ready)

  // A restored document has no deletion to wait for. But a run has to ask about every watched one
  // that wasn't listed, and `restore_watched_documents` may have restored such a document too.
  awaited =
    (earlier + requested).filter(id => not @restored.has(id) or not listing.documents.has(id))
  @await_deletions(awaited, patience)
}

// Whether the record is to be rechecked and destroyed, if nothing else is in its way.
fn Run.is_ready(self, item: Item) -> Bool {
  @has_waited(item)
    and not @ledger.lacks_approval(item, @rules)
    and not @ledger.has_left_out_case(item, @rules)
}

fn Run.count_waiting_for_approval(self) -> Int {
  @ledger.watches.count((item, _) => @ledger.lacks_approval(item, @rules) and @has_waited(item))
}

spec fn has_only_dropped_since_save(ledger: Ledger) -> Bool {
  last folder.save(_, saved) returned _ and only_drops(saved, ledger)
}

spec fn has_registered_gone_documents(ledger: Ledger) -> Bool {
  every DocumentServer.progress(_, id) returned progress {
    if progress is :gone(_) { ledger.register.has(:document(id)) }
  }
}

spec fn has_asked_about_unlisted_documents(ledger: Ledger, listing: Listing) -> Bool {
  every item, _ in ledger.watches {
    if item is :document(id) {
      listing.documents.has(id) or DocumentServer.progress(_, id) called
    }
  }
}

spec fn has_asked_about_unlisted_cases(ledger: Ledger, listing: Listing) -> Bool {
  every item, _ in ledger.watches {
    if item is :case(id) { listing.cases.has(id) or Run.confirm_removal(_, id) failed _ }
  }
}
