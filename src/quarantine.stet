// Puts documents into quarantine when they're due, and takes them out if they no longer are.
part of run

// Returns the documents that it tried to restore.
fn Run.restore_kept_documents(edit self, listing: Listing, schedule: Schedule) -> Set<DocumentId> {
  claim keeps_watches_unless_forgotten(old @ledger, @ledger)

  kept_back = @cases_kept_back(schedule)
  var kept = Set<DocumentId>()
  for id, document in listing.documents {
    // Without this, the proof needs a long search.
    invariant only_drops(old @ledger, @ledger)

    item = Item.document(id)
    if document.state is :active {
      @ledger.forget(item, document.version)
    } else if @ledger.register.has(item) {
      // It's back from a backup, and is left for a person unless that would lose it.
      @cancel_if_kept(document)
    } else if @reason_to_restore(document, schedule, kept_back) is some(reason) {
      _ = kept.add(id)
      if @restore(id, document.version, reason) is some(version) { @ledger.forget(item, version) }
    }
  }

  kept
}

table RestoreReason | wording: Str {
  kept              | "it has to be kept"
  withdrawn         | "its proposal was withdrawn"
  left_out          | "a case that uses it was left out"
  linked_left_out   | "a linked case was left out"
}

fn Run.reason_to_restore(
  self,
  document: Document,
  schedule: Schedule,
  kept_back: Set<CaseId>,
) -> RestoreReason? {
  item = Item.document(document.id)
  if schedule.due_after(item, @today) is none { return :kept }
  if document.state is not :deleting { return none }
  if @ledger.is_withdrawn(item) { return :withdrawn }
  if document.cases.any(case => @ledger.keeps_back(case, @rules)) { return :left_out }
  if document.cases.any(case => kept_back.has(case)) { :linked_left_out } else { none }
}

// Returns the document's new version, or none if that failed and has been reported.
fn Run.restore(edit self, id: DocumentId, version: Int, reason: RestoreReason) -> Int? {
  item = Item.document(id)
  @ledger.stop_grace(item)
  new_version = @servers.documents.restore(id, version) catch e {
    @failed_to_cancel(item, "restore it, though {reason.wording}", e)
    return none
  }

  _ = @restored.add(id)
  @report.done(item, "restored, as {reason.wording}")
  new_version
}

// One that has just been `kept` may still be due, as after a withdrawal. It's left to a later run.
fn Run.quarantine_due_documents(
  edit self,
  listing: Listing,
  schedule: Schedule,
  kept: Set<DocumentId>,
) {
  claim every item, _ in @ledger.watches { (old @ledger).watches.has(item) or item is :document(_) }

  for id, document in listing.documents {
    if kept.has(id) { continue }
    kept_until = schedule.due_after(:document(id), @today) else continue
    @quarantine(document, kept_until) catch e { @failed(:document(id), "quarantine it", e) }
  }
}

// A document may be in quarantine without a watch, if a run was cut short. Its grace period then
// starts now, which is late and so is safe.
fn Run.quarantine(edit self, document: Document, kept_until: Date) {
  item = Item.document(document.id)
  version = if document.state is :active {
    @servers.documents.quarantine(document)
  } else {
    document.version
  }

  kind = document.kind else panic("a record that's due has a kind")
  due = Due { version, kind, cases: document.cases, kept_until }
  if @ledger.start_grace(item, due, Clock.now()) {
    @report.done(item, "quarantined, and its grace period has begun")
  }
}
