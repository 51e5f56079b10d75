// Puts documents into quarantine when they're due. canceling.stet takes them out again.
part of run

// One that has just been `kept` may still be due, as after a withdrawal. It's left to a later run.
fn Run.quarantine_due_documents(
  edit self,
  listing: Listing,
  schedule: Schedule,
  kept: Set<DocumentId>,
) {
  claim every item, _ in @ledger.watches { (old @ledger).watches.has(item) or item is :document(_) }

  for id, document in listing.documents {
    if kept.has(id) { continue }
    kept_until = schedule.due_after(:document(id), @today) else continue
    @quarantine(document, kept_until) catch e {
      @report_and_cancel(:document(id), "quarantine it", e)
    }
  }
}

// A document may be in quarantine without a watch, if a run was cut short. Its grace period then
// starts now, which is late and so is safe.
fn Run.quarantine(edit self, document: Document, kept_until: Date) {
  item = Item.document(document.id)
  version = if document.state is :active {
    @servers.documents.quarantine(document)
  } else {
    document.version
  }

  kind = document.kind else panic("a record that's due has a kind")
  due = Due { version, kind, cases: document.cases, kept_until }
  if @ledger.start_grace(item, due, Clock.now()) {
    @report.done(item, "quarantined, and its grace period has begun")
  }
}
