// Takes documents out of quarantine, which also cancels a pending deletion. Nothing outside this
// file does. There are two ways to find that a document has to be kept:
//
// - By a `Survey` and its schedule, when the run has just listed every case, as it does at its
//   start and each time that it polls. That's the whole rule, with doubts, withdrawals and left-out
//   cases.
// - By the `Lookout`, in between. A hold can't wait for the next listing, but a schedule of just a
//   few cases would find the rest missing, and put everything in doubt. So the lookout gathers each
//   case that's read, and only says what those prove. It cancels only deletions that are under way.
part of run

// ## By a survey

// This is for the first listing. Returns the documents that it tried to restore.
fn Run.restore_kept_documents(edit self, listing: Listing, survey: Survey) -> Set<DocumentId> {
  claim keeps_watches_unless_forgotten(old @ledger, @ledger)

  var kept = Set<DocumentId>()
  for id, document in listing.documents {
    // Without this, the proof needs a long search.
    invariant only_drops(old @ledger, @ledger)

    item = Item.document(id)
    if document.state is :active {
      @ledger.forget(item, document.version)
    } else if @ledger.register.has(item) {
      // It's back from a backup, and is left for a person unless that would lose it.
      @cancel_if_kept(document)
    } else if @reason_to_restore(document, survey) is some(reason) {
      _ = kept.add(id)
      if @restore(id, document.version, reason) is some(version) { @ledger.forget(item, version) }
    }
  }

  kept
}

// Restores the documents that have come to be kept since their deletion was requested. Returns the
// deletions that are left. The next run forgets the watches, as it finds the documents active.
fn Run.cancel_while_polling(edit self, pending: [DocumentId]) -> List<DocumentId> {
  if pending.is_empty() { return [] }

  var documents = List<Document>()
  for id in pending {
    if @read_and_cancel_if_kept(id) is some(document) { documents.push(document) }
  }

  listing = Listing(@read_cases(), documents)
  survey = Survey(Schedule(listing, @rules, @ledger.gone()), @ledger, @rules)
  for id, document in listing.documents {
    if document.state is not :active
        and not @restored.has(id)
        and @reason_to_restore(document, survey) is some(reason) {
      _ = @restore(id, document.version, reason)
    }
  }

  @cancel_for_newly_kept_cases()
  pending.filter(id => not @restored.has(id))
}

fn Run.reason_to_restore(self, document: Document, survey: Survey) -> RestoreReason? {
  item = Item.document(document.id)
  if survey.schedule.due_after(item, @today) is none { return :kept }
  if document.state is not :deleting { return none }
  if @ledger.is_withdrawn(item) { return :withdrawn }
  if document.cases.any(case => @ledger.is_left_out(case, @rules)) { return :left_out }
  if document.cases.any(case => survey.is_left_out_or_linked(case)) {
    :linked_left_out
  } else {
    none
  }
}

// ## By the lookout

// The listing has these cases' documents already, so they needn't be asked for.
fn Run.start_lookout(edit self, listing: Listing) {
  for _, case in listing.cases { @lookout.see(case, @rules, @today) }
  _ = @lookout.take_newly_kept()
}

// Every case that's read after the first listing comes through this function or the next, whatever
// it's read for.
fn Run.read_case(edit self, id: CaseId) -> Case? {
  claim identical(@ledger, old @ledger)

  case = try @servers.cases.get(id)
  @lookout.see(case, @rules, @today)
  case
}

fn Run.read_cases(edit self) -> List<Case> {
  cases = @servers.list_cases()
  for case in cases { @lookout.see(case, @rules, @today) }
  cases
}

// Call this at the end of each step that reads cases, such as a batch of requests or a round of
// polling. Not sooner, as nothing should come between a recheck and its request. Run's claim about
// the lookout says where a call is missing.
//
// It asks the server which documents are being deleted, since a request may have been carried out
// late, or have lost its answer.
fn Run.cancel_for_newly_kept_cases(edit self) {
  claim @lookout.newly_kept.is_empty()
  claim identical(@ledger.register, (old @ledger).register)

  for case in @lookout.take_newly_kept() {
    documents = @servers.documents.list_for(case) catch e {
      @restore_watched_documents(case)
      @failed_to_cancel(:case(case), "look for its pending deletions", e)
      continue
    }

    @cancel_those_kept(documents)
  }
}

// Restores each of the case's watched documents, as any of them may be being deleted.
fn Run.restore_watched_documents(edit self, case: CaseId) {
  watched = @ledger.watches.filter_map((item, watch) => {
    if item is :document(id) and watch.due.cases.has(case) { (id, watch.due.version) } else { none }
  })

  for (id, version) in watched {
    if not @restored.has(id) { _ = @restore(id, version, :kept) }
  }
}

// One record's failure doesn't hold up the others, but a server's ends the run. As it may end here,
// it first cancels for any hold that it has just read.
fn Run.report_and_cancel(edit self, item: Item, step: Str, failure: error.Error) {
  claim @lookout.newly_kept.is_empty()

  @report.failure(item, step, failure)
  @cancel_for_newly_kept_cases()
  @servers.check_they_answer()
}

// Every document that's read again by its id comes through here, except to confirm that it has
// gone. Returns none if it has, or if the call failed and has been reported.
fn Run.read_and_cancel_if_kept(edit self, id: DocumentId) -> Document? {
  claim identical(@ledger.register, (old @ledger).register)
  claim if succeeds and result is some(document) {
    document.id == id and DocumentServer.get(_, id) returned some(document)
  }

  document = try (@servers.documents.get(id) catch e {
    @report_and_cancel(:document(id), "recheck it", e)
    none
  })

  @cancel_if_kept(document)
  document
}

fn Run.cancel_if_kept(edit self, document: Document) {
  if document.state is not :deleting or @restored.has(document.id) { return }
  if not retention.of_document(document, @rules).is_over(@today)
      or document.cases.any(id => @lookout.has_found_kept(id)) {
    _ = @restore(document.id, document.version, :kept)
  }
}

fn Run.cancel_those_kept(edit self, documents: [Document]) {
  for document in documents { @cancel_if_kept(document) }
}

// ## Restoring

table RestoreReason | wording: Str {
  kept              | "it has to be kept"
  withdrawn         | "its proposal was withdrawn"
  left_out          | "a case that uses it was left out"
  linked_left_out   | "a linked case was left out"
}

// Returns the document's new version, or none if that failed and has been reported.
fn Run.restore(edit self, id: DocumentId, version: Int, reason: RestoreReason) -> Int? {
  item = Item.document(id)
  @ledger.stop_grace(item)
  new_version = @servers.documents.restore(id, version) catch e {
    @failed_to_cancel(item, "restore it, though {reason.wording}", e)
    return none
  }

  _ = @restored.add(id)
  @report.done(item, "restored, as {reason.wording}")
  new_version
}

// Canceling doesn't need the case server, so it goes on without that one.
fn Run.failed_to_cancel(edit self, item: Item, step: Str, failure: error.Error) {
  @report.failure(item, step, failure)
  @servers.check_documents_answer()
}
