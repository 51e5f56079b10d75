// Cancels a pending deletion as soon as the run reads anything that keeps its document. Every
// record that's read after the first listing comes through here, whatever it's read for.
part of run

fn Run.read_case(edit self, id: CaseId) -> Case? {
  claim identical(@ledger, old @ledger)

  case = try @servers.cases.get(id)
  @lookout.see(case, @rules, @today)
  case
}

fn Run.read_cases(edit self) -> List<Case> {
  cases = @servers.list_cases()
  for case in cases { @lookout.see(case, @rules, @today) }
  cases
}

// Returns none if the document has gone, or if the call failed and has been reported.
fn Run.read_document(edit self, id: DocumentId) -> Document? {
  claim identical(@ledger.register, (old @ledger).register)
  claim if succeeds and result is some(document) {
    document.id == id and DocumentServer.get(_, id) returned some(document)
  }

  document = try (@servers.documents.get(id) catch e {
    @failed(:document(id), "recheck it", e)
    none
  })

  @cancel_if_kept(document)
  document
}

fn Run.cancel_if_kept(edit self, document: Document) {
  if document.state is not :deleting or @restored.has(document.id) { return }
  if not retention.of_document(document, @rules).is_over(@today)
      or document.cases.any(id => @lookout.must_keep(id)) {
    _ = @restore(document.id, document.version, :kept)
  }
}

fn Run.cancel_those_kept(edit self, documents: [Document]) {
  for document in documents { @cancel_if_kept(document) }
}

// This asks the server which documents are being deleted, since a request may have been carried out
// late, or have lost its answer.
fn Run.cancel_for_newly_kept_cases(edit self) {
  claim identical(@ledger.register, (old @ledger).register)

  for case in @lookout.take_news() {
    documents = @servers.documents.list_for(case) catch e {
      @cancel_unseen(case)
      @failed_to_cancel(:case(case), "look for its pending deletions", e)
      continue
    }

    @cancel_those_kept(documents)
  }
}

// Restores each of the case's watched documents, as any of them may be being deleted.
fn Run.cancel_unseen(edit self, case: CaseId) {
  watched = @ledger.watches.filter_map((item, watch) => {
    if item is :document(id) and watch.due.cases.has(case) { (id, watch.due.version) } else { none }
  })

  for (id, version) in watched {
    if not @restored.has(id) { _ = @restore(id, version, :kept) }
  }
}

// Canceling doesn't need the case server, so it goes on without that one.
fn Run.failed_to_cancel(edit self, item: Item, step: Str, failure: error.Error) {
  @report.failure(item, step, failure)
  @servers.check_documents_answer()
}
