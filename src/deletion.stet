// Deletes documents whose grace period is over, and waits for proof that they've gone.
part of run

fn Run.has_waited(self, item: Item) -> Bool {
  @ledger.watches.get(item) is some(watch)
    and @ledger.is_grace_over(item, watch.due.version, @rules.grace(), Clock.now())
}

fn Run.ready_documents(self, listing: Listing, survey: Survey) -> Set<Item> {
  Set.of(listing.documents.filter_map((id, document) => {
    item = Item.document(id)
    if document.state is :deleting
        or document.cases.any(case => survey.is_left_out_or_linked(case)) {
      return none
    }

    if @is_ready(item) { item } else { none }
  }))
}

// Returns the documents whose deletion may now be under way.
fn Run.request_deletions(
  edit self,
  listing: Listing,
  schedule: Schedule,
  ready: Set<Item>,
) -> List<DocumentId> {
  claim before DocumentServer.request_deletion(_, permit) {
    (old @ledger).watches.get(:document(permit.id))?.due.version == permit.version
      and is_authorized(:document(permit.id), old @ledger, old @rules)
  }

  ids = listing.documents.keys().filter(id => ready.has(:document(id)))
  gone = @ledger.gone()
  var requested = List<DocumentId>()
  for batch in in_batches(ids, listing, schedule) {
    invariant adds_no_watch(old @ledger, @ledger) and only_drops(old @ledger, @ledger)

    requested += @request_batch(batch.documents, batch.cases, gone)
    @cancel_for_newly_kept_cases()
  }

  requested
}

// A document's version guards it from the moment it's read, but nothing guards its cases. So
// they're read last.
fn Run.request_batch(
  edit self,
  ids: [DocumentId],
  cases: [CaseId],
  gone: Gone,
) -> List<DocumentId> {
  // **A document is deleted only on the strength of what was read after its grace period.**
  claim begin_recheck.calls.size <= 1
  claim before DocumentServer.get(_, _) { begin_recheck returned _ }
  claim before Run.recheck(_, _) { begin_recheck returned _ }
  claim before DocumentServer.request_deletion(_, permit) {
    last begin_recheck returned start
      and last time_for_permit returned now
      and now <= start
      and has_waited(:document(permit.id), permit.version, old @ledger, old @rules, now)
      and is_authorized(:document(permit.id), old @ledger, old @rules)
      and last Run.recheck returned some(expired)
      and any DocumentServer.get(_, _) returned some(document) {
        document.id == permit.id
          and document.version == permit.version
          and document.state is :quarantined
          and document_has_expired(document, old @rules, old @today)
          and expired.accounts_for(document.cases, old @ledger)
      }
  }

  // **Nor is it deleted while one of those cases is left out.** They include all that its own cases
  // link to, however far.
  claim before DocumentServer.request_deletion(_, _) {
    last Run.recheck returned some(expired)
      and every id, _ in expired.cases { not is_left_out(id, old @ledger, old @rules) }
  }

  began = begin_recheck()
  Reread { documents, being_deleted } = @reread_and_cancel_if_kept(ids)
  expired = @recheck(cases) catch e {
    for document in documents {
      @report_and_cancel(:document(document.id), "recheck its cases", e)
    }

    return being_deleted
  }

  findings = @findings_for(documents, expired, gone)
  var requested = being_deleted
  for document in documents {
    invariant adds_no_watch(old @ledger, @ledger)
      and only_drops(old @ledger, @ledger)
      and identical(@ledger.register, (old @ledger).register)

    match findings.verdict(document, @ledger, began) {
      :changed => @reprieve(:document(document.id))
      :waiting => {}
      :cleared(permit) => {
        // Without this step, the proof needs a long search.
        proof was_cleared_all_along(permit, old @ledger, @ledger, @rules)
        requested.push(document.id)
        @request_deletion(permit)
      }
    }
  }

  requested
}

// A run only drops records, so a permit that the ledger allows now was allowed by the saved one.
proof fn was_cleared_all_along(permit: DocumentPermit, was: Ledger, now: Ledger, rules: Rules) {
  require adds_no_watch(was, now) and only_drops(was, now) and identical(now.register, was.register)
  require now.watches.get(:document(permit.id))?.due.version == permit.version
  require is_authorized(:document(permit.id), now, rules)
  claim was.watches.get(:document(permit.id))?.due.version == permit.version
  claim is_authorized(:document(permit.id), was, rules)
}

// A killed run's request may have been carried out since the listing. Such a document is
// `being_deleted`, and needs polling but no request.
type Reread { documents: List<Document> = [], being_deleted: List<DocumentId> = [] }

// Leaves out the documents that have gone, or whose call failed and has been reported.
fn Run.reread_and_cancel_if_kept(edit self, ids: [DocumentId]) -> Reread {
  claim identical(@ledger.register, (old @ledger).register)
  claim if succeeds {
    every document in result.documents {
      DocumentServer.get(_, document.id) returned some(document)
    }
  }

  var reread = Reread {}
  for id in ids {
    document = @read_and_cancel_if_kept(id) else continue
    if document.state is :deleting {
      reread.being_deleted.push(id)
    } else {
      reread.documents.push(document)
    }
  }

  reread
}

inline fn Run.request_deletion(edit self, permit: DocumentPermit) {
  item = Item.document(permit.id)
  @ledger.note_request(item)
  @servers.documents.request_deletion(permit) catch e {
    @report_and_cancel(item, "tell whether its deletion was accepted", e)
  }
}

fn Run.reprieve(edit self, item: Item) {
  @ledger.stop_grace(item)
  @report.done(item, "kept, as the recheck found a change")
}

// The watched documents that an earlier run may have deleted, or that are being deleted now.
fn Run.earlier_deletions(self, listing: Listing) -> List<DocumentId> {
  claim every item, _ in @ledger.watches {
    if item is :document(id) { listing.documents.has(id) or result.has(id) }
  }

  @ledger.watches.filter_map((item, _) => {
    :document(id) = item else return none
    if listing.documents.get(id)?.state is none | some(:deleting) { id } else { none }
  })
}

// Polls until each deletion has ended or been canceled, or `patience` has run out.
fn Run.await_deletions(edit self, ids: [DocumentId], patience: Duration) {
  claim has_registered_gone_documents(@ledger)
  claim if succeeds {
    every id in ids { DocumentServer.progress(_, id) called }
  }

  deadline = Clock.monotonic() + patience
  var pending = @poll_each(ids), pause = 1s
  loop {
    pending = @cancel_while_polling(pending)
    time_left = deadline - Clock.monotonic()
    if pending.is_empty() or time_left <= 0s { break }
    if tasks.sleep(min(pause, time_left)) is not :woke { break }
    pause = min(pause * 2, 30s)
    pending = @poll_each(pending)
  }

  for id in pending { @report.problem(:document(id), "not confirmed gone yet") }
}

// Returns the deletions that are still under way.
fn Run.poll_each(edit self, ids: [DocumentId]) -> List<DocumentId> {
  claim has_registered_gone_documents(@ledger)
  claim if succeeds {
    every id in ids { DocumentServer.progress(_, id) called }
  }

  var pending = List<DocumentId>()
  for id in ids {
    if @poll(id) { pending.push(id) }
  }

  pending
}

// Returns whether the deletion may still be under way.
fn Run.poll(edit self, id: DocumentId) -> Bool {
  claim has_registered_gone_documents(@ledger)
  claim DocumentServer.progress(_, id) called

  item = Item.document(id)
  progress = @servers.documents.progress(id) catch e {
    @report_and_cancel(item, "confirm its deletion", e)
    return true
  }

  match progress {
    :under_way => return true
    :failed => @report.problem(item, "the server couldn't delete it")
    :unknown => @report.problem(item, "the server has no record of its deletion")
    :gone(receipt) => {
      @ledger.record_deletion(item, receipt, Clock.now())
      @report.done(item, "deleted, with receipt {receipt}")
    }
  }

  false
}
