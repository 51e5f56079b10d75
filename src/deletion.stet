// Deletes documents whose grace period is over, and waits for proof that they've gone.
part of run

// The cases are read again before each deletion. With more linked cases than this, one recheck
// serves a batch of deletions, or the number of calls would grow with the square of their number.
const cases_read_per_deletion = 8

fn batch_size(linked_cases: [CaseId]) -> Int {
  max(linked_cases.size.ceil_div(cases_read_per_deletion), 1)
}

// Reads these cases again, with any that have since been linked to them. Returns none unless they
// have all expired.
fn Run.recheck(self, ids: [CaseId]) -> Expired? {
  var cases = Map<CaseId, Case>(), unread = copy ids
  while unread.pop() is some(id) {
    if cases.has(id) or @ledger.register.has(:case(id)) { continue }
    case = try @servers.cases.get(id)
    unread.extend(case.linked)
    cases[id] = case
  }

  Expired.of(cases, @ledger, @rules, @today)
}

fn Run.has_waited(self, item: Item) -> Bool {
  @ledger.watches.get(item) is some(watch)
    and @ledger.is_grace_over(item, watch.due.version, @rules.grace(), Clock.now())
}

// Returns the documents whose deletion the server has accepted.
fn Run.request_deletions(edit self, listing: Listing, schedule: Schedule) -> List<DocumentId> {
  var by_groups = Map<List<Size>, List<DocumentId>>()
  for id, document in listing.documents {
    if document.state is not :deleting and @has_waited(:document(id)) {
      by_groups.get_or_insert(schedule.groups_with(document.cases), []).push(id)
    }
  }

  var requested = List<DocumentId>()
  for groups, ids in by_groups {
    cases = groups.flat_map(group => schedule.groups[group])
    for batch in ids.chunks(batch_size(cases)) { requested += @request_batch(batch, cases) }
  }

  requested
}

// A document's version guards it from the moment it's read, but nothing guards its cases. So
// they're read last.
fn Run.request_batch(edit self, ids: [DocumentId], cases: [CaseId]) -> List<DocumentId> {
  var documents = List<Document>(), requested = List<DocumentId>()
  for id in ids {
    found = @servers.documents.get(id) catch e {
      @failed(:document(id), "recheck it", e)
      continue
    }

    if found is some(document) { documents.push(document) }
  }

  expired = @recheck(cases) catch e {
    for document in documents { @failed(:document(document.id), "recheck its cases", e) }
    return []
  }

  for document in documents {
    permit = expired?.clear_document(document, @ledger, Clock.now()) else {
      @reprieve(:document(document.id))
      continue
    }

    @servers.documents.request_deletion(permit) catch e {
      @failed(:document(document.id), "tell whether its deletion was accepted", e)
      continue
    }

    requested.push(document.id)
  }

  requested
}

fn Run.reprieve(edit self, item: Item) {
  @ledger.stop_grace(item)
  @report.done(item, "kept, as the recheck found a change")
}

// The watched documents that an earlier run may have deleted, or that are being deleted now.
fn Run.earlier_deletions(self, listing: Listing) -> List<DocumentId> {
  claim every item, _ in @ledger.watches {
    if item is :document(id) { listing.documents.has(id) or result.has(id) }
  }

  @ledger.watches.filter_map((item, _) => {
    :document(id) = item else return none
    if listing.documents.get(id)?.state is none | some(:deleting) { id } else { none }
  })
}

// Polls until each deletion has ended, or `patience` has run out.
fn Run.await_deletions(edit self, ids: [DocumentId], patience: Duration) {
  claim has_registered_gone_documents(@ledger)
  claim if succeeds {
    every id in ids { DocumentServer.progress(_, id) called }
  }

  deadline = Clock.monotonic() + patience
  var pending = @poll_each(ids), pause = 1s
  while not pending.is_empty() {
    time_left = deadline - Clock.monotonic()
    if time_left <= 0s or tasks.sleep(min(pause, time_left)) is not :woke { break }
    pause = min(pause * 2, 30s)
    pending = @poll_each(pending)
  }

  for id in pending { @report.problem(:document(id), "not confirmed gone yet") }
}

// Returns the deletions that are still under way.
fn Run.poll_each(edit self, ids: [DocumentId]) -> List<DocumentId> {
  claim has_registered_gone_documents(@ledger)
  claim if succeeds {
    every id in ids { DocumentServer.progress(_, id) called }
  }

  var pending = List<DocumentId>()
  for id in ids {
    if @poll(id) { pending.push(id) }
  }

  pending
}

// Returns whether the deletion is still under way.
fn Run.poll(edit self, id: DocumentId) -> Bool {
  claim has_registered_gone_documents(@ledger)
  claim DocumentServer.progress(_, id) called

  item = Item.document(id)
  progress = @servers.documents.progress(id) catch e {
    @failed(item, "confirm its deletion", e)
    return false
  }

  match progress {
    :under_way => return true
    :failed => @report.problem(item, "the server couldn't delete it")
    :unknown => @report.problem(item, "the server has no record of its deletion")
    :gone(receipt) => {
      @ledger.record_deletion(item, receipt, Clock.now())
      @report.done(item, "deleted, with receipt {receipt}")
    }
  }

  false
}
