// Removes cases whose grace period is over and whose disposable documents have all gone.
part of run

// Registers the watched cases that an earlier run removed without getting to record it.
fn Run.confirm_earlier_removals(edit self, listing: Listing) {
  claim if succeeds { has_asked_about_unlisted_cases(@ledger, listing) }

  watched = @ledger.watches.keys()
  for at, item in watched {
    invariant adds_no_watch(old @ledger, @ledger)
    invariant every done in watched[..at] {
      if done is :case(id) {
        listing.cases.has(id)
          or not @ledger.watches.has(done)
          or Run.confirm_removal(_, id) failed _
      }
    }

    if item is :case(id) and not listing.cases.has(id) {
      @confirm_removal(id) catch e { @report_and_cancel(item, "confirm its removal", e) }
    }
  }
}

fn Run.confirm_removal(edit self, id: CaseId) {
  claim succeeds == CaseServer.get(_, id) returned none
  claim if succeeds {
    @ledger.register.has(:case(id)) and not @ledger.watches.has(:case(id))
  }

  if @read_case(id) is not none { fail error.new(502, "the server still has it") }
  @ledger.record_deletion(:case(id), none, Clock.now())
  @report.done(:case(id), "removed")
}

// A case has a grace period too, or a mistyped date would remove one with no documents at once.
fn Run.watch_cases(edit self, listing: Listing, schedule: Schedule) {
  claim every item, _ in @ledger.watches {
    (old @ledger).watches.has(item) or (item is :case(id) and listing.cases.has(id))
  }

  claim keeps_watches_unless_forgotten(old @ledger, @ledger)

  for id, case in listing.cases {
    item = Item.case(id)
    if schedule.due_after(item, @today) is some(kept_until) {
      kind = case.kind else panic("a record that's due has a kind")
      due = Due { version: case.version, kind, cases: [], kept_until }
      if @ledger.start_grace(item, due, Clock.now()) {
        @report.done(item, "due, and its grace period has begun")
      }
    } else {
      @ledger.forget(item, case.version)
    }
  }
}

fn Run.ready_cases(self, listing: Listing) -> Set<Item> {
  Set.of(listing.cases.keys().map(id => Item.case(id)).filter(item => @is_ready(item)))
}

fn Run.remove_cases(edit self, listing: Listing, schedule: Schedule, ready: Set<Item>) {
  // **A case is removed only after its last disposable document is confirmed gone.** None of its
  // documents is still watched, and a kept case uses each one that the server still lists for it.
  claim before CaseServer.remove(_, permit) {
    (old @ledger).watches.get(:case(permit.id))?.due.version == permit.version
      and is_authorized(:case(permit.id), old @ledger, old @rules)
      and not has_watched_document(permit.id, old @ledger)
      and last DocumentServer.list_for(_, permit.id) returned documents
      and every document in documents {
        any other in document.cases {
          other != permit.id and schedule.must_keep_case(other, old @today)
        }
      }
  }

  kept = Set.of(listing.cases.keys().filter(id => schedule.must_keep_case(id, @today)))
  waiting = @ledger.cases_with_watched_documents()
  blockers = schedule.blockers(listing, @today, id => @ledger.register.has(:document(id)))

  // These are why the two sets can stand in for the schedule and the ledger.
  prove every id in kept { schedule.must_keep_case(id, @today) }
  prove every id: CaseId { waiting.has(id) or not has_watched_document(id, @ledger) }
  for number, group in schedule.groups {
    invariant adds_no_watch(old @ledger, @ledger) and only_drops(old @ledger, @ledger)

    // The clock may have been put back since they were found to be ready.
    if not blockers.has(number)
        and group.all(
          id => ready.has(:case(id)) and @has_waited(:case(id)) and not waiting.has(id)
        ) {
      @remove_group(group, kept, waiting)
      @cancel_for_newly_kept_cases()
    }
  }
}

// This goes backward and stops at the first case that stays, so that those which are left are still
// linked to each other.
fn Run.remove_group(edit self, group: Group, kept: Set<CaseId>, waiting: Set<CaseId>) {
  claim before CaseServer.remove(_, permit) {
    (old @ledger).watches.get(:case(permit.id))?.due.version == permit.version
      and is_authorized(:case(permit.id), old @ledger, old @rules)
      and not waiting.has(permit.id)
      and has_only_shared_documents(permit.id, kept)
  }

  backward = group.reversed()
  if group.size > 1 and not @can_all_go(backward, kept, waiting) { return }

  for batch in backward.chunks(batch_size(group)) {
    invariant adds_no_watch(old @ledger, @ledger) and only_drops(old @ledger, @ledger)

    if not @remove_batch(batch, group, kept, waiting) { return }
  }
}

// Linked cases go together, so each has to pass the recheck before the first is removed.
fn Run.can_all_go(edit self, group: Group, kept: Set<CaseId>, waiting: Set<CaseId>) -> Bool {
  began = begin_recheck()
  expired = @recheck(group) catch e {
    @report_and_cancel(:case(group[0]), "recheck it", e)
    return false
  }

  for id in group {
    if @clear_case(id, expired, kept, waiting, began) is none { return false }
  }

  true
}

// Returns whether they were all removed.
fn Run.remove_batch(
  edit self,
  ids: [CaseId],
  group: Group,
  kept: Set<CaseId>,
  waiting: Set<CaseId>,
) -> Bool {
  // **A case is removed only on the strength of what was read after its grace period.**
  claim begin_recheck.calls.size <= 1
  claim before DocumentServer.list_for(_, _) { begin_recheck returned _ }
  claim before Run.recheck(_, _) { begin_recheck returned _ }
  claim before CaseServer.remove(_, permit) {
    (old @ledger).watches.get(:case(permit.id))?.due.version == permit.version
      and last begin_recheck returned start
      and last time_for_permit returned now
      and now <= start
      and has_waited(:case(permit.id), permit.version, old @ledger, old @rules, now)
      and last Run.recheck returned some(expired)
      and expired.cases.get(permit.id)?.version == permit.version
      and is_authorized(:case(permit.id), old @ledger, old @rules)
      and not waiting.has(permit.id)
      and has_only_shared_documents(permit.id, kept)
  }

  began = begin_recheck()
  expired = @recheck(group) catch e {
    @report_and_cancel(:case(ids[0]), "recheck it", e)
    return false
  }

  for id in ids {
    invariant adds_no_watch(old @ledger, @ledger) and only_drops(old @ledger, @ledger)

    permit = @clear_case(id, expired, kept, waiting, began) else return false
    @ledger.note_request(:case(id))
    @servers.cases.remove(permit) catch e {
      @report_and_cancel(:case(id), "tell whether it was removed", e)
      return false
    }

    @confirm_removal(id) catch e {
      @report_and_cancel(:case(id), "confirm its removal", e)
      return false
    }
  }

  true
}

// Lists the case's documents again. If it returns none, it has said why.
inline fn Run.clear_case(
  edit self,
  id: CaseId,
  expired: Expired?,
  kept: Set<CaseId>,
  waiting: Set<CaseId>,
  began: Moment,
) -> CasePermit? {
  documents = @servers.documents.list_for(id) catch e {
    @report_and_cancel(:case(id), "recheck its documents", e)
    return none
  }

  permit = expired?.clear_case(id, documents, kept, waiting, @ledger, time_for_permit(began)) else {
    @reprieve(:case(id))
    @cancel_those_kept(documents)
    return none
  }

  permit
}

// Each document that the server last listed for the case is used by another of the `kept` cases.
spec fn has_only_shared_documents(id: CaseId, kept: Set<CaseId>) -> Bool {
  last DocumentServer.list_for(_, id) returned documents and every document in documents {
    any other in document.cases { other != id and kept.has(other) }
  }
}
