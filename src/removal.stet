// Removes cases whose grace period is over and whose disposable documents have all gone.
part of run

// Registers the watched cases that an earlier run removed without getting to record it.
fn Run.confirm_earlier_removals(edit self, listing: Listing) {
  claim if succeeds { has_asked_about_unlisted_cases(@ledger, listing) }

  watched = @ledger.watches.keys()
  for at, item in watched {
    invariant adds_no_watch(old @ledger, @ledger)
    invariant every done in watched[..at] {
      if done is :case(id) {
        listing.cases.has(id)
          or not @ledger.watches.has(done)
          or Run.confirm_removal(_, id) failed _
      }
    }

    if item is :case(id) and not listing.cases.has(id) {
      @confirm_removal(id) catch e { @report_and_cancel(item, "confirm its removal", e) }
    }
  }
}

fn Run.confirm_removal(edit self, id: CaseId) {
  claim succeeds == CaseServer.get(_, id) returned none
  claim if succeeds {
    @ledger.register.has(:case(id)) and not @ledger.watches.has(:case(id))
  }

  if @read_case(id) is not none { fail error.new(502, "the server still has it") }
  @ledger.record_deletion(:case(id), none, Clock.now())
  @report.done(:case(id), "removed")
}

// A case has a grace period too, or a mistyped date would remove one with no documents at once.
fn Run.watch_cases(edit self, listing: Listing, schedule: Schedule) {
  claim every item, _ in @ledger.watches {
    (old @ledger).watches.has(item) or (item is :case(id) and listing.cases.has(id))
  }

  claim keeps_watches_unless_forgotten(old @ledger, @ledger)

  for id, case in listing.cases {
    item = Item.case(id)
    if schedule.due_after(item, @today) is some(kept_until) {
      kind = case.kind else panic("a record that's due has a kind")
      due = Due { version: case.version, kind, cases: [], kept_until }
      if @ledger.start_grace(item, due, Clock.now()) {
        @report.done(item, "due, and its grace period has begun")
      }
    } else {
      @ledger.forget(item, case.version)
    }
  }
}

fn Run.ready_cases(self, listing: Listing) -> Set<Item> {
  Set.of(listing.cases.keys().map(id => Item.case(id)).filter(item => @is_ready(item)))
}

fn Run.remove_cases(edit self, listing: Listing, schedule: Schedule, ready: Set<Item>) {
  // **A case is removed only after its last disposable document is confirmed gone.** None of its
  // documents is still watched, and a kept case uses each one that the server still lists for it.
  claim before CaseServer.remove(_, permit) {
    (old @ledger).watches.get(:case(permit.id))?.due.version == permit.version
      and is_authorized(:case(permit.id), old @ledger, old @rules)
      and not has_watched_document(permit.id, old @ledger)
      and last DocumentServer.list_for(_, permit.id) returned documents
      and every document in documents {
        any other in document.cases {
          other != permit.id and schedule.must_keep_case(other, old @today)
        }
      }
  }

  custody = Custody(listing, schedule, @ledger, @today)
  blockers = schedule.blockers(listing, @today, id => @ledger.register.has(:document(id)))
  for number, group in schedule.groups {
    invariant adds_no_watch(old @ledger, @ledger) and only_drops(old @ledger, @ledger)

    // The clock may have been put back since they were found to be ready.
    if not blockers.has(number)
        and group.all(
          id => ready.has(:case(id))
            and @has_waited(:case(id))
            and not custody.waits_for_document(id)
        ) {
      @remove_group(group, custody)
      @cancel_for_newly_kept_cases()
    }
  }
}

// This goes backward and stops at the first case that stays, so that those which are left are still
// linked to each other.
fn Run.remove_group(edit self, group: Group, custody: Custody) {
  claim before CaseServer.remove(_, permit) {
    (old @ledger).watches.get(:case(permit.id))?.due.version == permit.version
      and is_authorized(:case(permit.id), old @ledger, old @rules)
      and not custody.cases_with_watched_documents.has(permit.id)
      and has_only_shared_documents(permit.id, custody)
  }

  backward = group.reversed()
  if group.size > 1 and not @can_all_go(backward, custody) { return }

  for batch in backward.chunks(batch_size(group)) {
    invariant adds_no_watch(old @ledger, @ledger) and only_drops(old @ledger, @ledger)

    if not @remove_batch(batch, group, custody) { return }
  }
}

// Linked cases go together, so each has to pass the recheck before the first is removed.
fn Run.can_all_go(edit self, group: Group, custody: Custody) -> Bool {
  recheck = @recheck_group(group, next: group[0]) else return false
  for id in group {
    if @clear_case(id, recheck, custody) is none { return false }
  }

  true
}

// Returns whether they were all removed.
fn Run.remove_batch(edit self, ids: [CaseId], group: Group, custody: Custody) -> Bool {
  // **A case is removed only on the strength of what was read after its grace period.**
  claim begin_recheck.calls.size <= 1
  claim before DocumentServer.list_for(_, _) { begin_recheck returned _ }
  claim before Run.recheck(_, _) { begin_recheck returned _ }
  claim before CaseServer.remove(_, permit) {
    (old @ledger).watches.get(:case(permit.id))?.due.version == permit.version
      and last begin_recheck returned start
      and last time_for_permit returned now
      and now <= start
      and has_waited(:case(permit.id), permit.version, old @ledger, old @rules, now)
      and last Run.recheck returned some(expired)
      and expired.cases.get(permit.id)?.version == permit.version
      and is_authorized(:case(permit.id), old @ledger, old @rules)
      and not custody.cases_with_watched_documents.has(permit.id)
      and has_only_shared_documents(permit.id, custody)
  }

  recheck = @recheck_group(group, next: ids[0]) else return false
  for id in ids {
    invariant adds_no_watch(old @ledger, @ledger) and only_drops(old @ledger, @ledger)

    permit = @clear_case(id, recheck, custody) else return false
    @ledger.note_request(:case(id))
    @servers.cases.remove(permit) catch e {
      @report_and_cancel(:case(id), "tell whether it was removed", e)
      return false
    }

    @confirm_removal(id) catch e {
      @report_and_cancel(:case(id), "confirm its removal", e)
      return false
    }
  }

  true
}

// `expired` is none if any of the cases has to be kept.
type GroupRecheck { began: Moment, expired: Expired? }

// Returns none if a call failed, which it reports of the case that was to go `next`.
inline fn Run.recheck_group(edit self, group: Group, next: CaseId) -> GroupRecheck? {
  began = begin_recheck()
  expired = @recheck(group) catch e {
    @report_and_cancel(:case(next), "recheck it", e)
    return none
  }

  GroupRecheck { began, expired }
}

// Lists the case's documents again. If it returns none, it has said why, and has canceled the
// deletion of any that has to be kept.
inline fn Run.clear_case(
  edit self,
  id: CaseId,
  recheck: GroupRecheck,
  custody: Custody,
) -> CasePermit? {
  documents = @servers.documents.list_for(id) catch e {
    @report_and_cancel(:case(id), "recheck its documents", e)
    return none
  }

  permit = recheck.expired?.clear_case(
    id,
    documents,
    custody,
    @ledger,
    time_for_permit(recheck.began),
  ) else {
    @reprieve(:case(id))
    @cancel_those_kept(documents)
    return none
  }

  permit
}

// Each document that the server last listed for the case is used by another case that's kept.
spec fn has_only_shared_documents(id: CaseId, custody: Custody) -> Bool {
  last DocumentServer.list_for(_, id) returned documents and every document in documents {
    any other in document.cases { other != id and custody.kept_cases.has(other) }
  }
}
