// Reads cases again, just before they or their documents are deleted.
part of run

// The cases are read again before each deletion. With more linked cases than this, one recheck
// serves a batch of deletions, or the number of calls would grow with the square of their number.
const cases_read_per_deletion = 8

fn batch_size(linked_cases: [CaseId]) -> Int {
  max(linked_cases.size.ceil_div(cases_read_per_deletion), 1)
}

// Documents, and the cases that are read again for them.
type Batch { documents: List<DocumentId> = [], cases: List<CaseId> = [] }

// Documents can share a batch if they have the same largest group of linked cases, whichever other
// cases use them.
fn in_batches(ids: [DocumentId], listing: Listing, schedule: Schedule) -> List<Batch> {
  by_largest_group = ids.group_by(
    id => schedule.groups_with(listing.documents[id].cases).max_by(at => schedule.groups[at].size)
  )
  var batches = List<Batch>()
  for _, related in by_largest_group {
    var batch = Batch {}, groups = Set<Size>()
    for index, id in related {
      batch.documents.push(id)
      for at in schedule.groups_with(listing.documents[id].cases) {
        if groups.add(at) { batch.cases.extend(schedule.groups[at]) }
      }

      if batch.documents.size >= batch_size(batch.cases) or index == related.size - 1 {
        batches.push(replace(edit batch, Batch {}))
        groups = Set()
      }
    }
  }

  batches
}

// Returns the time by which a grace period has to be over. It's taken before anything is read, so
// that all that's read is from after the grace period.
fn begin_recheck() -> Moment {
  claim last Clock.now returned result

  Clock.now()
}

// The grace period also has to be over now, as the clock may have been put back since `began`.
fn time_for_permit(began: Moment) -> Moment {
  claim last Clock.now returned now and result == min(began, now)
  claim result <= began

  min(began, Clock.now())
}

// Reads these cases again, with any that have since been linked to them. Returns none unless they
// have all expired.
fn Run.recheck(edit self, ids: [CaseId]) -> Expired? {
  claim identical(@ledger, old @ledger)
  claim if succeeds and result is some(expired) {
    identical(expired.rules, @rules)
      and expired.today == @today
      and every id, case in expired.cases {
        case.id == id
          and CaseServer.get(_, id) returned some(case)
          and expired.accounts_for(case.linked, @ledger)
      }
  }

  var cases = Map<CaseId, Case>(), removed = Set<CaseId>(), unread = copy ids
  while unread.pop() is some(id) {
    invariant every read_id, read in cases {
      read.id == read_id and CaseServer.get(_, read_id) returned some(read)
    }

    if cases.has(id) { continue }
    if @ledger.register.has(:case(id)) {
      // The cases that list it are linked to each other.
      if removed.add(id) { unread.extend(@lookout.linked_to(id)) }
      continue
    }

    case = try @read_case(id)
    unread.extend(case.linked)
    cases[id] = case
  }

  Expired.of(cases, @ledger, @rules, @today)
}

// What a recheck found that bears on a batch of documents.
type Findings {
  // This is none if any of the cases has to be kept.
  expired: Expired?,
  no_longer_as_approved: Set<DocumentId>,
  // A link to a left-out case may have been made since the listing.
  has_left_out_case: Bool,
}

fn Run.findings_for(self, documents: [Document], take expired: Expired?, gone: Gone) -> Findings {
  claim identical(result.expired, old expired)
  claim if result.expired is some(read) and not result.has_left_out_case {
    every id, _ in read.cases { not is_left_out(id, @ledger, @rules) }
  }

  no_longer_as_approved = @no_longer_as_approved(documents, expired, gone)
  has_left_out_case =
    expired is some(found) and found.cases.any((id, _) => @ledger.is_left_out(id, @rules))
  Findings { expired, no_longer_as_approved, has_left_out_case }
}

type Verdict =
  | changed  // Its grace period stops, which drops it from its proposal.
  | waiting  // It stays approved, and waits for a left-out case.
  | cleared(DocumentPermit)

fn Findings.verdict(self, document: Document, ledger: Ledger, began: Moment) -> Verdict {
  claim if result is :cleared(permit) {
    not @has_left_out_case
      and permit.id == document.id
      and ledger.watches.get(:document(permit.id))?.due.version == permit.version
      and @expired is some(expired)
      and is_authorized(:document(permit.id), ledger, expired.rules)
  }

  if @no_longer_as_approved.has(document.id) { return :changed }
  permit = @expired?.clear_document(document, ledger, time_for_permit(began)) else return :changed
  if @has_left_out_case { :waiting } else { :cleared(permit) }
}

// An approval is for one disposal date, and a change to a case can move a document's without
// changing its version. Returns the documents whose date the recheck has found to have moved.
fn Run.no_longer_as_approved(
  self,
  documents: [Document],
  expired: Expired?,
  gone: Gone,
) -> Set<DocumentId> {
  if @rules.approvers is none { return Set() }

  cases = expired?.cases.values() else return Set()
  schedule = Schedule(Listing(cases, copy documents), @rules, gone)
  Set.of(documents.map(document => document.id).filter(id => {
    item = Item.document(id)
    schedule.due_after(item, @today) != @ledger.watches.get(item)?.due.kept_until
  }))
}
