// Works out disposal dates from what has been read of the two servers.
import time { Date }
import ./links { Group, are_groups_of, linked_groups }
import ./records { Case, CaseId, Document, DocumentId, Gone, Item }
import ./retention { Retention, case_has_expired, document_has_expired, in_doubt }
import ./rules { Rules }

// The records that a schedule is made from, by id. That's everything on the servers for `plan` and
// at the start of a run. A recheck, a poll and the report of losses each make one of what they
// read.
pub type Listing {
  pub readonly cases: Map<CaseId, Case>,
  pub readonly documents: Map<DocumentId, Document>,
}
  claim every id, case in @cases { case.id == id }
  claim every id, document in @documents { document.id == id }

pub fn Listing.new(take cases: List<Case>, take documents: List<Document>) -> Listing {
  claim every case in old cases { result.cases.has(case.id) }
  claim every document in old documents { result.documents.has(document.id) }
  claim every _, case in result.cases { (old cases).has(case) }
  claim every _, document in result.documents { (old documents).has(document) }

  var listing = Listing { cases: Map(), documents: Map() }
  for case in take cases { listing.cases.put(case.id, case) }
  for document in take documents { listing.documents.put(document.id, document) }
  listing
}

pub type Schedule {
  pub readonly groups: List<Group>,
  group_of: Map<CaseId, Size> = Map(),
  pub readonly retentions: Map<Item, Retention> = Map(),
}

// `gone` is what counts as destroyed. That's what the register lists, and for the report of losses,
// also the cases whose removal is still to be confirmed. A record is in doubt if it names a case
// that's neither listed nor gone.
pub fn Schedule.new(listing: Listing, rules: Rules, gone: Gone) -> Schedule {
  claim are_groups_of(result.groups, listing.cases, gone)
  claim result.has_cases_of(result.groups, listing, rules, gone)
  claim every id: CaseId { result.retentions.has(:case(id)) == listing.cases.has(id) }
  claim every _, document in listing.documents { result.has_document(document, rules, gone) }

  // Nothing that has to be kept on its own account is due, and nor is a case that's linked to it.
  claim every id, case in listing.cases {
    every today: Date {
      if result.is_due(:case(id), today) {
        case_has_expired(case, rules, today)
      } else {
        every other in case.linked { not result.is_due(:case(other), today) }
      }
    }
  }

  // **Removing a case doesn't part the cases that were linked through it.**
  claim every id, case in listing.cases {
    every other_id, other in listing.cases {
      every today: Date {
        if any removed in case.linked { gone.has(:case(removed)) and other.linked.has(removed) } {
          result.is_due(:case(id), today) == result.is_due(:case(other_id), today)
        }
      }
    }
  }

  // **Nor does it bring their date forward.**
  claim every id, case in listing.cases {
    every removed in case.linked {
      if gone.get(:case(removed)) is some(last_day) { not result.is_due(:case(id), last_day) }
    }
  }

  groups = linked_groups(listing.cases, gone)

  // Without this step, the proof needs a long search.
  prove every id, case in listing.cases {
    every other_id, other in listing.cases {
      if any removed in case.linked { gone.has(:case(removed)) and other.linked.has(removed) } {
        any group in groups { group.has(id) and group.has(other_id) }
      }
    }
  }

  var schedule = Schedule { groups }
  for number, group in groups {
    invariant schedule.groups == groups
      and schedule.has_cases_of(groups[..number], listing, rules, gone)
    invariant every id: CaseId {
      if schedule.retentions.has(:case(id)) { listing.cases.has(id) }
    }

    for id in group { schedule.group_of[id] = number }
    schedule.add_group(group, listing, rules, gone)
  }

  spec of_cases = schedule.retentions
  for id, document in listing.documents {
    invariant schedule.groups == groups
    invariant every case: CaseId {
      schedule.retentions.get(:case(case)) == of_cases.get(:case(case))
    }

    invariant every done, listed in listing.documents {
      _rest.has(done) or schedule.has_document(listed, rules, gone)
    }

    schedule.retentions[:document(id)] = schedule.with_its_cases(document, rules, gone)
  }

  schedule
}

// The item has to be in the listing that the schedule was made from.
pub fn Schedule.retention(self, item: Item) -> Retention {
  @retentions.get(item) else panic("everything that was listed is scheduled")
}

// Returns the last day on which the item had to be kept, or none if it still has to be.
pub fn Schedule.due_after(self, item: Item, today: Date) -> Date? {
  claim (result is not none) == @is_due(item, today)

  kept = @retention(item)
  if kept.is_over(today) { kept.last_day } else { none }
}

pub fn Schedule.must_keep_case(self, id: CaseId, today: Date) -> Bool {
  claim result == (@retentions.has(:case(id)) and not @is_due(:case(id), today))

  @retentions.get(:case(id)) is some(kept) and not kept.is_over(today)
}

// Returns, by position in `groups`, a document that stops the group's cases from being removed.
// That's any document that no kept case uses, unless it's due and `has_gone`. Linked cases go
// together, so that a later hold on one still reaches the documents of the others.
pub fn Schedule.blockers(
  self,
  listing: Listing,
  today: Date,
  has_gone: fn(DocumentId) -> Bool,
) -> Map<Size, DocumentId> {
  var blockers = Map<Size, DocumentId>()
  for id, document in listing.documents {
    if @retention(:document(id)).is_over(today) and has_gone(id) { continue }
    if document.cases.any(case => @must_keep_case(case, today)) { continue }
    for group in @groups_with(document.cases) { blockers[group] = id }
  }

  blockers
}

// Returns the positions in `groups` of those that have any of these cases, in order.
pub fn Schedule.groups_with(self, cases: [CaseId]) -> List<Size> {
  Set.of(cases.filter_map(id => @group_of.get(id))).keys().sorted()
}

// How long a case is kept, before the cases that are linked to it extend that.
fn case_alone(id: CaseId, listing: Listing, rules: Rules, gone: Gone) -> Retention {
  claim every today: Date {
    result.is_over(today) == is_case_free(id, listing, rules, gone, today)
  }

  if gone.has(:case(id)) { return in_doubt(:back_after_deletion) }

  case = listing.cases[id]
  var kept = retention.of_case(case, rules)
  for at, other in case.linked {
    invariant every today: Date {
      kept.is_over(today)
        == (case_has_expired(case, rules, today)
          and every earlier in case.linked[..at] { is_link_free(earlier, listing, gone, today) })
    }

    if gone.get(:case(other)) is some(last_day) {
      kept.extend(Retention { last_day, reason: :linked_to(other) })
    } else if not listing.cases.has(other) {
      kept.extend(in_doubt(:unknown_case(other)))
    }
  }

  kept
}

// Each case is kept as long as the longest in its group.
fn Schedule.add_group(edit self, group: Group, listing: Listing, rules: Rules, gone: Gone) {
  claim @has_group(group, listing, rules, gone) and @groups == old @groups
  claim every item: Item {
    (item is :case(id) and group.has(id)) or @retentions.get(item) == (old @retentions).get(item)
  }

  alone = group.map(id => case_alone(id, listing, rules, gone))
  longest = find_longest(alone)
  inherited = Retention { last_day: alone[longest].last_day, reason: :linked_to(group[longest]) }

  prove every today: Date {
    inherited.is_over(today)
      == every member in group { is_case_free(member, listing, rules, gone, today) }
  }

  for index, id in group {
    invariant every done in group[..index] {
      @retentions.get(:case(done)) is some(kept) and kept.last_day == inherited.last_day
    }

    var kept = alone[index]
    kept.extend(inherited)
    @retentions[:case(id)] = kept
  }
}

// Returns the position of the first that no other outlasts.
fn find_longest(retentions: [Retention]) -> Size {
  require not retentions.is_empty()
  claim result < retentions.size
    and every kept in retentions { not kept.outlasts(retentions[result]) }

  var longest = 0
  for index, kept in retentions {
    if kept.outlasts(retentions[longest]) { longest = index }
  }

  longest
}

// A document is kept as long as any case that uses it. The cases have to be scheduled already.
fn Schedule.with_its_cases(self, document: Document, rules: Rules, gone: Gone) -> Retention {
  claim every today: Date {
    result.is_over(today) == @is_document_free(document, rules, gone, today)
  }

  if gone.has(:document(document.id)) { return in_doubt(:back_after_deletion) }

  var kept = retention.of_document(document, rules)
  for at, id in document.cases {
    invariant every today: Date {
      kept.is_over(today)
        == (document_has_expired(document, rules, today)
          and @are_due_or_gone(document.cases[..at], gone, today))
    }

    if @retentions.get(:case(id)) is some(case) {
      kept.extend(Retention { last_day: case.last_day, reason: :used_by(id) })
    } else if not gone.has(:case(id)) {
      kept.extend(in_doubt(:unknown_case(id)))
    }
  }

  if not document.cases.any(id => @retentions.has(:case(id))) { kept.extend(in_doubt(:no_case)) }
  kept
}

// ## What the schedule claims

pub spec fn Schedule.is_due(self, item: Item, today: Date) -> Bool {
  @retentions.get(item) is some(kept) and kept.last_day is some(day) and day < today
}

// **A case is due exactly when nothing keeps any case in its group.**
pub spec fn Schedule.has_cases_of(
  self,
  groups: [Group],
  listing: Listing,
  rules: Rules,
  gone: Gone,
) -> Bool {
  every group in groups { @has_group(group, listing, rules, gone) }
}

spec fn Schedule.has_group(self, group: Group, listing: Listing, rules: Rules, gone: Gone) -> Bool {
  every id in group {
    @retentions.has(:case(id)) and every today: Date {
      @is_due(:case(id), today)
        == every member in group { is_case_free(member, listing, rules, gone, today) }
    }
  }
}

// The case has expired, as have the removed cases that it lists, and nothing about it is in doubt.
spec fn is_case_free(id: CaseId, listing: Listing, rules: Rules, gone: Gone, today: Date) -> Bool {
  listing.cases.get(id) is some(case)
    and case_has_expired(case, rules, today)
    and not gone.has(:case(id))
    and every other in case.linked { is_link_free(other, listing, gone, today) }
}

spec fn is_link_free(other: CaseId, listing: Listing, gone: Gone, today: Date) -> Bool {
  if gone.get(:case(other)) is some(last_day) { last_day < today } else { listing.cases.has(other) }
}

pub spec fn Schedule.has_document(self, document: Document, rules: Rules, gone: Gone) -> Bool {
  @retentions.has(:document(document.id)) and every today: Date {
    @is_due(:document(document.id), today) == @is_document_free(document, rules, gone, today)
  }
}

// **A document is due exactly when it has expired, and every case that uses it is due or gone.**
spec fn Schedule.is_document_free(
  self,
  document: Document,
  rules: Rules,
  gone: Gone,
  today: Date,
) -> Bool {
  document_has_expired(document, rules, today)
    and not gone.has(:document(document.id))
    and (any id in document.cases { @retentions.has(:case(id)) })
    and @are_due_or_gone(document.cases, gone, today)
}

spec fn Schedule.are_due_or_gone(self, cases: [CaseId], gone: Gone, today: Date) -> Bool {
  every id in cases {
    if @retentions.has(:case(id)) { @is_due(:case(id), today) } else { gone.has(:case(id)) }
  }
}
