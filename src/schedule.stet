// Works out every record's disposal date from what the two servers list.
import time { Date }
import ./records { Case, CaseId, Document, DocumentId, Item }
import ./retention { Retention, in_doubt }
import ./rules { Rules }

// Everything that the servers listed at the start of a run.
pub data Listing { cases: Map<CaseId, Case>, documents: Map<DocumentId, Document> }

pub fn Listing.new(take cases: List<Case>, take documents: List<Document>) -> Listing {
  var listing = Listing { cases: Map(), documents: Map() }
  for case in take cases { listing.cases.put(case.id, case) }
  for document in take documents { listing.documents.put(document.id, document) }
  listing
}

// Cases that are linked, directly or through others. Each one after the first is linked to an
// earlier one.
pub type Group = List<CaseId>

pub type Schedule {
  pub readonly groups: List<Group>,
  group_of: Map<CaseId, Size> = Map(),
  pub readonly retentions: Map<Item, Retention> = Map(),
}

// `gone` is what the register lists as deleted.
pub fn Schedule.new(listing: Listing, rules: Rules, gone: Set<Item>) -> Schedule {
  var schedule = Schedule { groups: linked_groups(listing.cases) }
  for number, group in copy schedule.groups {
    for id in group { schedule.group_of[id] = number }
    schedule.add_group(group, group.map(id => case_alone(id, listing, rules, gone)))
  }

  for id, document in listing.documents {
    schedule.retentions[:document(id)] = schedule.with_its_cases(document, rules, gone)
  }

  schedule
}

// The item has to be in the listing that the schedule was made from.
pub fn Schedule.retention(self, item: Item) -> Retention {
  @retentions.get(item) else panic("everything that was listed is scheduled")
}

// Returns the last day on which the item had to be kept, or none if it still has to be.
pub fn Schedule.due_after(self, item: Item, today: Date) -> Date? {
  kept = @retention(item)
  if kept.is_over(today) { kept.last_day } else { none }
}

pub fn Schedule.must_keep_case(self, id: CaseId, today: Date) -> Bool {
  @retentions.get(:case(id)) is some(kept) and not kept.is_over(today)
}

// Returns, by position in `groups`, a document that stops the group's cases from being removed.
// That's any document that no kept case uses, unless it's due and `has_gone`. Linked cases go
// together, so that a later hold on one still reaches the documents of the others.
pub fn Schedule.blockers(
  self,
  listing: Listing,
  today: Date,
  has_gone: fn(DocumentId) -> Bool,
) -> Map<Size, DocumentId> {
  var blockers = Map<Size, DocumentId>()
  for id, document in listing.documents {
    if @retention(:document(id)).is_over(today) and has_gone(id) { continue }
    if document.cases.any(case => @must_keep_case(case, today)) { continue }
    for group in @groups_with(document.cases) { blockers[group] = id }
  }

  blockers
}

// Returns the positions in `groups` of those that have any of these cases, in order.
pub fn Schedule.groups_with(self, cases: [CaseId]) -> List<Size> {
  Set.of(cases.filter_map(id => @group_of.get(id))).keys().sorted()
}

// A link counts even if only one of its ends records it.
fn linked_groups(cases: Map<CaseId, Case>) -> List<Group> {
  var neighbors = Map<CaseId, List<CaseId>>()
  for id, _ in cases { neighbors[id] = [] }
  for id, case in cases {
    for other in case.linked {
      if not cases.has(other) { continue }
      neighbors[id].push(other)
      neighbors[other].push(id)
    }
  }

  var groups = List<Group>(), seen = Set<CaseId>()
  for first, _ in cases {
    if not seen.add(first) { continue }
    var group: Group = [first], visited = 0
    while visited < group.size {
      for other in neighbors[group[visited]] {
        if seen.add(other) { group.push(other) }
      }

      visited += 1
    }

    groups.push(group)
  }

  groups
}

// How long a case is kept, before the cases that are linked to it extend that.
fn case_alone(id: CaseId, listing: Listing, rules: Rules, gone: Set<Item>) -> Retention {
  if gone.has(:case(id)) { return in_doubt(:back_after_deletion) }

  case = listing.cases[id]
  var kept = retention.of_case(case, rules)
  for other in case.linked {
    if not listing.cases.has(other) and not gone.has(:case(other)) {
      kept.extend(in_doubt(:unknown_case(other)))
    }
  }

  kept
}

// Each case is kept as long as the longest in its group. `alone` has an entry for each of them.
fn Schedule.add_group(edit self, group: Group, alone: [Retention]) {
  var longest = 0
  for index, kept in alone {
    if kept.outlasts(alone[longest]) { longest = index }
  }

  inherited = Retention { last_day: alone[longest].last_day, reason: :linked_to(group[longest]) }
  for index, id in group {
    var kept = alone[index]
    kept.extend(inherited)
    @retentions[:case(id)] = kept
  }
}

// A document is kept as long as any case that uses it. The cases have to be scheduled already.
fn Schedule.with_its_cases(self, document: Document, rules: Rules, gone: Set<Item>) -> Retention {
  if gone.has(:document(document.id)) { return in_doubt(:back_after_deletion) }

  var kept = retention.of_document(document, rules)
  for id in document.cases {
    if @retentions.get(:case(id)) is some(case) {
      kept.extend(Retention { last_day: case.last_day, reason: :used_by(id) })
    } else if not gone.has(:case(id)) {
      kept.extend(in_doubt(:unknown_case(id)))
    }
  }

  if not document.cases.any(id => @retentions.has(:case(id))) { kept.extend(in_doubt(:no_case)) }
  kept
}
