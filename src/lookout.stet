// What a run has learned of the cases, from all that it has read so far. It only gathers: a link
// that was seen still counts, and a case that had to be kept stays so until the run ends.
import time { Date }
import ./records { Case, CaseId }
import ./retention
import ./rules { Rules }

pub type Lookout {
  // A link may also name a case that has gone, or that hasn't been read yet.
  cases_read: Set<CaseId> = Set(),
  // Each link is here at both of its ends.
  links: Map<CaseId, Set<CaseId>> = Map(),
  // The cases that haven't expired, and every id that links lead to from those, read or not.
  unexpired_or_linked: Set<CaseId> = Set(),
  // Those that have joined that set since `take_newly_kept` was last called.
  pub readonly newly_kept: List<CaseId> = [],
}

pub fn Lookout.new() -> Lookout { Lookout {} }

pub fn Lookout.see(edit self, case: Case, rules: Rules, today: Date) {
  _ = @cases_read.add(case.id)
  for other in case.linked {
    _ = @links.get_or_insert(case.id, Set()).add(other)
    _ = @links.get_or_insert(other, Set()).add(case.id)
  }

  near = case.linked + [case.id]
  if not retention.of_case(case, rules).is_over(today)
      or near.any(id => @unexpired_or_linked.has(id)) {
    @keep_with_linked(near)
  }
}

fn Lookout.keep_with_linked(edit self, take unvisited: List<CaseId>) {
  while unvisited.pop() is some(id) {
    if not @unexpired_or_linked.add(id) { continue }
    @newly_kept.push(id)
    unvisited.extend(@linked_to(id))
  }
}

pub fn Lookout.linked_to(self, id: CaseId) -> List<CaseId> { @links.get(id)?.keys() else [] }

// A case that was never read may have gone. It passes a hold along, but keeps no document itself.
pub fn Lookout.has_found_kept(self, id: CaseId) -> Bool {
  @cases_read.has(id) and @unexpired_or_linked.has(id)
}

// Returns the cases that it has found to be kept since it was last asked.
pub fn Lookout.take_newly_kept(edit self) -> List<CaseId> {
  replace(edit @newly_kept, []).filter(id => @has_found_kept(id))
}
