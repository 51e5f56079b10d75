// What a run has learned of the cases, from all that it has read so far. It only gathers: a link
// that was seen still counts, and a case that had to be kept stays so until the run ends.
import time { Date }
import ./records { Case, CaseId }
import ./retention
import ./rules { Rules }

pub type Lookout {
  seen: Set<CaseId> = Set(),
  // Each link is here at both of its ends.
  links: Map<CaseId, Set<CaseId>> = Map(),
  // The cases that haven't expired, and all that links lead to from those.
  reached: Set<CaseId> = Set(),
  news: List<CaseId> = [],
}

pub fn Lookout.new() -> Lookout { Lookout {} }

pub fn Lookout.see(edit self, case: Case, rules: Rules, today: Date) {
  _ = @seen.add(case.id)
  for other in case.linked {
    _ = @links.get_or_insert(case.id, Set()).add(other)
    _ = @links.get_or_insert(other, Set()).add(case.id)
  }

  near = case.linked + [case.id]
  if not retention.of_case(case, rules).is_over(today) or near.any(id => @reached.has(id)) {
    @reach(near)
  }
}

fn Lookout.reach(edit self, take unvisited: List<CaseId>) {
  while unvisited.pop() is some(id) {
    if not @reached.add(id) { continue }
    @news.push(id)
    unvisited.extend(@linked_to(id))
  }
}

pub fn Lookout.linked_to(self, id: CaseId) -> List<CaseId> { @links.get(id)?.keys() else [] }

pub fn Lookout.must_keep(self, id: CaseId) -> Bool { @seen.has(id) and @reached.has(id) }

// Returns the cases that it has found it must keep since it was last asked.
pub fn Lookout.take_news(edit self) -> List<CaseId> {
  replace(edit @news, []).filter(id => @must_keep(id))
}
