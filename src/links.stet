// Sorts cases into groups that are linked, directly or through others.
import ./records { Case, CaseId, Gone }

pub type Group = List<CaseId>

// Cases that list the same one of those that are `gone` are linked to each other.
pub fn linked_groups(cases: Map<CaseId, Case>, gone: Gone) -> List<Group> {
  claim are_groups_of(result, cases, gone)

  stand_ins = stand_ins_for(gone, cases)
  joined = with_stand_ins(cases, stand_ins)

  // The new links join nothing that wasn't joined, and any two cases that were are two links apart.
  prove every one, _ in cases {
    every other, _ in cases {
      if are_linked(joined, one, other) { are_joined(cases, gone, one, other) }
    }
  }

  prove every one, _ in cases {
    every other, _ in cases {
      if are_joined(cases, gone, one, other) {
        are_linked(joined, one, other) or any between, _ in joined {
          are_linked(joined, one, between) and are_linked(joined, between, other)
        }
      }
    }
  }

  direct_groups(joined)
}

// Picks, for each case that has gone, one of those that list it. Linking the others to that one is
// enough to group them, and takes far fewer links than linking each pair.
fn stand_ins_for(gone: Gone, cases: Map<CaseId, Case>) -> Map<CaseId, CaseId> {
  claim every removed, id in result {
    gone.has(:case(removed)) and cases.has(id) and cases[id].linked.has(removed)
  }

  claim every _, case in cases {
    every other in case.linked {
      if gone.has(:case(other)) { result.has(other) }
    }
  }

  var stand_ins = Map<CaseId, CaseId>()
  for id, case in cases {
    for other in case.linked {
      if gone.has(:case(other)) { stand_ins[other] = id }
    }
  }

  stand_ins
}

fn with_stand_ins(cases: Map<CaseId, Case>, stand_ins: Map<CaseId, CaseId>) -> Map<CaseId, Case> {
  claim every id: CaseId { result.has(id) == cases.has(id) }
  claim every id, case in cases {
    every other: CaseId {
      result[id].linked.has(other)
        == (case.linked.has(other)
          or any removed in case.linked { stand_ins.get(removed) == other })
    }
  }

  var joined = Map<CaseId, Case>()
  for id, case in cases {
    joined[id] = Case {
      ..case,
      linked: case.linked + case.linked.filter_map(other => stand_ins.get(other)),
    }
  }

  joined
}

fn direct_groups(cases: Map<CaseId, Case>) -> List<Group> {
  claim are_groups_of(result, cases, none_gone())

  neighbors = neighbors_in(cases)
  var groups = List<Group>(), seen = Set<CaseId>()
  for first, _ in cases {
    invariant every group in groups { is_group(group, cases, none_gone()) }
    invariant are_apart(groups)
    invariant every group in groups {
      every id in group { seen.has(id) }
    }

    invariant every id in seen {
      any group in groups { group.has(id) }
    }

    invariant every id, _ in cases { _rest.has(id) or seen.has(id) }
    invariant is_closed(seen, cases)

    if not seen.has(first) { groups.push(group_of(first, cases, neighbors, edit seen)) }
  }

  groups
}

fn neighbors_in(cases: Map<CaseId, Case>) -> Map<CaseId, List<CaseId>> {
  claim are_neighbors_in(result, cases)

  var neighbors = Map<CaseId, List<CaseId>>()
  for id, _ in cases {
    invariant every done, _ in cases { _rest.has(done) or neighbors.has(done) }
    invariant every done, list in neighbors { cases.has(done) and list.is_empty() }

    neighbors[id] = []
  }

  for id, case in cases {
    invariant has_only_links(neighbors, cases)
    invariant every done, done_case in cases {
      _rest.has(done) or has_both_ends(neighbors, done, done_case.linked)
    }

    spec before = neighbors
    for at, other in case.linked {
      invariant has_only_links(neighbors, cases) and has_both_ends(neighbors, id, case.linked[..at])
      invariant every one, list in before {
        neighbors.has(one) and every near in list { neighbors[one].has(near) }
      }

      if not cases.has(other) { continue }
      neighbors[id].push(other)
      neighbors[other].push(id)
    }
  }

  neighbors
}

// Returns the group that has `first`, and adds its cases to `seen`, which has the earlier groups'.
fn group_of(
  first: CaseId,
  cases: Map<CaseId, Case>,
  neighbors: Map<CaseId, List<CaseId>>,
  edit seen: Set<CaseId>,
) -> Group {
  proved require are_neighbors_in(neighbors, cases) and is_closed(seen, cases)
  proved require cases.has(first) and not seen.has(first)
  claim is_group(result, cases, none_gone()) and result.has(first)
  claim every id in result { not (old seen).has(id) }
  claim every id: CaseId { seen.has(id) == ((old seen).has(id) or result.has(id)) }

  var group: Group = [first], visited = 0
  _ = seen.add(first)
  while visited < group.size {
    invariant 0 <= visited <= group.size and group.size > 0 and group[0] == first
    invariant is_connected(group, cases, none_gone())
    invariant every id in group { cases.has(id) and not (old seen).has(id) }
    invariant every id: CaseId { seen.has(id) == ((old seen).has(id) or group.has(id)) }
    invariant every at in 0..visited {
      every other in neighbors[group[at]] { seen.has(other) }
    }

    id = group[visited]
    for number, other in neighbors[id] {
      invariant visited < group.size and group[0] == first and group[visited] == id
      invariant is_connected(group, cases, none_gone())
      invariant every member in group { cases.has(member) and not (old seen).has(member) }
      invariant every near in neighbors[id][..number] { seen.has(near) }

      if seen.add(other) { group.push(other) }
    }

    visited += 1
  }

  group
}

// ## What the groups are

// Each case is in exactly one of the groups.
pub spec fn are_groups_of(groups: [Group], cases: Map<CaseId, Case>, gone: Gone) -> Bool {
  (every group in groups { is_group(group, cases, gone) })
    and (every id, _ in cases {
      any group in groups { group.has(id) }
    })
    and are_apart(groups)
}

// No link leads out of the group, even by way of a case that has gone, and each case after the
// first is linked to an earlier one.
spec fn is_group(group: [CaseId], cases: Map<CaseId, Case>, gone: Gone) -> Bool {
  group.size > 0
    and (every id in group { cases.has(id) })
    and (every id in group {
      every other, _ in cases {
        if are_joined(cases, gone, id, other) { group.has(other) }
      }
    })
    and is_connected(group, cases, gone)
}

spec fn is_connected(group: [CaseId], cases: Map<CaseId, Case>, gone: Gone) -> Bool {
  every at in 1..group.size {
    any earlier in 0..at { are_joined(cases, gone, group[earlier], group[at]) }
  }
}

// Passing this to those functions leaves only the direct links.
spec fn none_gone() -> Gone { Map() }

spec fn are_joined(cases: Map<CaseId, Case>, gone: Gone, one: CaseId, other: CaseId) -> Bool {
  are_linked(cases, one, other)
    or (cases.has(one) and cases.has(other) and any removed in cases[one].linked {
      gone.has(:case(removed)) and cases[other].linked.has(removed)
    })
}

// A link counts even if only one of its ends records it.
spec fn are_linked(cases: Map<CaseId, Case>, one: CaseId, other: CaseId) -> Bool {
  cases.has(one)
    and cases.has(other)
    and (cases[one].linked.has(other) or cases[other].linked.has(one))
}

spec fn are_apart(groups: [Group]) -> Bool {
  every later in 0..groups.size {
    every earlier in 0..later {
      every id in groups[later] { not groups[earlier].has(id) }
    }
  }
}

// ## What the loops keep true

spec fn is_closed(ids: Set<CaseId>, cases: Map<CaseId, Case>) -> Bool {
  every id in ids {
    every other, _ in cases {
      if are_linked(cases, id, other) { ids.has(other) }
    }
  }
}

spec fn are_neighbors_in(neighbors: Map<CaseId, List<CaseId>>, cases: Map<CaseId, Case>) -> Bool {
  every id, _ in cases {
    neighbors.has(id)
      and every other: CaseId { neighbors[id].has(other) == are_linked(cases, id, other) }
  }
}

spec fn has_only_links(neighbors: Map<CaseId, List<CaseId>>, cases: Map<CaseId, Case>) -> Bool {
  (every id, _ in cases { neighbors.has(id) }) and every id, list in neighbors {
    cases.has(id) and every other in list { are_linked(cases, id, other) }
  }
}

spec fn has_both_ends(neighbors: Map<CaseId, List<CaseId>>, id: CaseId, linked: [CaseId]) -> Bool {
  neighbors.has(id) and every other in linked {
    if neighbors.has(other) { neighbors[id].has(other) and neighbors[other].has(id) }
  }
}
