// What staff do to the records. Each gives a record a new version, unless it has gone.
import server/scenarios { Peers }
import ../records { Case, CaseId, Document, Hold }
import ../samples { open_ended_hold }
import ./fake_servers { FakeServers }

with scenarios, Peers = FakeServers.new()

// Changes nothing that the command reads, as when a title is corrected.
pub fn edit_case(id: Int) {
  if Peers.case(id) is some(case) { Peers.put([case]) }
}

pub fn edit_document(id: Int) {
  if Peers.document(id) is some(document) { Peers.put(documents: [document]) }
}

pub fn set_case_hold(id: Int, is_held: Bool) {
  if Peers.case(id) is some(case) { Peers.put([Case { ..case, holds: holds_if(is_held) }]) }
}

pub fn set_document_hold(id: Int, is_held: Bool) {
  if Peers.document(id) is some(document) {
    Peers.put(documents: [Document { ..document, holds: holds_if(is_held) }])
  }
}

fn holds_if(is_held: Bool) -> List<Hold> {
  if is_held { [open_ended_hold] } else { [] }
}

pub fn link_cases(from: Int, to: Int) {
  if Peers.case(from) is some(one) and Peers.case(to) is some(other) {
    Peers.put([
      Case { ..one, linked: one.linked + [other.id] },
      Case { ..other, linked: other.linked + [one.id] },
    ])
  }
}

pub fn share_document(id: Int, case: Int) {
  if Peers.document(id) is some(document) and Peers.case_ids().has(case) {
    Peers.put(documents: [Document { ..document, cases: document.cases + [CaseId(case)] }])
  }
}
