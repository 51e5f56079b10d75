// What the command knows about cases and documents. The servers also send names, titles and notes,
// but these types have no fields for them, so they're dropped as each response is read.
import json { Json }
import time { Date }

pub type CaseId = distinct Int
pub type DocumentId = distinct Int

// An order to preserve material through the day `until`, or until further notice.
pub data Hold is Json { until: Date? }

// The lists have no defaults, so that a response that leaves out `holds` is refused and not taken
// to mean that there are none.
pub data Case is Json {
  id: CaseId,
  version: Int,
  kind: Text,
  closed_on: Date?,
  linked: List<CaseId>,
  holds: List<Hold>,
}

pub type DocumentState = active | quarantined | deleting

pub data Document is Json {
  id: DocumentId,
  version: Int,
  kind: Text,
  created_on: Date,
  state: DocumentState,
  cases: List<CaseId>,
  holds: List<Hold>,
}

// Names a record on either server.
pub type Item = case(CaseId) | document(DocumentId)

pub Item is Json

pub Item is Shown {
  fn text(self) -> Text {
    match self {
      :case(id) => "case {Int(id)}"
      :document(id) => "document {Int(id)}"
    }
  }
}
