// What the command knows about cases and documents. The servers also send names, titles and notes,
// but these types have no fields for them, so they're dropped as each response is read.
import json { Json }
import time { Date }

pub type CaseId = distinct Int
pub type DocumentId = distinct Int

// An order to preserve material through the day `until`, or until further notice.
pub data Hold is Json { until: Date? }

pub type Closing = open | on(Date) | unreadable

// In a Case or a Document, none means that the field can't be read. So a record that's sent without
// `holds` isn't taken to have no holds.
pub data Case {
  id: CaseId,
  version: Int,
  kind: Text?,
  closed_on: Closing,
  linked: List<CaseId>,
  holds: List<Hold>?,
}

pub type DocumentState = active | quarantined | deleting

pub DocumentState is Json

pub data Document {
  id: DocumentId,
  version: Int,
  kind: Text?,
  created_on: Date?,
  state: DocumentState,
  cases: List<CaseId>,
  holds: List<Hold>?,
}

// The fields of a record, by their names in API.md.
pub type Field = id | version | kind | closed_on | created_on | state | linked | cases | holds

// Names a record on either server.
pub type Item = case(CaseId) | document(DocumentId)

pub Item is Json

pub Item is Shown {
  fn text(self) -> Text {
    match self {
      :case(id) => "case {Int(id)}"
      :document(id) => "document {Int(id)}"
    }
  }
}

// The records that have been destroyed, each with the last day on which it had to be kept.
pub type Gone = Map<Item, Date>

// Names a period in the rules. A kind of case and a kind of document may be spelled alike.
pub type Kind = case(Text) | document(Text)

pub Kind is Json

pub Kind is Shown {
  fn text(self) -> Text {
    match self {
      :case(name) => "case {name}"
      :document(name) => "document {name}"
    }
  }
}

pub fn Item.kind(self, name: Str) -> Kind {
  match self {
    :case(_) => :case(name)
    :document(_) => :document(name)
  }
}
