// Reads a record a field at a time, so that a bad kind, date or hold spoils nothing else. A value
// that can't be read may be a client's details, so neither it nor the parser's complaint is kept.
import error
import json { Json, RawJson }
import time { Date }
import ./records { Case, CaseId, Closing, Document, DocumentId, DocumentState, Field, Hold }

pub fn case(sent: RawJson) -> Case {
  record = parse(sent)
  id = read<Int>(record, :id) else fail error.new(502, "a case's id can't be read")
  version = read<Int>(record, :version) else fail bad_case(id, :version)
  linked = read_case_ids(record, :linked) else fail bad_case(id, :linked)
  Case {
    id: CaseId(id),
    version,
    kind: read<Text>(record, :kind),
    closed_on: read_closing(record),
    linked,
    holds: read<List<Hold>>(record, :holds),
  }
}

pub fn document(sent: RawJson) -> Document {
  record = parse(sent)
  id = read<Int>(record, :id) else fail error.new(502, "a document's id can't be read")
  version = read<Int>(record, :version) else fail bad_document(id, :version)
  state = read<DocumentState>(record, :state) else fail bad_document(id, :state)
  cases = read_case_ids(record, :cases) else fail bad_document(id, :cases)
  Document {
    id: DocumentId(id),
    version,
    kind: read<Text>(record, :kind),
    created_on: read<Date>(record, :created_on),
    state,
    cases,
    holds: read<List<Hold>>(record, :holds),
  }
}

fn bad_case(id: Int, field: Field) -> error.Error {
  error.new(502, "the {field} field of case {id} can't be read")
}

fn bad_document(id: Int, field: Field) -> error.Error {
  error.new(502, "the {field} field of document {id} can't be read")
}

// These options leave whatever is wrong inside a field to be found when that field is read.
fn parse(sent: RawJson) -> json.Doc {
  options = json.Options { allow_duplicates: true, keep_deeper_raw: true }
  json.parse_with(sent.text(), options) catch _ { fail error.new(502, "a record can't be read") }
}

// Returns none if the field is missing or isn't a T, or if it's given twice.
fn read<T: Json + Owned>(record: json.Doc, field: Field) -> T? {
  [value] = values_of(record, field) else return none
  value.decode<T>() catch _ { none }
}

fn read_case_ids(record: json.Doc, field: Field) -> List<CaseId>? {
  (try read<List<Int>>(record, field)).map(id => CaseId(id))
}

// A field that may be null may also be left out.
fn read_closing(record: json.Doc) -> Closing {
  match values_of(record, :closed_on) {
    [] => :open
    [value] if not value.has_value() => :open
    else => :on(read<Date>(record, :closed_on) else return :unreadable)
  }
}

fn values_of(record: json.Doc, field: Field) -> List<json.Node> {
  members = record.root().as_object() else return []
  members.filter_map(member => if member.name == field.name { member.value } else { none })
}
