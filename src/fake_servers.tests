// Fakes of the two servers, as API.md describes them.
import json { Json }
import server/scenarios { FakeResponse, PeerRequest, Peers }
import ./records { Case, Document, DocumentState }

// Every record that the fakes send has this name in it.
pub const client_name = "Philippa Okonkwo"

const page_size = 3

pub shared type FakeServers { cases: Map<Int, Case> = Map(), documents: Map<Int, Document> = Map() }

pub fn FakeServers.new() -> FakeServers { FakeServers {} }

pub fn FakeServers.in_state(self, state: DocumentState) -> List<Int> {
  @documents.keys().filter(id => @documents[id].state == state)
}

// Adds records or replaces them, as the charity's staff would.
pub fn FakeServers.put(edit self, cases: [Case] = [], documents: [Document] = []) {
  for case in cases {
    version = (@cases.get(Int(case.id))?.version else 0) + 1
    @cases[Int(case.id)] = Case { ..case, version }
  }

  for document in documents {
    version = (@documents.get(Int(document.id))?.version else 0) + 1
    @documents[Int(document.id)] = Document { ..document, version }
  }
}

pub FakeServers is Peers {
  fn respond(edit self, request: PeerRequest) -> FakeResponse {
    if request.header("authorization") != "Bearer {request.peer}-token" { return status(401) }

    match request.route {
      ["GET", "cases"] => page(@cases, request)
      ["GET", "documents"] => page(@documents, request)
      ["GET", "health"] => status(200)
      ["PUT", "documents", id, "quarantine"] => @set_state(number(id), :quarantined, request)
      ["DELETE", "documents", id, "quarantine"] => @set_state(number(id), :active, request)
      else => status(404)
    }
  }
}

fn FakeServers.set_state(
  edit self,
  id: Int,
  state: DocumentState,
  request: PeerRequest,
) -> FakeResponse {
  edit document = @documents.get(id) else return status(410)
  if not has_version(request, document.version) { return status(412) }

  document.state = state
  document.version += 1
  FakeResponse { body: with_client_name(document) }
}

fn has_version(request: PeerRequest, version: Int) -> Bool {
  request.header("if-match") == "\"{version}\""
}

fn status(code: Int) -> FakeResponse { FakeResponse { status: code } }

fn number(text: Str?) -> Int { text?.to_int() else panic("the command sends a number") }

fn with_client_name<T: Json>(record: T) -> Text {
  `{"client":"` + client_name + `",` + json.encode(record).trim_prefix(`{`)
}

fn page<T: Json>(records: Map<Int, T>, request: PeerRequest) -> FakeResponse {
  after_id = number(request.query.get("after"))
  ids = records.keys().filter(id => id > after_id).sorted()
  items = ids.first_items(page_size).map(id => with_client_name(records[id]))
  FakeResponse { body: json.object().raw_list("items", items).finish() }
}
