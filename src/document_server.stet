// The server that keeps documents.
import error
import json { Json, RawJson }
import web
import ./api { Clocks, Page }
import ./clearance { DocumentPermit }
import ./reading
import ./records { CaseId, Document, DocumentId, DocumentState }

pub type DocumentServer { client: web.Client }

pub fn from_env() -> DocumentServer {
  client = web.from_env(url: "DOCUMENTS_URL", bearer: "DOCUMENTS_TOKEN")
  DocumentServer { client: api.with_retries(client) }
}

pub fn DocumentServer.list(self) -> List<Document> {
  api.read_pages<Document>(
    reading.document,
    document => Int(document.id),
    last => @client.get_json<Page>("/documents?after={last}"),
  )
}

pub fn DocumentServer.list_for(self, case: CaseId) -> List<Document> {
  claim if succeeds {
    every document in result { document.cases.has(case) }
  }

  documents = api.read_pages<Document>(
    reading.document,
    document => Int(document.id),
    last => @client.get_json<Page>("/documents?case={Int(case)}&after={last}"),
  )
  if not documents.all(document => document.cases.has(case)) {
    fail error.new(502, "the list has another case's document")
  }

  documents
}

pub fn DocumentServer.check_health(self) -> Clocks {
  claim if succeeds {
    last api.check_health(client) returned result and identical(client, @client)
  }

  api.check_health(@client)
}

// Returns the document's new version.
pub fn DocumentServer.quarantine(self, document: Document) -> Int {
  @set_quarantine(document.id, document.version, "PUT", :quarantined)
}

// This also cancels a deletion, and fails if it's too late for that. Returns the new version.
pub fn DocumentServer.restore(self, id: DocumentId, version: Int) -> Int {
  @set_quarantine(id, version, "DELETE", :active)
}

fn DocumentServer.set_quarantine(
  self,
  id: DocumentId,
  version: Int,
  method: Str,
  wanted: DocumentState,
) -> Int {
  path: Url = "/documents/{Int(id)}/quarantine"
  response = api.if_unchanged(@client, method, path, version)
  changed = reading.document(response.parse_json<RawJson>())
  if changed.id != id or changed.state != wanted {
    fail error.new(502, "the response doesn't show the change")
  }

  changed.version
}

// Returns none if the document has been deleted.
pub fn DocumentServer.get(self, id: DocumentId) -> Document? {
  claim if succeeds and result is some(document) { document.id == id }
  claim if succeeds { last api.get_unless_gone<Document> returned result }

  document = try api.get_unless_gone<Document>(@client, "/documents/{Int(id)}", reading.document)
  if document.id != id {
    fail error.new(502, "the response is about another document")
  }

  document
}

pub fn DocumentServer.request_deletion(self, permit: DocumentPermit) {
  claim before api.if_unchanged(_, _, _, version) { version == permit.version }

  _ = api.if_unchanged(@client, "PUT", "/deletions/{Int(permit.id)}", permit.version)
}

type Deletion = pending | failed | done(Receipt)
data Receipt { receipt: Int }
Deletion is Json { tag = :member("state") }

pub type Progress = under_way | failed | unknown | gone(receipt: Int)

// The server's word that it has finished isn't enough. It also has to stop serving the document.
pub fn DocumentServer.progress(self, id: DocumentId) -> Progress {
  claim if succeeds and result is :gone(_) { last DocumentServer.get(_, id) returned none }

  deletion = @client.get_json<Deletion>(
    "/deletions/{Int(id)}"
  ) catch error.Error { cause: :missing, .. } {
    return :unknown
  }

  match deletion {
    :pending => :under_way
    :failed => :failed
    :done(done) => if @get(id) is none { :gone(done.receipt) } else { :under_way }
  }
}
