// The server that keeps documents.
import error
import web
import ./api { Page }
import ./records { Document, DocumentState }

pub type DocumentServer { client: web.Client }

pub fn from_env() -> DocumentServer {
  client = web.from_env(url: "DOCUMENTS_URL", bearer: "DOCUMENTS_TOKEN")
  DocumentServer { client: api.with_retries(client) }
}

pub fn DocumentServer.list(self) -> List<Document> {
  api.read_pages<Document>(
    document => Int(document.id),
    last => @client.get_json<Page<Document>>("/documents?after={last}"),
  )
}

pub fn DocumentServer.check_it_answers(self) { _ = @client.get("/health") }

// Returns the document's new version.
pub fn DocumentServer.quarantine(self, document: Document) -> Int {
  @set_quarantine(document, "PUT", :quarantined)
}

// This also cancels a deletion, and fails if it's too late for that.
pub fn DocumentServer.restore(self, document: Document) {
  _ = @set_quarantine(document, "DELETE", :active)
}

fn DocumentServer.set_quarantine(
  self,
  document: Document,
  method: Str,
  wanted: DocumentState,
) -> Int {
  path: Url = "/documents/{Int(document.id)}/quarantine"
  changed = api.if_unchanged(@client, method, path, document.version).parse_json<Document>()
  if changed.id != document.id or changed.state != wanted {
    fail error.new(502, "the response doesn't show the change")
  }

  changed.version
}
