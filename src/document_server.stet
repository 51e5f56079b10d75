// The server that keeps documents.
import web
import ./api { Page }
import ./records { Document }

pub type DocumentServer { client: web.Client }

pub fn from_env() -> DocumentServer {
  client = web.from_env(url: "DOCUMENTS_URL", bearer: "DOCUMENTS_TOKEN")
  DocumentServer { client: api.with_retries(client) }
}

pub fn DocumentServer.list(self) -> List<Document> {
  api.read_pages<Document>(
    document => Int(document.id),
    last => @client.get_json<Page<Document>>("/documents?after={last}"),
  )
}
