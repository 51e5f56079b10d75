// The server that keeps cases.
import error
import web
import ./api { Clocks, Page }
import ./clearance { CasePermit }
import ./reading
import ./records { Case, CaseId }

pub type CaseServer { client: web.Client }

pub fn from_env() -> CaseServer {
  CaseServer { client: api.with_retries(web.from_env(url: "CASES_URL", bearer: "CASES_TOKEN")) }
}

pub fn CaseServer.list(self) -> List<Case> {
  api.read_pages<Case>(
    reading.case,
    case => Int(case.id),
    last => @client.get_json<Page>("/cases?after={last}"),
  )
}

pub fn CaseServer.check_health(self) -> Clocks {
  claim if succeeds {
    last api.check_health(client) returned result and identical(client, @client)
  }

  api.check_health(@client)
}

// Returns none if the case has been removed.
pub fn CaseServer.get(self, id: CaseId) -> Case? {
  claim if succeeds and result is some(case) { case.id == id }
  claim if succeeds { last api.get_unless_gone<Case> returned result }

  case = try api.get_unless_gone<Case>(@client, "/cases/{Int(id)}", reading.case)
  if case.id != id { fail error.new(502, "the response is about another case") }
  case
}

pub fn CaseServer.remove(self, permit: CasePermit) {
  claim before api.if_unchanged(_, _, _, version) { version == permit.version }

  _ = api.if_unchanged(@client, "DELETE", "/cases/{Int(permit.id)}", permit.version)
}
