// What the two servers' APIs have in common. API.md describes them.
import error
import json { Json, RawJson }
import time
import web

// The retries end soon, so that a deletion is never sent long after the recheck that allowed it.
pub fn with_retries(take client: web.Client) -> web.Client {
  web.Client { ..client, retry: web.Retry { max_attempts: 3, time_limit: 30s } }
}

// The time by a server's clock and by this machine's. The server's is none if its `Date` header is
// missing or can't be read.
pub data Clocks { server: Moment?, machine: Moment }

// Fails unless the server is working.
pub fn check_health(client: web.Client) -> Clocks {
  claim if succeeds {
    last web.Client.get returned response
      and last read_clocks(read) returned result
      and identical(read, response)
  }

  read_clocks(client.get("/health"))
}

fn read_clocks(response: web.Response) -> Clocks {
  claim last Clock.now returned now and result.machine == now
  claim if result.server is some(server) {
    response.header("date") is some(date) and time.parse_http(date, result.machine) == server
  }

  machine = Clock.now()
  date = response.header("date") else return Clocks { server: none, machine }
  Clocks { server: time.parse_http(date, machine), machine }
}

// Returns none only if the server says that the record has been deleted. A 404 proves nothing,
// since a wrong address gets one too, so it's a failure.
pub fn get_unless_gone<T: Owned>(
  client: web.Client,
  path: Url,
  read: fn(RawJson) -> T fails error.Error,
) -> T? {
  claim if succeeds and result is none {
    any web.Client.get failed e { e.code == "410" }
  }

  claim if succeeds and result is not none { web.Client.get returned _ }

  response = client.get(path) catch e {
    if e.code == "410" { return none }
    fail e
  }

  read(response.parse_json<RawJson>())
}

// The server carries out such a request only if the record still has this version, so it's safe to
// send again, and does no harm if it arrives after someone's change.
pub fn if_unchanged(client: web.Client, method: Str, path: Url, version: Int) -> web.Response {
  client.request(path, web.Request { method, headers: [("if-match", "\"{version}\"")] })
}

pub data Page is Json { items: List<RawJson> }

// Reads a whole list, which comes in order of id and ends with an empty page.
pub fn read_pages<T: Owned>(
  read: fn(RawJson) -> T fails error.Error,
  id_of: fn(T) -> Int,
  page_after: fn(Int) -> Page fails error.Error,
) -> List<T> {
  var all = List<T>(), last_id = 0
  loop {
    Page { items } = page_after(last_id)
    if items.is_empty() { return all }
    for sent in items {
      item = read(sent)

      // Without this, a server that ignored `after` would be read forever.
      if id_of(item) <= last_id { fail error.new(502, "the list isn't in order of id") }
      last_id = id_of(item)
      all.push(item)
    }
  }
}
