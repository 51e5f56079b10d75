"""Stands in for both of API.md's servers, on one loopback port and in memory.

    python3 demo/servers.py PORT    serves a few sample records for ten minutes
"""
import bisect
import http.server
import json
import sys
import threading
import time
import urllib.parse

PAGE_SIZE = 500
CLIENT = "Philippa Okonkwo"


def case(id, kind="housing", closed_on="2015-01-15", linked=(), holds=()):
    return dict(id=id, version=1, kind=kind, closed_on=closed_on, linked=list(linked),
                holds=list(holds), client=CLIENT)


def document(id, cases, kind="letter"):
    return dict(id=id, version=1, kind=kind, created_on="2014-06-01", state="active", cases=cases,
                holds=[], title=f"About {CLIENT}")


def sample():
    return Office(
        [case(1), case(2, linked=[3]), case(3, linked=[2], holds=[{"until": None}]),
         case(4, "debt", closed_on=None), case(5)],
        [document(10, [1]), document(11, [1, 4]), document(12, [2]), document(13, [5], "will")])


class Office:
    def __init__(self, cases, documents):
        self.records = {"cases": {c["id"]: c for c in cases},
                        "documents": {d["id"]: d for d in documents}}
        self.ids = {name: sorted(records) for name, records in self.records.items()}
        self.ids_by_case = {}
        for id in self.ids["documents"]:
            for case_id in self.records["documents"][id]["cases"]:
                self.ids_by_case.setdefault(case_id, []).append(id)
        self.deletions = {}
        self.lock = threading.Lock()

    def page(self, name, query):
        ids = self.ids_by_case.get(int(query["case"]), []) if "case" in query else self.ids[name]
        items = []
        for at in range(bisect.bisect_right(ids, int(query["after"])), len(ids)):
            if ids[at] in self.records[name]:
                items.append(self.records[name][ids[at]])
            if len(items) == PAGE_SIZE:
                break
        return {"items": items}

    # A deletion finishes just after it's first asked about.
    def poll(self, id):
        if id not in self.deletions:
            return 404, {}
        state, self.deletions[id] = self.deletions[id], {"state": "done", "receipt": 5000 + id}
        self.records["documents"].pop(id, None)
        return 200, state

    def respond(self, method, path, query, if_match):
        if path == ["health"]:
            return 200, {}
        if len(path) == 1:
            return 200, self.page(path[0], query)
        name, id = path[0], int(path[1])
        if (method, name) == ("GET", "deletions"):
            return self.poll(id)

        record = self.records["cases" if name == "cases" else "documents"].get(id)
        if record is None:
            return {"cases": 204, "deletions": 202}.get(name, 410) if method != "GET" else 410, {}
        if method == "GET":
            return 200, record
        if if_match != f'"{record["version"]}"':
            return 412, {}
        if name == "cases":
            del self.records["cases"][id]
            return 204, {}
        if name == "deletions":
            record["state"] = "deleting"
            self.deletions.setdefault(id, {"state": "pending"})
            return 202, {}
        self.deletions.pop(id, None)
        record["state"] = "quarantined" if method == "PUT" else "active"
        record["version"] += 1
        return 200, record


class Handler(http.server.BaseHTTPRequestHandler):
    protocol_version = "HTTP/1.1"
    disable_nagle_algorithm = True

    def respond(self):
        url = urllib.parse.urlsplit(self.path)
        with self.server.office.lock:
            status, value = self.server.office.respond(
                self.command, url.path.strip("/").split("/"),
                dict(urllib.parse.parse_qsl(url.query)), self.headers["If-Match"])
            body = b"" if status == 204 else json.dumps(value).encode()
        self.send_response(status)
        if body:
            self.send_header("Content-Length", str(len(body)))
        self.end_headers()
        self.wfile.write(body)

    do_GET = do_PUT = do_DELETE = respond

    def log_message(self, *_):
        pass


def serve(office, port):
    """Serves in the background, until the process ends."""
    server = http.server.ThreadingHTTPServer(("127.0.0.1", port), Handler)
    server.office = office
    threading.Thread(target=server.serve_forever, daemon=True).start()
    return server


if __name__ == "__main__":
    serve(sample(), int(sys.argv[1]))
    time.sleep(600)
