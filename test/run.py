#!/usr/bin/env python3
# Runs the built command over real sockets: on the demo's records, and then on a backlog of CASES
# cases with five documents each, without approvers, with them, and with every case left out once.
import csv
import json
import os
import pathlib
import subprocess
import sys

demo = pathlib.Path(__file__).resolve().parent.parent / "demo"
sys.dont_write_bytecode = True
sys.path.insert(0, str(demo))
import servers

server = servers.serve(servers.sample(), int(os.environ["PORT"]))
url = f"http://127.0.0.1:{server.server_port}"
settings = dict(os.environ, CASES_URL=url, CASES_TOKEN="a", DOCUMENTS_URL=url, DOCUMENTS_TOKEN="b")


def run(folder, **changes):
    rules = json.loads((demo / "rules.json").read_text())
    os.makedirs(folder, exist_ok=True)
    pathlib.Path(folder, "rules.json").write_text(json.dumps({**rules, **changes}))
    subprocess.run([os.environ["PROGRAM"], "--folder", folder, "run"], env=settings, check=True,
                   stdout=subprocess.DEVNULL)

    text = pathlib.Path(folder, "register.csv").read_text()
    assert servers.CLIENT not in text
    return [(row["record"], int(row["id"])) for row in csv.DictReader(text.splitlines())]


# These commands get no settings for the servers.
def sign_off(*args, folder="approved"):
    return subprocess.check_output([os.environ["PROGRAM"], "--folder", folder, *args],
                                   text=True).splitlines()


def remaining(name):
    return sorted(server.office.records[name])


assert run("sample", grace_days=30) == []
assert server.office.records["documents"][10]["state"] == "quarantined"
for _ in range(2):
    assert run("sample", grace_days=0) == [("document", 10), ("case", 1)]
assert remaining("cases") == [2, 3, 4, 5] and remaining("documents") == [11, 12, 13]

# The first tenth of the cases are linked in one chain, and every fourth of the rest is open.
count = int(os.environ.get("CASES", 1000))
chain = count // 10
ids = range(1, count + 1)
open_ids = [id for id in ids if id > chain and id % 4 == 0]
cases = [servers.case(id, linked=[other for other in (id - 1, id + 1)
                                  if other >= 1 and max(id, other) <= chain]) for id in ids]
for id in open_ids:
    cases[id - 1]["closed_on"] = None


def backlog():
    return servers.Office(
        cases, [servers.document(id * 5 + n, [id]) for id in ids for n in range(5)])


server.office = backlog()
register = run("backlog", grace_days=0)
assert remaining("cases") == open_ids
assert remaining("documents") == [id * 5 + n for id in open_ids for n in range(5)]
gone = set(ids) - set(open_ids)
assert sorted(register) == sorted(
    [("case", id) for id in gone] + [("document", id * 5 + n) for id in gone for n in range(5)])

server.office = backlog()
assert run("approved", grace_days=0, approvers=["director"]) == []
assert sign_off("propose") == [
    "proposal 1: waiting",
    f"case housing (6 years): {len(gone)}, kept until 2021-01-15 to 2021-01-15",
    f"document letter (0 years): {5 * len(gone)}, kept until 2021-01-15 to 2021-01-15"]
assert sign_off("withdraw", "1") == ["proposal 1: withdrawn"]
assert sign_off("propose")[0] == "proposal 2: waiting"
assert sign_off("approve", "2", "--by", "director") == ["proposal 2: approved by director"]
assert run("approved", grace_days=0, approvers=["director"]) == register
assert pathlib.Path("approved/register.csv").read_text().count(",2,director,") == len(register)
assert sum(line.endswith(", gone") for line in sign_off("show", "2")) == len(register)
assert sign_off("proposals") == ["proposal 1: withdrawn", "proposal 2: approved by director"]

server.office = backlog()
assert run("doubted", grace_days=0, approvers=["director"]) == []
sign_off("propose", folder="doubted")
options = [word for id in gone for word in ("--except", str(id))]
assert sign_off("approve", "1", "--by", "director", *options, folder="doubted") == (
    ["proposal 1: approved by director"]
    + [f"case {id}: left out" for id in sorted(gone)]
    + [f"document {id * 5 + n}: left out" for id in sorted(gone) for n in range(5)])
assert run("doubted", grace_days=0, approvers=["director"]) == []
sign_off("propose", folder="doubted")
last = max(gone)
sign_off("approve", "2", "--by", "director", "--except", str(last), folder="doubted")
assert len(run("doubted", grace_days=0, approvers=["director"])) == len(register) - 6
assert remaining("cases") == sorted(open_ids + [last])
assert remaining("documents") == [id * 5 + n for id in remaining("cases") for n in range(5)]
