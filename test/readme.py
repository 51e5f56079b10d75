#!/usr/bin/env python3
# Runs README.md's examples in order, in one shell, and compares what they print with what it shows.
import os
import pathlib
import re
import shlex
import subprocess

project = pathlib.Path(__file__).resolve().parent.parent
readme = (project / "README.md").read_text()
examples = re.findall(r"^    \$ (.*)\n((?:    [^$].*\n)*)", readme, re.M)
assert examples

port = int(os.environ["PORT"])
ports = {"8471": str(port), "8472": str(port + 1)}
script = re.sub("|".join(ports), lambda found: ports[found[0]],
                "\n".join(command for command, _ in examples))
script = script.replace("tmp/main", shlex.quote(os.environ["PROGRAM"]))

# The examples allow a server one second to start, which may be too little on a busy machine.
preamble = """
set -e
trap 'kill $(jobs -p)' EXIT
sleep() {
  for _ in $(seq 300); do
    if (: <>/dev/tcp/127.0.0.1/${CASES_URL##*:}) 2>/dev/null; then return; fi
    command sleep 0.1
  done
}
"""
printed = subprocess.check_output(["bash", "-c", preamble + script], cwd=project, text=True,
                                  env=dict(os.environ, TMPDIR=os.getcwd()))
shown = [line.strip() for _, output in examples for line in output.splitlines()]
assert printed.splitlines() == shown, printed
