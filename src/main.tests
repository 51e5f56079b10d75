// Runs the real main on a simulated machine, against fakes of the two servers. The tests that do so
// are in scenes/, by subject, and their other helpers are in support/. Each test begins on
// 2027-03-01 at 09:00 UTC.
import server/scenarios { CommandResult, Peers, peer_address, run_command }
import ./records { Case, Document }
import ./samples { rules_json }
import ./support/fake_servers { FakeServers }

with scenarios, Peers = FakeServers.new()

pub fn with_records(cases: [Case], documents: [Document], scene: fn()) {
  Peers.put(cases, documents)
  variables: [Str] = [
    "CASES_URL={peer_address("cases")}",
    "CASES_TOKEN=cases-token",
    "DOCUMENTS_URL={peer_address("documents")}",
    "DOCUMENTS_TOKEN=documents-token",
  ]
  scenarios.run(
    main,
    autostart: false,
    settings: variables,
    files: [("office/rules.json", rules_json)],
    scene,
  )
}

// There are no settings for the servers either.
pub fn without_servers(scene: fn()) {
  scenarios.run(main, autostart: false, files: [("office/rules.json", rules_json)], scene)
}

pub fn disposal(command: Str) -> CommandResult { run_command("--folder office {command}") }

pub fn printed(lines: [Str]) -> CommandResult {
  CommandResult { stdout: lines.map(line => "{line}\n").join("") }
}
