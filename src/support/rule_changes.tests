// Changes to the office's rules.json. Each keeps those that were made before it.
import server/scenarios { Peers, read_file, write_file }
import ./fake_servers { FakeServers }

with scenarios, Peers = FakeServers.new()

pub fn edit_rules(from: Str, to: Str) {
  text = read_file("office/rules.json") else panic("the office has rules")
  expect text.contains(from)
  write_file("office/rules.json", text.replace(from, to))
}

const approvers_json = `"approvers": ["director", "solicitor"], `

pub fn add_approvers() { edit_rules(`"grace_days"`, approvers_json + `"grace_days"`) }

pub fn remove_approvers() { edit_rules(approvers_json, "") }

pub fn drop_grace_period() {
  edit_rules(`"grace_days": 30`, `"grace_days": 0`)
  Peers.set_grace(0s)
}
