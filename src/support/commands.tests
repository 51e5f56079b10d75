// Commands that many tests give.
import server/scenarios { CommandResult, day, read_file, wait }
import ../main { disposal }
import ./staff { edit_case }

// These runs may leave records unfinished, but have to reach their end.
pub fn run_and_poll() { expect disposal("run").exit_code <= 1 }

pub fn run_without_polling() { expect disposal("--wait 0s run").exit_code <= 1 }

// Quarantines what's due, and lets the grace period pass.
pub fn pass_grace_period() {
  _ = disposal("run")
  wait(30 * day)
}

fn folder_contents() -> (Text?, Text?) {
  (read_file("office/ledger.json"), read_file("office/register.csv"))
}

pub fn expect_refused(command: Str, complaint: Str) {
  contents = folder_contents()
  result = disposal(command)
  expect result.exit_code == 2 and result.stdout == "" and result.stderr.contains(complaint)
  expect folder_contents() == contents
}

// What `show` says has become of each of a proposal's records, as in "document 10: gone".
pub fn fates(proposal: Int) -> List<Text> {
  result = disposal("show {proposal}")
  lines = result.stdout.lines()[1..].filter(line => not line.contains("("))
  lines.map(line => "{line.cut(':').0}:{line.cut_last(',').1 else ""}")
}

// Proposes what there is to propose, which has to become proposal `number`, and approves it.
pub fn approve_next(number: Int, by: Str = "director") {
  expect disposal("propose").stdout.starts_with("proposal {number}: waiting\n")
  expect disposal("approve {number} --by {by}").exit_code == 0
}

// Makes proposal `number`, and approves it without case 2, which has to leave out `documents` too.
pub fn leave_out_second_case(number: Int, documents: [Int]) {
  expect disposal("propose").stdout.starts_with("proposal {number}: waiting\n")
  stdout = "proposal {number}: approved by director\ncase 2: left out\n"
    + documents.map(id => "document {id}: left out\n").join("")
  expect disposal("approve {number} --by director --except 2") == CommandResult { stdout }
}

// Gives case 2 a new version, which drops it from its proposal but leaves its document there.
pub fn change_second_case() {
  edit_case(2)
  run_without_polling()
}
