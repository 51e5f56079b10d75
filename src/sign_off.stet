// The commands by which people sign off a destruction. They use the folder, and no server. Each
// reads rules.json, so that the wrong folder doesn't pass for one with no proposals.
import ./folder
import ./ledger { Ledger, NotInProposal, Refusal }
import ./proposal { Approval }
import ./records { CaseId }
import ./report

pub fn propose(path: Path) {
  _lock = folder.lock_and_sync(path)
  rules = folder.read_rules(path)
  if rules.approvers is none { fail Refusal.no_approvers }

  var ledger = folder.read_ledger(path)
  number = ledger.propose(rules) else return Console.print("nothing to propose")
  folder.save_proposals(path, ledger)
  report.print_heading(number, ledger.proposals[number])
  report.print_totals(ledger.proposals[number])
}

pub fn approve(path: Path, number: Int, by: Str, excepted: [CaseId]) {
  _lock = folder.lock_and_sync(path)
  rules = folder.read_rules(path)
  var ledger = folder.read_ledger(path)
  approval = Approval { proposal: number, by, at: Clock.now() }
  ledger.approve(approval, excepted, rules) catch NotInProposal(refusal) {
    // Every other refusal comes first, even the one that's otherwise left to the save.
    folder.refuse_edited_register(path, ledger)
    fail refusal
  }

  folder.save_proposals(path, ledger)
  report.print_heading(number, ledger.proposals[number])
  report.print_left_out(ledger.proposals[number])
}

pub fn withdraw(path: Path, number: Int) {
  _lock = folder.lock_and_sync(path)
  _ = folder.read_rules(path)
  var ledger = folder.read_ledger(path)
  ledger.withdraw(number)
  folder.save_proposals(path, ledger)
  report.print_heading(number, ledger.proposals[number])
}

pub fn show(path: Path, number: Int) {
  rules = folder.read_rules(path)
  ledger = folder.read_ledger(path)
  proposal = ledger.proposals.get(number) else fail Refusal.unknown_proposal
  report.print_heading(number, proposal)
  report.print_totals(proposal)
  report.print_records(number, ledger, rules.grace(), Clock.now())
}

pub fn list(path: Path) {
  _ = folder.read_rules(path)
  ledger = folder.read_ledger(path)
  for number, proposal in ledger.proposals { report.print_heading(number, proposal) }
}
