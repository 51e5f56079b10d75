// A hold can come after the recheck, and the charity needs to know if it came too late.
part of run

// Compares the deletions that have been registered with the cases as they are now. The ledger has
// each one as unchecked until then, so a run that's cut short leaves it to the next.
fn Run.report_losses(edit self) {
  if @ledger.unchecked.is_empty() { return }

  listing = Listing(@servers.list_cases(), [])
  schedule = Schedule(listing, @rules, @ledger.gone())
  for item, entry in @ledger.register {
    if not @ledger.unchecked.has(item) { continue }
    for case in entry.due.cases {
      if schedule.must_keep_case(case, @today) { @report.loss(item, case) }
    }
  }

  for id, case in listing.cases {
    if not schedule.must_keep_case(id, @today) { continue }
    for other in case.linked {
      if @ledger.unchecked.has(:case(other)) { @report.loss(:case(other), id) }
    }
  }

  @ledger.mark_all_checked()
}
