// A hold can come after the recheck, and the charity needs to know if it came too late.
part of run

// Compares the deletions that have been registered with the cases as they are now. The ledger has
// each one as unchecked until then, so a run that's cut short leaves it to the next.
fn Run.report_losses(edit self) {
  claim if succeeds { @ledger.unchecked.is_empty() }

  // **A deletion counts as checked only once any loss has been reported,** by a new listing.
  claim before Ledger.mark_all_checked {
    last Servers.list_cases returned cases
      and last Schedule.new(listing) returned schedule
      and (every case in cases {
        listing.cases.get(case.id) is some(listed) and cases.has(listed)
      })
      and has_reported_lost_documents(old @ledger, schedule, old @rules, old @today)
      and has_reported_lost_cases(old @ledger, listing, schedule, old @rules, old @today)
  }

  if @ledger.unchecked.is_empty() { return }

  listing = Listing(@read_cases(), [])

  // A link to a case whose removal isn't confirmed yet doesn't mean that anything was lost.
  schedule = Schedule(listing, @rules, @ledger.gone_or_unlisted(listing.cases))
  @report_lost_documents(schedule)
  @report_lost_cases(listing, schedule)
  @ledger.mark_all_checked()
  @cancel_for_newly_kept_cases()
}

fn Run.must_keep_case(
  self,
  id: CaseId,
  schedule: Schedule,
  left_out_or_linked: Set<CaseId>,
) -> Bool {
  schedule.must_keep_case(id, @today)
    or @ledger.is_left_out(id, @rules)
    or left_out_or_linked.has(id)
}

fn Run.report_lost_documents(edit self, schedule: Schedule) {
  claim has_reported_lost_documents(old @ledger, schedule, old @rules, old @today)

  left_out_or_linked = @ledger.left_out_or_linked(schedule.groups, @rules)
  for item, entry in @ledger.register {
    if not @ledger.unchecked.has(item) { continue }
    for case in entry.due.cases {
      if @must_keep_case(case, schedule, left_out_or_linked) { @report.loss(item, case) }
    }
  }
}

fn Run.report_lost_cases(edit self, listing: Listing, schedule: Schedule) {
  claim has_reported_lost_cases(old @ledger, listing, schedule, old @rules, old @today)

  left_out_or_linked = @ledger.left_out_or_linked(schedule.groups, @rules)
  for id, case in listing.cases {
    if not @must_keep_case(id, schedule, left_out_or_linked) { continue }
    for other in case.linked {
      if @ledger.unchecked.has(:case(other)) { @report.loss(:case(other), id) }
    }
  }
}

spec fn is_kept(id: CaseId, ledger: Ledger, schedule: Schedule, rules: Rules, today: Date) -> Bool {
  schedule.must_keep_case(id, today)
    or is_left_out(id, ledger, rules)
    or is_left_out_or_linked(id, schedule.groups, ledger, rules)
}

spec fn has_reported_lost_documents(
  ledger: Ledger,
  schedule: Schedule,
  rules: Rules,
  today: Date,
) -> Bool {
  every item, entry in ledger.register {
    every case in entry.due.cases {
      if ledger.unchecked.has(item) and is_kept(case, ledger, schedule, rules, today) {
        Report.loss(_, item, case) called
      }
    }
  }
}

spec fn has_reported_lost_cases(
  ledger: Ledger,
  listing: Listing,
  schedule: Schedule,
  rules: Rules,
  today: Date,
) -> Bool {
  every id, case in listing.cases {
    every other in case.linked {
      if ledger.unchecked.has(:case(other)) and is_kept(id, ledger, schedule, rules, today) {
        Report.loss(_, :case(other), id) called
      }
    }
  }
}
