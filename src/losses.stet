// A hold can come after the recheck, and the charity needs to know if it came too late.
part of run

// Compares the deletions that have been registered with the cases as they are now. The ledger has
// each one as unchecked until then, so a run that's cut short leaves it to the next.
fn Run.report_losses(edit self) {
  claim if succeeds { @ledger.unchecked.is_empty() }

  // **A deletion counts as checked only once any loss has been reported,** by a new listing.
  claim before Ledger.mark_all_checked {
    last Servers.list_cases returned cases
      and last Schedule.new(listing) returned schedule
      and (every case in cases {
        listing.cases.get(case.id) is some(listed) and cases.has(listed)
      })
      and has_reported_lost_documents(old @ledger, schedule, old @rules, old @today)
      and has_reported_lost_cases(old @ledger, listing, schedule, old @rules, old @today)
  }

  if @ledger.unchecked.is_empty() { return }

  listing = Listing(@read_cases(), [])

  // A link to a case whose removal isn't confirmed yet doesn't mean that anything was lost.
  schedule = Schedule(listing, @rules, @ledger.gone_or_unlisted(listing.cases))
  survey = Survey(schedule, @ledger, @rules)
  @report_lost_documents(survey)
  @report_lost_cases(listing, survey)
  @ledger.mark_all_checked()
  @cancel_for_newly_kept_cases()
}

// Whether it's a loss that this case's document has gone, or a case that it links to. The survey
// doesn't know of a left-out case that's no longer listed, so this asks the ledger too.
fn Run.is_loss_for(self, id: CaseId, survey: Survey) -> Bool {
  survey.schedule.must_keep_case(id, @today)
    or @ledger.is_left_out(id, @rules)
    or survey.is_left_out_or_linked(id)
}

fn Run.report_lost_documents(edit self, survey: Survey) {
  proved require survey.goes_by(@ledger, @rules)
  claim has_reported_lost_documents(old @ledger, survey.schedule, old @rules, old @today)

  for item, entry in @ledger.register {
    if not @ledger.unchecked.has(item) { continue }
    for case in entry.due.cases {
      if @is_loss_for(case, survey) { @report.loss(item, case) }
    }
  }
}

fn Run.report_lost_cases(edit self, listing: Listing, survey: Survey) {
  proved require survey.goes_by(@ledger, @rules)
  claim has_reported_lost_cases(old @ledger, listing, survey.schedule, old @rules, old @today)

  for id, case in listing.cases {
    if not @is_loss_for(id, survey) { continue }
    for other in case.linked {
      if @ledger.unchecked.has(:case(other)) { @report.loss(:case(other), id) }
    }
  }
}

spec fn is_kept(id: CaseId, ledger: Ledger, schedule: Schedule, rules: Rules, today: Date) -> Bool {
  schedule.must_keep_case(id, today)
    or is_left_out(id, ledger, rules)
    or is_left_out_or_linked(id, schedule.groups, ledger, rules)
}

spec fn has_reported_lost_documents(
  ledger: Ledger,
  schedule: Schedule,
  rules: Rules,
  today: Date,
) -> Bool {
  every item, entry in ledger.register {
    every case in entry.due.cases {
      if ledger.unchecked.has(item) and is_kept(case, ledger, schedule, rules, today) {
        Report.loss(_, item, case) called
      }
    }
  }
}

spec fn has_reported_lost_cases(
  ledger: Ledger,
  listing: Listing,
  schedule: Schedule,
  rules: Rules,
  today: Date,
) -> Bool {
  every id, case in listing.cases {
    every other in case.linked {
      if ledger.unchecked.has(:case(other)) and is_kept(id, ledger, schedule, rules, today) {
        Report.loss(_, :case(other), id) called
      }
    }
  }
}
