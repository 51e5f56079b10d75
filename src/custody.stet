// Which cases answer for documents, at the point when a run begins to remove cases.
import time { Date }
import ./ledger { Ledger, has_watched_document }
import ./records { CaseId, Document }
import ./schedule { Listing, Schedule }

pub type Custody {
  pub readonly kept_cases: Set<CaseId>,
  pub readonly cases_with_watched_documents: Set<CaseId>,
}

pub fn Custody.new(listing: Listing, schedule: Schedule, ledger: Ledger, today: Date) -> Custody {
  // These are why it can stand in for the schedule and the ledger.
  claim every id in result.kept_cases { schedule.must_keep_case(id, today) }
  claim every id: CaseId {
    result.cases_with_watched_documents.has(id) or not has_watched_document(id, ledger)
  }

  Custody {
    kept_cases: Set.of(listing.cases.keys().filter(id => schedule.must_keep_case(id, today))),
    cases_with_watched_documents: ledger.cases_with_watched_documents(),
  }
}

// Whether one of the case's documents is on its way out, and isn't yet confirmed gone.
pub fn Custody.waits_for_document(self, case: CaseId) -> Bool {
  @cases_with_watched_documents.has(case)
}

// Whether a kept case will look after the document once this one has gone.
pub fn Custody.can_hand_over(self, document: Document, from: CaseId) -> Bool {
  document.cases.any(other => other != from and @kept_cases.has(other))
}
