// The last check before anything is destroyed. The schedule only proposes a deletion. A server's
// module won't request one without a permit, which this module gives on the strength of records
// that have just been read again.
import time { Date }
import ./custody { Custody }
import ./ledger { Ledger, exception_stands, is_left_out }
import ./records { Case, CaseId, Document, DocumentId, Item }
import ./retention { case_has_expired, document_has_expired }
import ./rules { Rules }

// Cases that have all expired.
pub type Expired {
  pub readonly cases: Map<CaseId, Case>,
  pub readonly rules: Rules,
  pub readonly today: Date,
}
  claim every _, case in @cases { case_has_expired(case, @rules, @today) }

// Returns none if any of the cases has to be kept, or is linked to one that isn't accounted for.
pub fn Expired.of(cases: Map<CaseId, Case>, ledger: Ledger, rules: Rules, today: Date) -> Expired? {
  claim (result is not none) == every _, case in cases {
    case_has_expired(case, rules, today)
      and every other in case.linked { cases.has(other) or ledger.register.has(:case(other)) }
  }

  claim if result is some(expired) { identical(expired, Expired { cases, rules, today }) }

  for _, case in cases {
    if not retention.of_case(case, rules).is_over(today) { return none }
    if not are_accounted_for(case.linked, cases, ledger) { return none }
  }

  Expired { cases, rules, today }
}

fn are_accounted_for(ids: [CaseId], cases: Map<CaseId, Case>, ledger: Ledger) -> Bool {
  ids.all(id => cases.has(id) or ledger.register.has(:case(id)))
}

// Each of these cases is one of the expired ones, or has already been removed.
pub spec fn Expired.accounts_for(self, ids: [CaseId], ledger: Ledger) -> Bool {
  every id in ids { @cases.has(id) or ledger.register.has(:case(id)) }
}

// This version of the record has been watched for the whole grace period.
pub spec fn has_waited(
  item: Item,
  version: Int,
  ledger: Ledger,
  rules: Rules,
  now: Moment,
) -> Bool {
  grace = Int(rules.grace_days) * 86_400_000_000
  ledger.watches.get(item) is some(watch)
    and watch.due.version == version
    and watch.since is some(since)
    and now.micros() - since.micros() >= grace
    and every start in watch.later_starts { start > now or now.micros() - start.micros() >= grace }
}

// If there are approvers, an approval stands for the very version and disposal date that are
// watched. It didn't leave the record out, and neither the record nor a case that uses it is still
// left out.
pub spec fn is_authorized(item: Item, ledger: Ledger, rules: Rules) -> Bool {
  rules.approvers is none
    or (ledger.watches.get(item) is some(watch)
      and watch.proposal is some(number)
      and ledger.proposals.get(number) is some(proposal)
      and proposal.approval is not none
      and not proposal.is_withdrawn
      and proposal.records.get(item) == watch.due
      and not proposal.leaves_out(item)
      and match item {
        :case(id) => not exception_stands(id, ledger)
        :document(_) => every id in watch.due.cases { not is_left_out(id, ledger, rules) }
      })
}

pub type DocumentPermit { pub readonly id: DocumentId, pub readonly version: Int }

pub fn Expired.clear_document(
  self,
  document: Document,
  ledger: Ledger,
  now: Moment,
) -> DocumentPermit? {
  claim (result is not none)
    == (document.state is :quarantined
      and has_waited(:document(document.id), document.version, ledger, @rules, now)
      and is_authorized(:document(document.id), ledger, @rules)
      and document_has_expired(document, @rules, @today)
      and (any id in document.cases { @cases.has(id) })
      and every id in document.cases { @cases.has(id) or ledger.register.has(:case(id)) })
  claim if result is some(permit) {
    permit.id == document.id and permit.version == document.version
  }

  is_clear = document.state is :quarantined
    and ledger.is_grace_over(:document(document.id), document.version, @rules.grace(), now)
    and not ledger.lacks_approval(:document(document.id), @rules)
    and not ledger.has_left_out_case(:document(document.id), @rules)
    and retention.of_document(document, @rules).is_over(@today)
    and document.cases.any(id => @cases.has(id))
    and are_accounted_for(document.cases, @cases, ledger)
  if is_clear {
    DocumentPermit { id: document.id, version: document.version }
  } else {
    none
  }
}

pub type CasePermit { pub readonly id: CaseId, pub readonly version: Int }

// `documents` are those that the case still has.
pub fn Expired.clear_case(
  self,
  id: CaseId,
  documents: [Document],
  custody: Custody,
  ledger: Ledger,
  now: Moment,
) -> CasePermit? {
  claim (result is not none)
    == (@cases.get(id) is some(case)
      and case_has_expired(case, @rules, @today)
      and has_waited(:case(id), case.version, ledger, @rules, now)
      and is_authorized(:case(id), ledger, @rules)
      and not custody.cases_with_watched_documents.has(id)
      and every document in documents {
        any other in document.cases { other != id and custody.kept_cases.has(other) }
      })

  claim if result is some(permit) { permit.id == id and permit.version == @cases[id].version }

  case = try @cases.get(id)
  is_clear = ledger.is_grace_over(:case(id), case.version, @rules.grace(), now)
    and not ledger.lacks_approval(:case(id), @rules)
    and not custody.waits_for_document(id)
    and documents.all(document => custody.can_hand_over(document, from: id))
  if is_clear { CasePermit { id, version: case.version } } else { none }
}

// **A document survives as long as any case that uses it must be kept.** Start at any of a cleared
// document's cases, and follow any links among the cases on the server. Each one has expired, even
// if the recheck was given the wrong ones to look at.
pub proof fn nothing_that_is_kept_loses_a_document(
  on_server: Map<CaseId, Case>,
  rechecked: Map<CaseId, Case>,
  ledger: Ledger,
  rules: Rules,
  today: Date,
  now: Moment,
  document: Document,
  chain: [CaseId],
) {
  require every id, case in rechecked { on_server.get(id) == case }
  require every id in chain { on_server.has(id) and not ledger.register.has(:case(id)) }
  require chain.size > 0 and document.cases.has(chain[0])
  require every at in 1..chain.size { on_server[chain[at - 1]].linked.has(chain[at]) }
  claim if Expired.of(rechecked, ledger, rules, today) is some(expired)
      and expired.clear_document(document, ledger, now) is not none {
    every id in chain {
      rechecked.has(id) and case_has_expired(on_server[id], rules, today)
    }
  }

  if chain.size > 1 {
    nothing_that_is_kept_loses_a_document(
      on_server,
      rechecked,
      ledger,
      rules,
      today,
      now,
      document,
      chain[..chain.size - 1],
    )
  }
}
