// What the command remembers between runs: what's on its way out, and what has gone.
//
// A record is watched before its deletion is requested, and one change moves it from the watches to
// the register. So whenever a run is cut short, the next can tell which deletions it still owes.
part approvals, left_out

import json { Json }
import time { Date }
import ./links { Group }
import ./proposal { Approval, Exceptions, Proposal }
import ./records { Case, CaseId, Gone, Item }
import ./rules { Rules }

// A record as it was when it was found to be due.
pub data Due is Json { version: Int, kind: Text, cases: List<CaseId>, kept_until: Date }

// `since` is when the grace period began. It's none if the record has to be kept after all.
//
// `later_starts` are the starts that the clock has been put back past. There's no telling which
// clock was wrong, so each one counts again if the clock reaches it.
pub data Watch is Json {
  due: Due,
  since: Moment?,
  later_starts: List<Moment> = [],
  // The waiting or approved proposal that the record is in.
  proposal: Int? = none,
  // The approval behind the latest request to delete it, which may succeed after it's dropped.
  requested_under: Approval? = none,
  // A withdrawal has come since that request, so a deletion that's pending has to be canceled.
  is_withdrawn: Bool = false,
}

// Returns none if the grace period has been stopped.
pub fn Watch.grace_end(self, grace: Duration, now: Moment) -> Moment? {
  var end = (try @since) + grace
  for start in @later_starts.sorted() {
    if start <= max(end, now) { end = max(end, start + grace) }
  }

  end
}

// Only documents have a receipt.
pub data Entry is Json { due: Due, confirmed_at: Moment, receipt: Int?, approval: Approval? = none }

pub type Ledger {
  pub readonly watches: Map<Item, Watch>,
  pub readonly register: Map<Item, Entry>,
  // The registered deletions that haven't yet been compared with the holds that came after them.
  pub readonly unchecked: Set<Item> = Set(),
  // By number, from 1.
  pub readonly proposals: Map<Int, Proposal> = Map(),
}
  // An entry is never changed or removed.
  claim every method { keeps_entries(old self, self) }

  // An entry says just what its watch did, and there's only one way to add one.
  claim every method {
    every item, entry in @register {
      (old @register).has(item) or (old @watches).get(item)?.due == entry.due
    }
  }
  claim every method except [record_deletion] { identical(@register, old @register) }

  claim every method except [forget] { keeps_watches(old self, self) }
  claim every method except [mark_all_checked] {
    every item in old @unchecked { @unchecked.has(item) }
  }
  claim every method except [start_grace] { adds_no_watch(old self, self) }

  claim every number, proposal in @proposals {
    1 <= number <= @proposals.size
      and if proposal.approval is some(given) { given.proposal == number }
  }

  claim every _, proposal in @proposals {
    every item, due in proposal.records { proposal.periods.has(item.kind(due.kind)) }
  }

  // **Nothing is left out except by an approval,** which is saved in the same file.
  claim every _, proposal in @proposals {
    proposal.exceptions is none or proposal.approval is not none
  }

  // **A record is in a proposal only as it was proposed,** and only while its grace period runs on.
  claim every item, watch in @watches {
    if watch.proposal is some(number) {
      @proposals.get(number) is some(proposal)
        and not proposal.is_withdrawn
        and not proposal.leaves_out(item)
        and proposal.records.get(item) == watch.due
        and watch.since is not none
    }
  }

  // **The register names only an approval that was really given for that record.**
  claim every item, entry in @register { was_given(entry.approval, item, @proposals) }
  claim every item, watch in @watches { was_given(watch.requested_under, item, @proposals) }

  claim every method { keeps_proposals(old self, self) }
  claim every method except [propose, approve, withdraw] { only_drops(old self, self) }
  claim every method except [approve] {
    every number, proposal in @proposals {
      proposal.approval == (old @proposals).get(number)?.approval
    }
  }

pub Ledger is Json { is_saved = true }

pub spec fn keeps_entries(was: Ledger, now: Ledger) -> Bool {
  every item, entry in was.register { now.register.get(item) == entry }
}

// A watch only ends in the register.
pub spec fn keeps_watches(was: Ledger, now: Ledger) -> Bool {
  every item, _ in was.watches { now.watches.has(item) or now.register.has(item) }
}

pub spec fn keeps_watches_unless_forgotten(was: Ledger, now: Ledger) -> Bool {
  every item, _ in was.watches {
    now.watches.has(item) or now.register.has(item) or Ledger.forget(_, item) called
  }
}

// No record has come to be watched, or is watched in another version or from another time.
pub spec fn adds_no_watch(was: Ledger, now: Ledger) -> Bool {
  every item, watch in now.watches {
    was.watches.get(item) is some(earlier)
      and earlier.due == watch.due
      and earlier.later_starts == watch.later_starts
      and (watch.since is none or watch.since == earlier.since)
  }
}

pub spec fn has_watched_document(id: CaseId, ledger: Ledger) -> Bool {
  any item, watch in ledger.watches { item is :document(_) and watch.due.cases.has(id) }
}

pub fn Ledger.new() -> Ledger { Ledger { watches: Map(), register: Map() } }

pub fn Ledger.gone(self) -> Gone {
  claim every item: Item { result.get(item) == @register.get(item)?.due.kept_until }

  var gone = Map<Item, Date>()
  for item, entry in @register { gone[item] = entry.due.kept_until }
  gone
}

// Also counts the watched cases that aren't `listed`, whose removal has yet to be confirmed.
pub fn Ledger.gone_or_unlisted(self, listed: Map<CaseId, Case>) -> Gone {
  claim every item: Item {
    result.has(item)
      == (@register.has(item) or (@watches.has(item) and item is :case(id) and not listed.has(id)))
  }

  var gone = @gone()
  for item, watch in @watches {
    if item is :case(id) and not listed.has(id) { gone[item] = watch.due.kept_until }
  }

  gone
}

// Returns the cases that have a document on its way out, which isn't yet confirmed gone.
pub fn Ledger.cases_with_watched_documents(self) -> Set<CaseId> {
  claim every item, watch in @watches {
    if item is :document(_) {
      every id in watch.due.cases { result.has(id) }
    }
  }

  var cases = Set<CaseId>()
  for item, watch in @watches {
    if item is :document(_) { cases.extend(watch.due.cases) }
  }

  cases
}

// Starts the grace period, unless it's already running and nothing has changed since it began.
// One that began in the future starts again, so that it can end. Returns whether it started.
pub fn Ledger.start_grace(edit self, item: Item, due: Due, now: Moment) -> Bool {
  claim @watches.get(item) is some(watch)
    and watch.due == due
    and watch.since is some(since)
    and since <= now
  claim @watches[item].since == now or @watches.get(item) == (old @watches).get(item)
  claim @watches[item].proposal is none or @watches.get(item) == (old @watches).get(item)
  claim every other, watch in @watches { other == item or (old @watches).get(other) == watch }

  // **Starting again never brings the end forward,** by any clock that has reached the old start.
  claim if (old @watches).get(item) is some(was) and was.since is some(began) {
    every later: Moment {
      every grace: Duration {
        if later >= began and later >= now and @is_grace_over(item, due.version, grace, later) {
          (old self).is_grace_over(item, was.due.version, grace, later)
        }
      }
    }
  }

  var later_starts = List<Moment>()
  if @watches.get(item) is some(watch) {
    if watch.due == due and watch.since is some(since) and since <= now { return false }
    later_starts = watch.later_starts.filter(start => start > now)
    if watch.since is some(since) and since > now { later_starts.push(since) }
  }

  requested_under = @watches.get(item)?.requested_under
  is_withdrawn = @is_withdrawn(item)
  @watches[item] = Watch { due, since: now, later_starts, requested_under, is_withdrawn }
  true
}

pub fn Ledger.is_grace_over(self, item: Item, version: Int, grace: Duration, now: Moment) -> Bool {
  watch = @watches.get(item) else return false
  watch.due.version == version
    and watch.since is some(since)
    and now - since >= grace
    and watch.later_starts.all(start => start > now or now - start >= grace)
}

// Stops the grace period but goes on watching, as an earlier request may yet delete the record.
pub fn Ledger.stop_grace(edit self, item: Item) {
  if edit @watches.get(item) is some(watch) {
    watch.since = none
    watch.proposal = none
  }
}

// This is for a record that the server has just shown at `version`, and that isn't on its way out.
// A request names the watched version, so it can succeed until the record has a later one. Until
// then, only the grace period stops.
pub fn Ledger.forget(edit self, item: Item, version: Int) {
  claim every other, watch in old @watches {
    @watches.has(other) == (other != item or version <= watch.due.version)
  }

  claim @watches.get(item)?.since is none

  watch = @watches.get(item) else return
  if version > watch.due.version { _ = @watches.swap_remove(item) } else { @stop_grace(item) }
}

// Moves a watched record to the register.
pub fn Ledger.record_deletion(edit self, item: Item, receipt: Int?, now: Moment) {
  claim @register.has(item) and not @watches.has(item)
  claim every other, _ in @register { other == item or (old @register).has(other) }
  claim (old @register).has(item) or @unchecked.has(item)
  claim (old @register).has(item)
    or @register[item].approval == (old @watches).get(item)?.requested_under

  watch =
    @watches.swap_remove(item) else panic("a record is watched until its deletion is recorded")
  if not @register.has(item) {
    @register[item] = Entry {
      due: watch.due,
      confirmed_at: now,
      receipt,
      approval: watch.requested_under,
    }

    _ = @unchecked.add(item)
  }
}

pub fn Ledger.mark_all_checked(edit self) { @unchecked = Set() }
