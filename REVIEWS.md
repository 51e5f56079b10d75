# Reviews

## 2027-01-07, at 723538f

I ran the built command against the demo's servers, changed so that calls could fail, deletions stay pending and records change in mid-run. Below, `grace_days` is 0, each case is housing (6 years), closed on 2015-01-15, and each document is a letter (0 years), created on 2014-06-01, unless it says otherwise.

### Bugs

**1. After one failed call, a run doesn't cancel that document's deletion for a hold, and the document is lost.**
- Input: case 1 has documents 10 and 11, whose deletions stay pending throughout a `run`. The first `GET /deletions/10` gets a 500, and every other call works. Three seconds later, while the run is still polling, case 1 gets the hold `{"until": null}`.
- Right answer: both documents are restored, as they are without the 500. README.md says that a run that polls "cancels the deletion of any that comes to be kept". See also NOTES.md's rules 1 and 2, and "each round of polling reads those documents". The hold was seen in time, so README.md's Limits don't excuse it.
- What it did: it said `document 10: can't confirm its deletion`, saw the hold and restored only 11. It ended with 1 after 3 seconds of its five minutes, with 10 still `deleting`, and never said that 10 had to be kept.
- It does the same after three 503s, or if `PUT /deletions/10` is carried out but answered with 504. In those two trials the server then finished, and the next run said `document 10: already deleted, though case 1 now has to be kept`.

**2. A case is removed under an approval for another disposal date, though the recheck read the change.** This needs a change within a few calls of the removal.
- Input: cases 1 and 2 are linked, have no documents, and are approved as kept until 2021-01-15. In the next run, case 1's `closed_on` becomes 2016-01-15, with a new version, as the first `GET /documents?case=2` arrives. That moves both cases' dates to 2022-01-15.
- Right answer: both stay, and need a new approval. NOTES.md's rule 11 asks for "the very version and disposal date that were proposed", and linked cases are to go together.
- What it did: it read the changed case 1, then removed case 2, kept case 1 and ended with 0. The register has case 2 under proposal 1, as kept until 2021-01-15.

### For the owner to decide

I saw each of these. They look deliberate, or no rule forbids them, but they could hurt.

1. **Should a hold reach through a case that someone else has removed?** Cases 1, 2 and 3 are linked in a chain, and are in their grace period. A hold on 3 restores case 1's document. Someone then removes 2, which one run reports. After a new grace period, case 1 and its document are destroyed, though the hold stands. If 2 goes first and the hold comes after the next run, nothing is ever reported. Until that run, `plan` says `case 1: keep indefinitely`, even if the run is about to destroy it.
2. **Should a run cancel as soon as it sees a hold?** It requested document 10's deletion, found a hold on the same case at 11's recheck, and went on to its other requests while 10 was deleted. With a large backlog, that's a long time to wait.
3. **Is one recheck enough for a batch?** With 80 linked cases, a hold came as the first document's deletion was requested, and nine more were requested and lost. Removing the cases went the same way. With 20,000 linked cases, a batch is 2,500.
4. **Should every loss to a late hold be named?** Of those ten cases, the run named one. In a chain 1, 2, 3 with a late hold on 1, it named case 2 and case 1's document, but not case 3, or the documents of 2 and 3.
5. **Should leaving out a case keep the linked cases' documents?** With 1 and 2 linked, `--except 2` let case 1's document be deleted. This is NOTES.md's first open question.
6. **Should `--except` work for a case that has been dropped, while its documents are still in the proposal?** After any edit to case 2 and a run, `--except 2` says `case 2 isn't in that proposal`, as the ticket asks. An approver who takes that to mean that it's safe, and approves, destroys its documents.
7. **Should an edited register stop holds from working?** With only register.csv's line endings changed, a run ended with 2 and left a held case's document being deleted.
8. **Should other deletions that finish too soon be reported?** If one finishes after `withdraw`, or after its kind's period has become "forever", and before the next run, that run registers it and ends with 0.
9. **Should a missing ledger.json be refused when register.csv has only its header?** It was lost while the folder's first deletion was pending. The next run removed the case and ended with 0, and the document never reached the register.

These limits in README.md behave as it says: a hold or a new use that vanishes with its document isn't reported; one unreadable `linked` stops all canceling; `withdraw` is refused during a run; a document that's filed as its case goes is left with no case; and taking the approvers out of rules.json destroys even a left-out case.

### What else I tried, and found nothing in

- The last days of periods and holds, 29 February, the years 0 and 9999, wrong types in kinds, dates and holds, odd JSON in ignored fields, ids near 2^63, bad periods and options, an approver's name that looks like a formula, a name in a bad response, and clocks 290 and 310 seconds out.
- A register or ledger that's cut short, a ledger or folder behind a link, a full standard output, signals, and two commands at once.
- 400 random stories of proposals, `--except`, withdrawals, holds, killed runs and failed calls. All 5,144 requests to destroy were allowed by a separate model, and each record was registered once, under the right proposal.
- 20,000 cases in one chain, with 100,000 documents. The slowest run took 85 seconds, and every record was registered.

I didn't try a wrong clock on this machine, or https.
