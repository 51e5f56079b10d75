# Reviews

Of the bugs below, two are still open: the first review's 2, and the second's 3. The first review's questions 1, 2, 5 and 6 and the second's 3 have been settled, and README.md and NOTES.md have the rules.

## 2027-01-07, at 723538f

I ran the built command against the demo's servers, changed so that calls could fail, deletions stay pending and records change in mid-run. Below, `grace_days` is 0, each case is housing (6 years), closed on 2015-01-15, and each document is a letter (0 years), created on 2014-06-01, unless it says otherwise.

### Bugs

**1. After one failed call, a run doesn't cancel that document's deletion for a hold, and the document is lost.**
- Input: case 1 has documents 10 and 11, whose deletions stay pending throughout a `run`. The first `GET /deletions/10` gets a 500, and every other call works. Three seconds later, while the run is still polling, case 1 gets the hold `{"until": null}`.
- Right answer: both documents are restored, as they are without the 500. README.md says that a run that polls "cancels the deletion of any that comes to be kept". See also NOTES.md's rules 1 and 2, and "each round of polling reads those documents". The hold was seen in time, so README.md's Limits don't excuse it.
- What it did: it said `document 10: can't confirm its deletion`, saw the hold and restored only 11. It ended with 1 after 3 seconds of its five minutes, with 10 still `deleting`, and never said that 10 had to be kept.
- It does the same after three 503s, or if `PUT /deletions/10` is carried out but answered with 504. In those two trials the server then finished, and the next run said `document 10: already deleted, though case 1 now has to be kept`.

**2. A case is removed under an approval for another disposal date, though the recheck read the change.** This needs a change within a few calls of the removal.
- Input: cases 1 and 2 are linked, have no documents, and are approved as kept until 2021-01-15. In the next run, case 1's `closed_on` becomes 2016-01-15, with a new version, as the first `GET /documents?case=2` arrives. That moves both cases' dates to 2022-01-15.
- Right answer: both stay, and need a new approval. NOTES.md's rule 11 asks for "the very version and disposal date that were proposed", and linked cases are to go together.
- What it did: it read the changed case 1, then removed case 2, kept case 1 and ended with 0. The register has case 2 under proposal 1, as kept until 2021-01-15.

### For the owner to decide

I saw each of these. They look deliberate, or no rule forbids them, but they could hurt.

1. **Should a hold reach through a case that someone else has removed?** Cases 1, 2 and 3 are linked in a chain, and are in their grace period. A hold on 3 restores case 1's document. Someone then removes 2, which one run reports. After a new grace period, case 1 and its document are destroyed, though the hold stands. If 2 goes first and the hold comes after the next run, nothing is ever reported. Until that run, `plan` says `case 1: keep indefinitely`, even if the run is about to destroy it.
2. **Should a run cancel as soon as it sees a hold?** It requested document 10's deletion, found a hold on the same case at 11's recheck, and went on to its other requests while 10 was deleted. With a large backlog, that's a long time to wait.
3. **Is one recheck enough for a batch?** With 80 linked cases, a hold came as the first document's deletion was requested, and nine more were requested and lost. Removing the cases went the same way. With 20,000 linked cases, a batch is 2,500.
4. **Should every loss to a late hold be named?** Of those ten cases, the run named one. In a chain 1, 2, 3 with a late hold on 1, it named case 2 and case 1's document, but not case 3, or the documents of 2 and 3.
5. **Should leaving out a case keep the linked cases' documents?** With 1 and 2 linked, `--except 2` let case 1's document be deleted. This is NOTES.md's first open question.
6. **Should `--except` work for a case that has been dropped, while its documents are still in the proposal?** After any edit to case 2 and a run, `--except 2` says `case 2 isn't in that proposal`, as the ticket asks. An approver who takes that to mean that it's safe, and approves, destroys its documents.
7. **Should an edited register stop holds from working?** With only register.csv's line endings changed, a run ended with 2 and left a held case's document being deleted.
8. **Should other deletions that finish too soon be reported?** If one finishes after `withdraw`, or after its kind's period has become "forever", and before the next run, that run registers it and ends with 0.
9. **Should a missing ledger.json be refused when register.csv has only its header?** It was lost while the folder's first deletion was pending. The next run removed the case and ended with 0, and the document never reached the register.

These limits in README.md behave as it says: a hold or a new use that vanishes with its document isn't reported; one unreadable `linked` stops all canceling; `withdraw` is refused during a run; a document that's filed as its case goes is left with no case; and taking the approvers out of rules.json destroys even a left-out case.

### What else I tried, and found nothing in

- The last days of periods and holds, 29 February, the years 0 and 9999, wrong types in kinds, dates and holds, odd JSON in ignored fields, ids near 2^63, bad periods and options, an approver's name that looks like a formula, a name in a bad response, and clocks 290 and 310 seconds out.
- A register or ledger that's cut short, a ledger or folder behind a link, a full standard output, signals, and two commands at once.
- 400 random stories of proposals, `--except`, withdrawals, holds, killed runs and failed calls. All 5,144 requests to destroy were allowed by a separate model, and each record was registered once, under the right proposal.
- 20,000 cases in one chain, with 100,000 documents. The slowest run took 85 seconds, and every record was registered.

I didn't try a wrong clock on this machine, or https.

## 2027-01-07, at cba44a2

The code is as it was for the review above, so its two bugs are still open. I looked elsewhere: at work that's left half done, changes to rules.json, the wire, and other shapes of data. The servers and records are as above, but `grace_days` is 30 where a grace period matters. To let time pass, I moved `since` back in ledger.json.

### Bugs

**1. A run says that a held document is kept, and ends with 0, while that document is being deleted.** This needs an earlier request that's carried out late.
- Input: case 1 and its document 10 are past their grace period. A run is killed while the server is slow over `PUT /deletions/10`, and a new run starts at once. After it has listed both records, and before it rechecks 10, case 1 gets the hold `{"until": null}` and the server carries out the old request, which stays pending.
- Right answer: the run restores 10, since its recheck read both the `deleting` state and the hold. See NOTES.md's rules 1 and 2, and README.md's "It's always safe to run it again, even after a crash".
- What it did: it printed `document 10: kept, as the recheck found a change`, made no further call, and ended with 0. The server then finished, and the next run said `document 10: already deleted, though case 1 now has to be kept`.
- Without the hold, it also says `kept` and ends with 0, and doesn't poll. The next run registers the deletion.

**2. If a run stops partway through removing linked cases, the rest get the wrong disposal date, and the register keeps it.** One failed call or a Ctrl-C is enough.
- Input: cases 1 and 2 are linked. Case 2 closed on 2020-06-30, so both, and case 1's document 10, are approved as kept until 2026-06-30. After the grace period, a run deletes 10 and removes case 2, and `DELETE /cases/1` gets one 500. Nothing else fails or changes.
- Right answer: case 1 is registered as kept until 2026-06-30, as it is without the 500. SPEC.md extends a date for linked cases, and the link did keep it until then. The next run should be able to remove it under proposal 1.
- What it did: the next run said `case 1: due, and its grace period has begun`, dropped it from proposal 1 and ended with 0. Proposal 2 gave its date as 2021-01-15. After a second approval and 30 more days, the register had case 1 as kept until 2021-01-15, and its document until 2026-06-30.
- Without approvers, a Ctrl-C between the two removals gave the same date and the same wait.

**3. A case that someone else removes years too early is registered as if it had been due, with no warning.**
- Input: case 1 closed on 2020-06-30 and has no documents. A run starts its grace period. Housing's period then becomes "12 years", and another run stops the grace period. `plan` says `keep until 2032-06-30`. Someone then removes the case, and there's a third run.
- Right answer: no row that says that its time was up. NOTES.md registers what someone else deletes "during its grace period, or after it", but this one's had been stopped, and this command never requested its removal. A kept case that was never due gets no row. If this one is to have one, it needs its real date or a warning.
- What it did: it printed `case 1: removed`, ended with 0, and registered the case as kept until 2026-06-30. It does the same if the period becomes "forever".

### For the owner to decide

I saw each of these too.

1. **Should a run notice that rules.json has changed?** Housing became "forever" while a run polled for document 10, which stayed pending for four more seconds. The run didn't cancel it, went on to remove the case, and ended with 0. The next run reported nothing. Someone who finds a wrong period has to stop the run as well as mend the file, and README.md doesn't tell them to.
2. **Should a request that's sent again have a new recheck?** `PUT /deletions/10` got a 429 with `Retry-After: 20`. A hold came on its case two seconds later. After 20 seconds the run sent the request again without looking, and the document was lost. It did report the loss.
3. **Should a hold cancel the deletion of a document that's back from a backup?** A registered document came back as `deleting`, and its case came back with a hold. The run said `document 10: kept, because the register lists it as deleted…`, but left it being deleted. Once it had gone again, it was never mentioned. Restoring a backup is the obvious way to undo a loss.
4. **Should a folder remember which servers it belongs to?** One run against a copy of the servers, as for a trial, registered four records that the real servers still had. The next run against those reported all four and left the documents in quarantine. No command takes such a row back.
5. **Should a case that stays for a will be approved, and should that approval ever lapse?** It's counted as waiting, and `propose` and `show` don't say that it will stay. Eight years into its watch, the will gained a second, open case. The next run removed the first case at once, under the old approval and with no new grace period.
6. **Should a later proposal mark a case that was left out before?** After `approve 1 --by director --except 2`, neither `propose` nor `show 2` nor `approve 2` gave any sign of it. The solicitor can overrule the director without knowing.
7. **Should a case be in doubt if it has a document from long after it closed?** One closed on 2005-01-15, a likely slip for 2025, had a letter from 2024-11-01, and both were destroyed. A `closed_on` of 0215-01-15 is due as well. NOTES.md's rule 7 keeps material when the facts "don't add up".
8. **Should `propose` refuse when a period has changed since the last run?** It printed `case housing (forever): 1, kept until 2021-01-15 to 2021-01-15`, and that could be approved. Nothing was lost, as the next run kept the records.
9. **Should API.md give a limit for a page?** One of 20 MB, from 500 documents with 40 KB each in an ignored field, ended `plan` with 3. The limit is 16 MiB, and a run reads the same list before it restores anything.

### What else I tried, and found nothing in

- https, with a good certificate, an untrusted one and one for another host. Addresses with a path, and bad addresses and tokens, whose secrets weren't shown.
- Responses that are chunked, end by closing, hang or trickle; a redirect; lists with no `items`; and odd receipts. Names in malformed JSON never reached the output.
- Dates in other spellings, extreme values of `--wait`, slips in `--except`, and kinds and approvers with quotes, line breaks and control characters, through to the register.
- A register behind a link, links that lead nowhere, and a grace period that began 400 days in the future.
- 500 cases that all link to each other, 5,000 that link to one, 100 documents that 1,000 cases each share, and 501 proposals that left out the same 50 cases until the last. The slowest run took 13 seconds.

I didn't change this machine's clock either.
