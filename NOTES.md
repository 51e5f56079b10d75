# Notes

## Rules that must always hold
1. A document survives as long as any case that uses it must be kept.
2. Nothing is deleted while a hold covers it, or a case that's linked to its own. A run that has read a hold tries to cancel every pending deletion that the hold covers. A list that fails partway doesn't count as read.
3. Nothing is deleted until it has waited out the grace period and been checked again.
4. A case is removed only after its last disposable document is confirmed gone.
5. Each deletion appears in the register exactly once, and only when it has really happened.
6. The register contains no client details.
7. When the facts are missing or don't add up, the material is kept. So a record that can't be read is kept, with everything that a hold on it would keep.
8. One record's bad kind, date or holds never stops another from being restored, or its deletion from being canceled.
9. A run changes nothing on a server unless it has found that both servers agree with its clock.
10. With approvers, a record's destruction is requested only under a saved approval that still stands and didn't leave it out, for the very version and disposal date that were proposed.
11. The register names only an approval that was really given for that record and didn't leave it out, by a name that was then among the approvers.
12. A proposal never gains a record, and no record is in two waiting or approved proposals at once, unless dropped from the earlier.
13. An approval and what it leaves out are saved together, or not at all.
14. While a case is left out, no deletion is requested of its documents, or a linked case's.
15. An interrupted removal of linked cases changes no disposal date.

## Other rules
- Both cases and documents have kinds, each with a period. A document is kept until the later of its own date and its cases'.
- A link works in both directions, and through any number of cases. Cases that list the same registered case are linked to each other, and each is kept until at least that case's date in the register. Sharing a document doesn't link two cases.
- A case stays for a document that outlives it, such as a will, and so do the cases linked to it.
- A record's number isn't a client detail.
- Days are in UTC, by this machine's clock. A record is kept through its last day, and is due the day after. A period from 29 February ends on the 28th.
- A hold on a document covers that document. A hold on a case covers its documents, and the linked cases with theirs. A hold that ends doesn't start a new period.
- A case has a grace period too, from the run that first finds it due.
- A grace period starts again if the record or its disposal date changes, if a run finds that it has to be kept, or if the clock is put back to before it began. If the clock then reaches the old start again, the period from that start has to pass too.
- Every quarantined document that isn't due is restored, and its deletion is canceled if there's time. While deletions are pending, each round of polling reads those documents and lists the cases again. A deletion stays in the polling if a call about it fails, or if a recheck finds it already under way.
- When any later reading finds that a case has to be kept, the run asks at once for the documents of that case and the linked ones, and restores those that are being deleted. If it can't get that list, it restores all of the case's watched documents. For canceling, those cases count as kept until the run ends.
- A deletion that a hold on a case came too late for is registered and reported. A run that has registered anything ends by listing the cases again. It reports each deleted document that has a case that now has to be kept, and each removed case that such a case links to directly. A link to a case whose removal is still to be confirmed doesn't count as a reason to keep. If the run is cut short, the next one does this, so a loss may be reported twice.
- A case may be removed while a kept case still uses one of its documents. That document then goes with the last of its cases.
- Linked cases are removed together, once none of them has a document to wait for. They're all rechecked before the first goes. A failure or a change after that leaves the rest.
- A record can't be read if its `kind`, `closed_on`, `created_on` or `holds` is missing though it's required, has the wrong type, has an impossible date or is given twice, inside a hold too. The first such field in that order is named, and its value is never shown or saved. A `closed_on` or an `until` that's left out counts as null.
- A record is kept and reported if it can't be read, if its kind isn't in the rules, if it names a case that's neither on the server nor in the register, or if it's a document with no case. The report may wait while something else keeps it indefinitely. A record that's first found like this at a recheck, or while a run polls, is kept at once and reported by the next run.
- A record that's in the register but back on a server, as after a backup is restored, is reported at each run and left for a person. But if it's being deleted, and a hold or a period covers it, it's restored.
- A record that someone else deletes during its grace period, or after it, is registered if the server gives the usual proof. A document that vanishes without a receipt is reported at each run, and its cases stay until the server can give one.
- A record that's listed with an older version than the ledger has is still watched, in case its deletion was requested. Such a document keeps its cases until it changes again or goes.
- The recheck comes just before each deletion. Where it has more than eight cases to read, one recheck serves a batch of deletions: one for each eight cases. If any of those cases has to be kept, the whole batch's grace periods start again.
- A response about another record than the one that was asked for, or a case's list with a document that doesn't name it, counts as a failed call. So does one, outside the two full lists, with a record whose `id`, `version`, `state`, `linked` or `cases` can't be read.
- A run checks the clocks once, before it writes anything to the folder. It asks the document server first, and names only the first server that disagrees, gives no time or fails its health check.
- A run refuses to start if register.csv says anything that ledger.json doesn't. If register.csv is missing, it's written again.
- After a failed call, the run goes on to other records if both servers pass their health checks, and stops if they don't. Restoring and canceling go on as long as the document server passes.

### Approval
- `"approvers": null` is refused, like an empty list or name. `--by` has to spell a name exactly. An approval stands if its approver later leaves the list.
- Approval may come during the grace period or after it. It shortens nothing, and overrides no hold.
- Linked cases wait until all are approved. A document needs only its own approval, unless a case that uses it is left out, or is linked to one that is.
- Whatever stops or restarts a record's grace period drops it from its proposal for good. The others stay approved.
- With approvers, a recheck also keeps a document whose disposal date has moved since the run began, even if the new one has passed.
- A run that has checked the clocks drops all of a proposal's records if a period in its totals has changed in length, or gone. "72 months" is as long as "6 years". Neither that nor a withdrawal starts a grace period again, and a proposal that has lost its records keeps its heading.
- After a withdrawal, the next run restores each document that's being deleted, if it was in that proposal or its deletion was requested under it. A later run quarantines it afresh. If the server refuses, the run says so and ends with 1.
- A pending deletion isn't canceled just because approvers are added, or because its record is dropped. It is if the document has to wait for a left-out case when a run looks.
- The register gives the approval under which this command last requested the deletion, even if a withdrawal or a hold then came too late, or rules.json no longer has approvers. The cells are empty if someone else deleted the record first. But a run that's killed counts as having made each request for a record that was approved and past its grace period.
- A register with the old seven columns gains three empty cells in each row at the next run. One that leaves out the approval of a row that it lists counts as edited.
- `propose`, `approve` and `withdraw` change only ledger.json, and refuse to if the register has been edited. `show` and `proposals` work while the folder is in use. All five need a valid rules.json.
- `show` works out `grace ends` from today's `grace_days`. Kinds are sorted without regard to ASCII capitals.
- A run that ends with 2 or 3 doesn't print `waiting for approval`.

### Leaving out a case
- Only documents that are still in the proposal are left out. One that was already dropped still shows as `dropped`.
- A left-out case is kept until a later proposal is approved afterward, with the case still in it and not left out again. Withdrawing that later proposal keeps the case once more, but dropping the case from it doesn't. A hold or a change to the case releases nothing, and nor does withdrawing the proposal that left it out.
- A document that's approved stays so while it waits for a left-out case, and isn't counted in `waiting for approval`. If a recheck finds a new link to a left-out case, its whole batch waits for the next run.
- A deletion that leaving out came too late for is registered and reported, as for a hold. The report names the document's own case, even if it's a linked one that was left out.
- A left-out case that someone else removes keeps nothing once it's in the register, though it still links the cases that list it.
