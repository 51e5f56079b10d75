# Notes

## Rules that must always hold
1. A document survives as long as any case that uses it must be kept.
2. Nothing is deleted while a hold covers it, or a case that's linked to its own. A run that has read a hold tries to cancel every pending deletion that the hold covers. A list that fails partway doesn't count as read.
3. Nothing is deleted until it has waited out the grace period and been checked again.
4. A case is removed only after its last disposable document is confirmed gone.
5. Each deletion appears in the register exactly once, and only when it has really happened.
6. The register contains no client details.
7. When the facts are missing or don't add up, the material is kept. So a record that can't be read is kept, with everything that a hold on it would keep.
8. One record's bad kind, date or holds never stops another from being restored, or its deletion from being canceled.
9. A run changes nothing on a server unless it has found that both servers agree with its clock.
10. With approvers, a record's destruction is requested only under a saved approval that still stands and didn't leave it out, for the very version and disposal date that were proposed. README.md's Limits give a known gap, for a linked case's date.
11. The register names only an approval that was really given for that record and didn't leave it out, by a name that was then among the approvers.
12. A proposal never gains a record, and no record is in two waiting or approved proposals at once, unless dropped from the earlier.
13. An approval and what it leaves out are saved together, or not at all.
14. While a case is left out, no deletion is requested of its documents, or a linked case's.
15. An interrupted removal of linked cases changes no disposal date.

## Other rules

### Dates and links
- Days are in UTC, by this machine's clock. A record is kept through its last day, and is due the day after. A period from 29 February ends on the 28th.
- A hold on a document covers only that document. A hold that ends doesn't start a new period.
- A link works in both directions. Sharing a document doesn't link two cases.
- Linked cases are removed together, once none of them has a document to wait for, such as a will. They're all rechecked before the first goes. A failure or a change after that leaves the rest.
- A case may be removed while a kept case still uses one of its documents. That document is then kept only for its other cases, and goes with the last of them.
- A case's grace period runs from the run that first finds it due.
- A grace period starts again if the record or its disposal date changes, if a run finds that it has to be kept, or if the clock is put back to before it began. If the clock then reaches the old start again, the period from that start has to pass too.

### Records in doubt
- A record is in doubt if it names a case that's neither on the server nor in the register, if it's a document with no case on the server, or if it's in the register but back on a server, as after a backup is restored. One that's back is left for a person, unless it's being deleted and a hold or a period covers it. Then it's restored.
- A record can't be read if its `kind`, `closed_on`, `created_on` or `holds` is missing though it's required, has the wrong type, has an impossible date or is given twice, inside a hold too. The first such field in that order is named, and its value is never shown or saved. A `closed_on` or an `until` that's left out counts as null.
- Each run reports a record that's in doubt, can't be read or has a kind that isn't in the rules, and ends with 1. The report may wait while something else keeps the record indefinitely. One that's first found like this at a recheck, or while a run polls, is kept at once and reported by the next run.

### Rechecking and canceling
- Where a recheck has more than eight cases to read, it serves a batch of deletions, one for each eight cases. If any of those cases has to be kept, the whole batch's grace periods start again.
- A run begins to poll once it has made all of its requests. Each round reads the pending documents and lists the cases again. A deletion stays in the polling if a call about it fails, or if a recheck finds it already under way.
- When any reading after the first finds that a case has to be kept, the run asks for the documents of that case and the linked ones before its next batch, and restores those that are being deleted. If it can't get that list, it restores all of the case's documents that are on their way out. For canceling, those cases count as kept until the run ends.
- A document that's restored though it's still due, as after a withdrawal, is quarantined afresh by a later run. If it's too late to restore a document, the run says so and ends with 1.

### The register
- A record's number isn't a client detail.
- A run refuses to start if register.csv says anything that ledger.json doesn't, or leaves out the approval of a row that it lists. If the file is missing, it's written again. If it has the old seven columns, each row gains three empty cells.
- A deletion that a hold or `--except` came too late for is still registered. If a run is cut short before it looks for such losses, the next one does, so a loss may be reported twice. The report names the document's own case, even if it's a linked one that's kept or left out. A link to a case whose removal is still to be confirmed doesn't count as a reason to keep.
- A record that someone else deletes during its grace period, or after it, is registered if the server gives the usual proof. A document that vanishes without a receipt is reported at each run, and its cases stay until the server can give one.
- A document that's listed with an older version than the ledger has keeps its cases until it changes again or goes, in case its deletion was requested.
- A row gives the approval under which this command last requested the deletion, even if a withdrawal or a hold then came too late, or rules.json no longer has approvers. The cells are empty if there was none, or if someone else deleted the record first. But a run that's killed counts as having made each request for a record that was approved and past its grace period.

### Failed calls
- A run checks the clocks once, by the `Date` header of each server's `GET /health`. It asks the document server first, and names only the first server that disagrees, gives no time or fails. No option skips this. `plan` doesn't check them, and `approve` takes its time from this machine alone.
- After a failed call, the run goes on to other records if both servers pass their health checks, and stops if they don't. Restoring and canceling go on as long as the document server passes.
- A response about another record than the one that was asked for, or a case's list with a document that doesn't name it, counts as a failed call. So does one with a record whose `id`, `version`, `state`, `linked` or `cases` can't be read, except in the two full lists. There it ends the command with 3, and the record is named if its id can be read.

### Approval
- `"approvers": null` is refused, like an empty list or name, and `propose` is refused without approvers. `--by` has to spell a name exactly. An approval stands if its approver later leaves the list.
- `propose` goes by what the last run found. Approval may come during the grace period or after it. It shortens nothing, and overrides no hold.
- Linked cases wait until all are approved. A document needs only its own approval, unless it waits for a left-out case.
- Whatever stops or restarts a record's grace period drops it from its proposal for good, and the others stay approved. With approvers, that includes a recheck which finds that a document's disposal date has moved, even if the new one has passed.
- A run that has checked the clocks drops all of a proposal's records if a period in its totals has changed in length, or gone. "72 months" is as long as "6 years". Neither that nor a withdrawal starts a grace period again, and a proposal that has lost its records keeps its heading.
- A withdrawal cancels the deletion of each document that was in that proposal, or was requested under it. Adding approvers or dropping a record cancels nothing.
- `waiting for approval` counts the records that are past their grace period and lack one. It isn't an error, and a run that ends with 2 or 3 doesn't print it.
- `propose`, `approve` and `withdraw` change only ledger.json, and refuse to if the register has been edited. `show` and `proposals` work while the folder is in use. All five need a valid rules.json.
- `show` gives each record as `gone`, `dropped` or `left out`, or else with the end of its grace period by today's `grace_days`. Kinds are sorted without regard to ASCII capitals.

### Leaving out a case
- `--except` takes a dropped case too. A refusal names the first id that it can't take, and the lowest of that case's documents that are still in the proposal. A document that was already dropped isn't left out, and still shows as `dropped`.
- What's left out is dropped from that proposal alone, so the next `propose` takes it unless it's in another. Its grace period runs on, and the documents stay in quarantine.
- A left-out case keeps its documents even if they're shared with an approved case, or approved in another proposal. A case that only shares a document with it waits too, but that case's other documents don't.
- A document that waits for a left-out case stays approved, and isn't counted in `waiting for approval`. `approve` prints no line for a linked case's documents. If one is already being deleted when a run looks, it's restored. If a recheck finds a new link to a left-out case, its whole batch waits for the next run.
- Withdrawing the later proposal that released a case keeps the case once more, but dropping the case from it doesn't. A hold or a change to the case releases nothing, and nor does withdrawing the proposal that left it out.
- A left-out case keeps nothing while rules.json has no approvers, or once it's in the register, though it still links the cases that list it.
