# Notes

## Open questions
1. **What are the two servers' APIs?** SPEC.md gives none, so API.md sets out the ones that the command expects. It relies on numbers for ids, on writes that are conditional on a version, and on quarantine being used for disposal alone. Check it against the real servers before the first run.
2. **Can the servers close the last gap?** A hold is placed on one server and a document is deleted on the other, and no transaction spans them. A hold that's placed on a case after the recheck stops the deletion only if a run sees it while the deletion can still be canceled.
3. **Does "each kind" mean cases or documents?** It's taken to mean both. A case's period runs from its closing, and a document's from its creation. The later date wins.
4. **How far does a link reach?** It's taken to work in both directions and through any number of cases, which keeps the most. Sharing a document doesn't link two cases.
5. **Should a case record stay for a document that outlives it,** such as a will? It does, and so do the cases linked to it, or nothing would say whose the document is.
6. **Is a record's number a client detail?** It's taken not to be, since a register without numbers couldn't show what has gone.

## Rules that must always hold
1. A document survives as long as any case that uses it must be kept.
2. Nothing is deleted while a hold covers it, or a case that's linked to its own.
3. Nothing is deleted until it has waited out the grace period and been checked again.
4. A case is removed only after its last disposable document is confirmed gone.
5. Each deletion appears in the register exactly once, and only when it has really happened.
6. The register contains no client details.
7. When the facts are missing or don't add up, the material is kept.
