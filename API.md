# What the command expects of the servers

Both servers speak JSON, and take a token as `Authorization: Bearer TOKEN`.

- An **id** is a positive whole number, which is never used again.
- A **version** is a number that changes whenever its record does, and never goes back.
- A **hold** is `{"until": "2030-01-01"}`, which covers that day too, or `{"until": null}` for one with no end.
- A **list** is `{"items": [...]}`, with the next few records whose ids are above `after`, in order of id. An empty page ends it.
- Every **write** has `If-Match: "VERSION"`. If the record has another version, the server changes nothing and responds with 412.
- `GET /health` responds with 200 if the server is working and the token is good. The response must have a `Date` header, with the time by the server's clock.
- Every field below is required, except those that may be null. Other fields, such as names and titles, are ignored.

## The case server

    {"id": 7, "version": 3, "kind": "housing", "closed_on": "2020-01-15", "linked": [8], "holds": []}

`closed_on` is null while the case is open. A link is listed at both of its ends.

| Request | Response |
|-|-|
| `GET /cases?after=ID` | A list of cases |
| `GET /cases/ID` | The case, or 410 if it has been removed |
| `DELETE /cases/ID` | 204, also if it was already removed. Other cases are left as they are, and may still name it |

## The document server

    {"id": 70, "version": 1, "kind": "letter", "created_on": "2019-06-01", "state": "active", "cases": [7], "holds": []}

`cases` lists every case that uses the document. `state` is `active`, `quarantined` or `deleting`.

| Request | Response |
|-|-|
| `GET /documents?after=ID` | A list of documents, in every state |
| `GET /documents?case=ID&after=ID` | The same, for the documents that this case uses |
| `PUT /documents/ID/quarantine` | The document, now `quarantined` and with a new version. Quarantine hides it but destroys nothing, and is used only for disposal |
| `DELETE /documents/ID/quarantine` | The document, now `active` and with a new version. This cancels a pending deletion, or responds with 409 if it's too late |
| `GET /documents/ID` | The document, or 410 if it has been deleted |
| `PUT /deletions/ID` | 202. The quarantined document becomes `deleting`, with the same version. Asking again changes nothing, unless the deletion failed |
| `GET /deletions/ID` | `{"state": "pending"}`, `{"state": "failed"}` or `{"state": "done", "receipt": 5001}`, or 404 if there is none. After a failure, the document is `quarantined` again |
