// Folders as earlier versions saved them. The JSON is spelled out here, and not by the command's
// own code, so that the tests notice if such a folder stops opening.
import json
import server/scenarios { write_file }

// A record as it was found to be due. Both fields are JSON.
pub data SavedRecord { item: Text, due: Text }

pub fn saved_case(id: Int, kind: Str, kept_until: Str, version: Int = 1) -> SavedRecord {
  SavedRecord { item: "\{\"case\":{id}\}", due: due_json(version, kind, [], kept_until) }
}

// Quarantine gave it its second version.
pub fn saved_document(
  id: Int,
  kind: Str,
  cases: [Int],
  kept_until: Str,
  version: Int = 2,
) -> SavedRecord {
  SavedRecord { item: "\{\"document\":{id}\}", due: due_json(version, kind, cases, kept_until) }
}

fn due_json(version: Int, kind: Str, cases: [Int], kept_until: Str) -> Text {
  json.object()
    .put("version", version)
    .put("kind", kind)
    .raw_list("cases", cases.map(id => "{id}"))
    .put("kept_until", kept_until)
    .finish()
}

// `since` is the day on which the grace period began, or none if it has been stopped.
pub data SavedWatch { record: SavedRecord, since: Text?, proposal: Int? }

pub fn SavedRecord.watched(self, since: Str?, proposal: Int? = none) -> SavedWatch {
  SavedWatch { record: self, since, proposal }
}

data SavedEntry { record: SavedRecord, confirmed_at: Text, receipt: Int? = none }

// Each of the periods is a pair in JSON.
data SavedProposal { records: List<SavedRecord>, periods: List<Text> }

// With no proposal, the ledger is as it was saved before there were any.
fn write_ledger(watches: [SavedWatch], entries: [SavedEntry], waiting: SavedProposal? = none) {
  var ledger = json.object()
    .raw_list("watches", watches.map(watch => watch_json(watch, waiting is not none)))
    .raw_list("register", entries.map(entry => entry_json(entry)))
    .raw_list("unchecked", [])
  if waiting is some(proposal) {
    ledger = ledger.raw_list("proposals", ["[1,{proposal_json(proposal)}]"])
  }

  write_file("office/ledger.json", ledger.finish())
}

fn watch_json(watch: SavedWatch, has_proposals: Bool) -> Text {
  var members = "\"due\":{watch.record.due}"
  if watch.since is some(start) { members.add(",\"since\":\"{start}T02:00:00.000Z\"") }
  members.add(`,"later_starts":[]`)
  if watch.proposal is some(number) { members.add(",\"proposal\":{number}") }
  if has_proposals { members.add(`,"is_withdrawn":false`) }
  "[{watch.record.item},\{{members}\}]"
}

fn entry_json(entry: SavedEntry) -> Text {
  var members = "\"due\":{entry.record.due},\"confirmed_at\":\"{entry.confirmed_at}\""
  if entry.receipt is some(number) { members.add(",\"receipt\":{number}") }
  "[{entry.record.item},\{{members}\}]"
}

fn proposal_json(proposal: SavedProposal) -> Text {
  json.object()
    .raw_list("records", proposal.records.map(record => "[{record.item},{record.due}]"))
    .raw_list("periods", proposal.periods)
    .put("is_withdrawn", false)
    .finish()
}

// ## From before there were proposals

pub const old_register = "record,id,kind,cases,kept_until,confirmed_gone_at,receipt\r\n"
  + "document,30,letter,3,2021-01-15,2026-11-01T02:00:31.549157Z,9030\r\n"
  + "case,3,housing,,2021-01-15,2026-11-01T02:00:31.549157Z,\r\n"

// Document 30 and case 3 are in its register.
pub fn write_old_folder(watches: [SavedWatch]) {
  confirmed_at = "2026-11-01T02:00:31.549157Z"
  write_ledger(watches, [
    SavedEntry {
      record: saved_document(30, "letter", [3], "2021-01-15"),
      confirmed_at,
      receipt: 9030,
    },
    SavedEntry { record: saved_case(3, "housing", "2021-01-15"), confirmed_at },
  ])
  write_file("office/register.csv", old_register)
}

// ## From before a dropped case could be left out

pub const register_with_removed_case =
  "record,id,kind,cases,kept_until,confirmed_gone_at,receipt,proposal,approved_by,approved_at\r\n"
    + "case,4,housing,,2021-01-15,2026-12-20T02:00:00.123456Z,,,,\r\n"

// Proposal 1 is waiting. Case 2 and document 30 have been dropped from it, and case 4 has gone.
pub fn write_folder_with_dropped_case() {
  documents = [
    saved_document(10, "letter", [1], "2021-01-15"),
    saved_document(20, "letter", [2], "2022-03-01"),
    saved_document(21, "deed", [2], "2026-06-01"),
    saved_document(30, "letter", [3], "2016-07-15"),
  ]
  cases = [
    saved_case(1, "housing", "2021-01-15"),
    saved_case(2, "housing", "2022-03-01"),
    saved_case(3, "advice", "2016-07-15"),
    saved_case(4, "housing", "2021-01-15"),
  ]
  watches = documents[..3].map(document => document.watched("2026-12-01", proposal: 1)) + [
    saved_document(30, "letter", [3], "2016-07-15", version: 3).watched("2026-12-20"),
    cases[0].watched("2026-12-01", proposal: 1),
    saved_case(2, "housing", "2022-03-01", version: 2).watched("2026-12-20"),
    cases[2].watched("2026-12-01", proposal: 1),
  ]
  periods: List<Text> = [
    `[{"document":"letter"},"0 years"]`,
    `[{"document":"deed"},"12 years"]`,
    `[{"case":"housing"},"6 years"]`,
    `[{"case":"advice"},"18 months"]`,
  ]
  removed = SavedEntry { record: cases[3], confirmed_at: "2026-12-20T02:00:00.123456Z" }
  write_ledger(watches, [removed], SavedProposal { records: documents[..] + cases, periods })
  write_file("office/register.csv", register_with_removed_case)
}
