import system { FakeDisk }
import ./ledger { Due }
import ./records { CaseId, DocumentId, Item }
import ./samples { date, today }

with Fs, Disk, FileInfo, FileControl = FakeDisk.new()

fn ledger_with(deleted: [Item]) -> Ledger {
  var ledger = Ledger()
  cases: List<CaseId> = [CaseId(1), CaseId(2)]
  due = Due { version: 2, kind: "letter, sent", cases, kept_until: date("2026-01-15") }
  for item in deleted {
    _ = ledger.start_grace(item, due, today().start_of_day())
    ledger.record_deletion(item, 501, today().start_of_day())
  }

  ledger
}

const first = Item.document(DocumentId(10))
const second = Item.document(DocumentId(4))

test "a saved ledger reads back, and its register is beside it" {
  expect read_ledger(".").register.is_empty()
  save(".", ledger_with([first]))
  save(".", ledger_with([first, second]))
  expect read_ledger(".") == ledger_with([first, second])
  expect io.read_text("register.csv").lines() == [
    "record,id,kind,cases,kept_until,confirmed_gone_at,receipt,proposal,approved_by,approved_at",
    `document,10,"letter, sent",1 2,2026-01-15,2027-03-01T00:00:00.000Z,501,,,`,
    `document,4,"letter, sent",1 2,2026-01-15,2027-03-01T00:00:00.000Z,501,,,`,
  ]
}

test "a lost ledger doesn't wipe the register" {
  save(".", ledger_with([first]))
  register_before = io.read("register.csv")
  io.remove("ledger.json")
  expect save(".", read_ledger(".")) fails FolderFailure { .. }
  expect io.read("register.csv") == register_before and not io.exists("ledger.json")
}

test "a damaged ledger isn't taken for an empty one" {
  io.save("ledger.json", each("", `{}`, `{"watches":[`))
  expect read_ledger(".") fails FolderFailure { .. }
}
