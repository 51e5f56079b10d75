// The disposal register as people read it. Its only texts are a kind and an approver, which
// main.stet claims are names in the charity's rules. The rest is numbers and dates.
import csv
import ./ledger { Entry, Ledger }
import ./records { Item }

const header: List<Text> = [
  "record", "id", "kind", "cases", "kept_until", "confirmed_gone_at", "receipt",
  "proposal", "approved_by", "approved_at",
]

const columns_before_approvals = 7

pub fn to_csv(ledger: Ledger) -> Text {
  // **The register has the header, then one row for each entry, in order, and nothing else.**
  claim csv.Writer.write_row.calls.size == 1 + ledger.register.size
  claim before csv.Writer.write_row(_, cells) {
    written = csv.Writer.write_row.calls.size
    if written == 0 {
      cells == header
    } else {
      ledger.register.entry_list().get(written - 1) is some(next)
        and cells == row(next.key, next.value)
    }
  }

  claim last csv.Writer.take_text returned result
  claim never uses csv.Writer.write_cell except [csv.Writer.write_row]

  var writer = csv.Writer.for_people(',')
  writer.write_row(header)
  for item, entry in ledger.register { writer.write_row(row(item, entry)) }
  writer.take_text()
}

// Returns the register as it was written before it had columns for approvals. That ends at the
// first entry that has one, so that cutting off those columns counts as an edit.
pub fn to_old_csv(ledger: Ledger) -> Text {
  var writer = csv.Writer.for_people(',')
  writer.write_row(header[..columns_before_approvals])
  for item, entry in ledger.register {
    if entry.approval is not none { break }
    writer.write_row(row(item, entry)[..columns_before_approvals])
  }

  writer.take_text()
}

fn row(item: Item, entry: Entry) -> List<Text> {
  claim result.size == 10 and match item {
    :case(id) => result[0] == "case" and result[1] == "{Int(id)}"
    :document(id) => result[0] == "document" and result[1] == "{Int(id)}"
  }

  claim match entry.approval {
    some(approval) => result[7] == "{approval.proposal}" and result[8] == approval.by
    none => result[7] == "" and result[8] == "" and result[9] == ""
  }

  (record, id) = match item {
    :case(id) => ("case", Int(id))
    :document(id) => ("document", Int(id))
  }

  [
    record,
    "{id}",
    entry.due.kind,
    entry.due.cases.map(case => "{Int(case)}").join(" "),
    "{entry.due.kept_until}",
    "{entry.confirmed_at}",
    entry.receipt.map(number => "{number}") else "",
    entry.approval.map(approval => "{approval.proposal}") else "",
    entry.approval?.by else "",
    entry.approval.map(approval => "{approval.at}") else "",
  ]
}

// **A row shows nothing of a record but its kind, its approval and these numbers and dates,**
// whatever else the ledger may come to keep.
pub proof fn a_row_has_no_client_details(item: Item, one: Entry, other: Entry) {
  require one.due.kind == other.due.kind
  require one.due.cases == other.due.cases and one.receipt == other.receipt
  require one.due.kept_until == other.due.kept_until and one.confirmed_at == other.confirmed_at
  require one.approval == other.approval
  claim row(item, one) == row(item, other)
}
