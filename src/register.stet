// The disposal register as people read it. Its only text is a kind, and nothing is due unless its
// kind is a name in the charity's rules. The rest is numbers and dates.
import csv
import ./ledger { Ledger }

pub fn to_csv(ledger: Ledger) -> Text {
  var writer = csv.Writer.for_people(',')
  writer.write_row(["record", "id", "kind", "cases", "kept_until", "confirmed_gone_at", "receipt"])
  for item, entry in ledger.register {
    (record, id) = match item {
      :case(id) => ("case", Int(id))
      :document(id) => ("document", Int(id))
    }

    writer.write_row([
      record,
      "{id}",
      entry.due.kind,
      entry.due.cases.map(case => "{Int(case)}").join(" "),
      "{entry.due.kept_until}",
      "{entry.confirmed_at}",
      entry.receipt.map(number => "{number}") else "",
    ])
  }

  writer.take_text()
}
