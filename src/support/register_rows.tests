// Reads the register back, as a person would.
import server/scenarios { read_file }

// The cells that the tests look at.
pub data Row {
  record: Text,
  id: Text,
  kept_until: Text,
  proposal: Text,
  approved_by: Text,
  approved_at: Text,
}

pub fn register_rows() -> List<Row> {
  text = read_file("office/register.csv") else panic("every run leaves a register")
  text.lines()[1..].map(line => {
    [record, id, _, _, kept_until, _, _, proposal, approved_by, approved_at] =
      line.split(',').list() else panic("a row has ten cells")
    Row { record, id, kept_until, proposal, approved_by, approved_at }
  })
}

// The rows of one sort of record, as in "document 10".
pub fn registered(record: Str) -> List<Text> {
  register_rows().filter(row => row.record == record).map(row => "{row.record} {row.id}")
}

// The first column, in order.
pub fn records_in_register() -> List<Text> { register_rows().map(row => row.record) }

// Each row with its approval, as in "document 10: 1,director".
pub fn approvals_in_register() -> List<Text> {
  register_rows().map(row => "{row.record} {row.id}: {row.proposal},{row.approved_by}")
}

// Each row with its date and proposal, as in "case 1: 2026-06-30,1".
pub fn dates_in_register() -> List<Text> {
  register_rows().map(row => "{row.record} {row.id}: {row.kept_until},{row.proposal}")
}
