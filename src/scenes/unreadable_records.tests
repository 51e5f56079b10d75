// A record that can't be read is kept, and the others go ahead.
import json
import tasks
import server/scenarios { CommandResult, Peers, count_files_containing }
import ../main { disposal, printed, with_records }
import ../records { CaseId, DocumentId, Item }
import ../samples { expired_case, held, letter, today }
import ../support/commands { pass_grace_period }
import ../support/fake_servers { FakeServers, Slip, client_name }
import ../support/register_rows { records_in_register, registered }
import ../support/rule_changes { drop_grace_period }
import ../support/stories { Stage, run_with_changes }

with scenarios, Peers = FakeServers.new()

fn case_slip(id: Int, field: Str, value: Text?) -> Slip {
  Slip { item: :case(CaseId(id)), field, value }
}

fn document_slip(id: Int, field: Str, value: Text?) -> Slip {
  Slip { item: :document(DocumentId(id)), field, value }
}

// Whatever can be wrong with a field, as JSON. Many of them have a client's name in them.
fn bad_values(field: Str) -> List<Text?> {
  name = json.quote(client_name)
  too_deep = "[".repeat(300) + name + "]".repeat(300)
  wrong_types: List<Text?> = ["7", "1e999", "true", "[{name}]", "\{{name}: 1\}", too_deep]
  bad_dates: List<Text?> = [name, `""`, `"2015-02-30"`, `"2015-1-15"`, `"2015-01-15T09:00:00Z"`]
  particular: List<Text?> = match field {
    "kind" => [none, "null", `"housing", "kind": "letter"`]
    "closed_on" => bad_dates + [`null, "closed_on": "2015-01-15"`]
    "created_on" => bad_dates + [none, "null"]
    "holds" => [none, "null", name, "[null]", `[{"until": null}], "holds": []`]
      + (bad_dates + wrong_types).map(until => until.map(value => "[\{\"until\": {value}\}]"))
    "state" => [none, "null", name]
    else => [none, "null", name, "1.5", "[null]"]
  }

  particular + wrong_types.filter(value => value != "7" or (field != "id" and field != "version"))
}

type Place = Int where 0 <= it <= 3
type FieldPlace = Int where 0 <= it <= 2
data DrawnSlip { is_case: Bool, record: Place, field: FieldPlace, value: u8 }
type DrawnSlips = List<DrawnSlip> where 1 <= it.size <= 4

fn fields_of(item: Item) -> List<Text> {
  ["kind", if item is :case(_) { "closed_on" } else { "created_on" }, "holds"]
}

fn DrawnSlip.slip(self) -> Slip {
  item: Item = if @is_case {
    :case(CaseId(1 + @record))
  } else {
    :document(DocumentId(10 + @record))
  }

  field = fields_of(item)[@field]
  values = bad_values(field)
  Slip { item, field, value: values[Int(@value) % values.size] }
}

test "an impossible date in one case doesn't stop a hold on another from working" {
  ids = [1, 2, 3]
  with_records(ids.map(id => expired_case(id)), ids.map(id => letter(10 * id, [id])), () => {
    pass_grace_period()
    Peers.set_deletion_time(2m)
    _ = disposal("--wait 0s run")
    Peers.put([held(expired_case(1))], slips: [case_slip(2, "closed_on", `"2015-02-30"`)])

    result = disposal("run")
    expect result.stderr == "disposal: case 2: kept, because its closed_on can't be read\n"
    expect result.exit_code == 1 and Peers.in_state(:active) == [10, 20]
    expect records_in_register() == ["document", "case"]
    expect registered("document") == ["document 30"] and registered("case") == ["case 3"]
  })
}

test "a hold that can't be read keeps the linked cases and shared documents, and isn't shown" {
  cases = [expired_case(1, linked: [2]), expired_case(2, linked: [1]), expired_case(3)]
  with_records(cases, [letter(10, [2]), letter(11, [1, 3]), letter(12, [3])], () => {
    drop_grace_period()
    Peers.put(slips: [case_slip(1, "holds", `[{"until": "ask the solicitor"}]`)])

    result = disposal("run")
    expect result.exit_code == 1 and Peers.case_ids() == [1, 2]
    expect Peers.document_ids() == [10, 11] and Peers.in_state(:active) == [10, 11]
    expect not (result.stdout + result.stderr).contains("ask the solicitor")
    expect count_files_containing("ask the solicitor") == 0
  })
}

test "a document without its holds keeps its case until it's mended" {
  with_records([expired_case(1)], [letter(10, [1]), letter(11, [1])], () => {
    drop_grace_period()
    Peers.put(slips: [document_slip(10, "holds", none)])

    planned = disposal("plan")
    expect planned.exit_code == 0
    expect planned.stdout.lines().has("document 10: keep indefinitely (its holds can't be read)")
    expect disposal("run").exit_code == 1
    expect Peers.case_ids() == [1] and Peers.document_ids() == [10]

    Peers.put(documents: [letter(10, [1])])
    expect disposal("run").exit_code == 0
    expect Peers.case_ids() == [] and Peers.document_ids() == []
  })
}

test "a case that becomes unreadable while a run polls gets its document back" {
  with_records([expired_case(1)], [letter(10, [1])], () => {
    drop_grace_period()
    Peers.set_deletion_time(2h)
    _ = tasks.all(
      () => disposal("run"),
      () => {
        _ = tasks.sleep(10s)
        expect Peers.in_state(:deleting) == [10]
        Peers.put(slips: [case_slip(1, "kind", "null"), case_slip(1, "holds", `"yes"`)])
      },
    )
    expect Peers.in_state(:active) == [10]
    expect disposal("run") == CommandResult {
      exit_code: 1,
      stderr: "disposal: case 1: kept, because its kind can't be read\n",
    }
  })
}

test "a case whose links can't be read stops everything, and is named" {
  with_records([expired_case(1), expired_case(7)], [letter(10, [1])], () => {
    drop_grace_period()
    Peers.put(slips: [case_slip(7, "linked", `"x"`)])
    result = disposal(each("run", "plan"))
    expect result.exit_code == 3 and result.stderr.contains("case 7")
    expect Peers.in_state(:active) == [10]
  })
}

test "plan names the field, whatever is wrong with it" {
  item = each(Item.case(CaseId(1)), Item.document(DocumentId(10)))
  field = each(fields_of(item))
  with_records([expired_case(1)], [letter(10, [1])], () => {
    for value in bad_values(field) {
      Peers.put(slips: [Slip { item, field, value }])
      expect disposal("plan").stdout
        .contains("{item}: keep indefinitely (its {field} can't be read)\n")
    }
  })
}

test "a field that may be null may be left out" {
  with_records([expired_case(1), expired_case(2)], [], () => {
    Peers.put(slips: [case_slip(1, "closed_on", none), case_slip(2, "holds", `[{}]`)])
    expect disposal("plan")
      == printed(["case 1: keep indefinitely (still open)", "case 2: keep indefinitely (hold)"])
  })
}

test "whenever records can't be read, they keep just what a hold would, and other holds work" (
  drawn: DrawnSlips,
  on_hold: Place?,
  stage: Stage,
) {
  set_time_limit(120s)
  cases = [
    expired_case(1, linked: [2]),
    expired_case(2, linked: [1]),
    expired_case(3),
    expired_case(4),
  ]
  documents = [letter(10, [1]), letter(11, [2, 3]), letter(12, [3]), letter(13, [4])]
  slips = drawn.map(one => one.slip())
  reports = Set.of(slips.map(slip => slip.item)).map(item => {
    field = fields_of(item)
      .first_where(name => slips.any(slip => slip.item == item and slip.field == name))
    "disposal: {item}: kept, because its {field else panic("it has a slip")} can't be read"
  })

  with_records(cases, documents, () => {
    first = run_with_changes(stage, if on_hold is some(at) { [held(cases[at])] } else { [] }, slips)
    expect first.exit_code <= 1 and not (first.stdout + first.stderr).contains(client_name)

    pass_grace_period()
    last = disposal("run")
    expect last.exit_code == 1
      and last.stderr.lines().map(line => "{line}").sorted() == reports.sorted()
    expect count_files_containing(client_name) == 0

    // The documents that have gone are put back, so that the fakes can say which had to be kept.
    (left, active) = (Peers.document_ids(), Peers.in_state(:active))
    Peers.put(documents: documents.filter(document => not left.has(Int(document.id))))
    expect left == Peers.documents_to_keep(today()) and active == left
  })
}

test "a record that leaves no telling what it protects stops everything, and is named if it can be" (
  is_case: Bool,
  field_at: u8,
  value_at: u8,
) {
  set_time_limit(120s)
  (item, fields): (Item, List<Text>) = if is_case {
    (:case(CaseId(7)), ["id", "version", "linked"])
  } else {
    (:document(DocumentId(70)), ["id", "version", "state", "cases"])
  }

  field = fields[Int(field_at) % fields.size]
  values = bad_values(field)
  with_records([expired_case(1), expired_case(7)], [letter(10, [1]), letter(70, [7])], () => {
    Peers.put(slips: [Slip { item, field, value: values[Int(value_at) % values.size] }])
    result = disposal(each("run", "plan"))
    expect result.exit_code == 3 and result.stdout == "" and Peers.in_state(:active) == [10, 70]
    expect result.stderr.contains("{item}") == (field != "id")
    expect result.stderr.contains(field) and not result.stderr.contains(client_name)
  })
}
