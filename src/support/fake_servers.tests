// Fakes of the two servers, as API.md describes them.
import json
import time { Date }
import server/scenarios { FakeResponse, PeerRequest, Peers }
import ../records { Case, CaseId, Document, DocumentId, DocumentState, Hold, Item }
import ./planned_hold { PlannedHold }

// Every record that the fakes send has this name in it.
pub const client_name = "Philippa Okonkwo"

const page_size = 3

type Deletion = pending(until: Moment) | failed | done

// A record is sent with this JSON as the field's value, or without the field if that's none.
pub data Slip { item: Item, field: Text, value: Text? }

pub shared type FakeServers {
  cases: Map<Int, Case> = Map(),
  documents: Map<Int, Document> = Map(),
  slips: List<Slip> = [],
  deletions: Map<Int, Deletion> = Map(),
  quarantined_at: Map<Int, Moment> = Map(),
  // Each destruction that was accepted, with its version.
  requests: List<(Item, Int)> = [],

  grace: Duration = 720h,
  deletion_time: Duration = 3s,
  // By server. One that isn't here agrees with the command's clock.
  date_headers: Map<Text, DateHeader> = Map(),
  faults: Set<Fault> = Set(),

  // Staff save these just after the cases are next listed.
  late_changes: (List<Case>, List<Document>, List<Slip>)? = none,
  were_cases_listed: Bool = false,
  // Staff save these just after the call that has this key, such as "GET deletions 10".
  changes_after_call: Map<Text, List<Case>> = Map(),
  // Each of these starts as its call arrives.
  planned_faults: Map<Call, Fault> = Map(),
  // Health checks aren't counted.
  calls: Int = 0,
  planned_hold: PlannedHold? = none,
}

pub type Fault =
  // These three happen once.
  | call_fails
  | answer_is_lost
  // The server gets round to a killed run's request to delete this document.
  | late_request(Int)
  // The rest last until the servers are mended.
  | cases_are_down
  // Neither this document nor its deletion can be read, except in the full list.
  | reads_fail(Int)
  | removed_cases_fail_to_load
  | deletions_fail
  | deleted_documents_stay
  | too_late_to_cancel

type Call = named(Text) | numbered(Int)

pub type DateHeader = ahead_by(Duration) | missing | garbled

pub fn FakeServers.new() -> FakeServers { FakeServers {} }

pub fn FakeServers.in_state(self, state: DocumentState) -> List<Int> {
  @document_ids().filter(id => @documents[id].state == state)
}

pub fn FakeServers.case_ids(self) -> List<Int> { @cases.keys().sorted() }

pub fn FakeServers.document_ids(self) -> List<Int> { @documents.keys().sorted() }

pub fn FakeServers.documents_to_keep(self, today: Date) -> List<Int> {
  @document_ids().filter(id => @must_keep_document(@documents[id], today))
}

pub fn FakeServers.versions(self) -> List<(Item, Int)> {
  @cases.map((_, case) => (Item.case(case.id), case.version))
    + @documents.map((_, document) => (Item.document(document.id), document.version))
}

pub fn FakeServers.take_requests(edit self) -> List<(Item, Int)> { replace(edit @requests, []) }

pub fn FakeServers.set_grace(edit self, grace: Duration) { @grace = grace }

pub fn FakeServers.set_deletion_time(edit self, time: Duration) { @deletion_time = time }

pub fn FakeServers.set_date_header(edit self, server: Str, header: DateHeader) {
  @date_headers[server] = header
}

pub fn FakeServers.put_after_listing(
  edit self,
  cases: [Case] = [],
  documents: [Document] = [],
  slips: [Slip] = [],
) {
  @late_changes = (copy cases, copy documents, copy slips)
  @were_cases_listed = false
}

pub fn FakeServers.put_after_call(edit self, call: Str, cases: [Case]) {
  @changes_after_call[call] = copy cases
}

pub fn FakeServers.start_fault(edit self, fault: Fault) { _ = @faults.add(fault) }

// Starts the fault at the next call that has this key, such as "GET deletions 10".
pub fn FakeServers.start_fault_at(edit self, call: Str, fault: Fault) {
  @planned_faults[:named(call)] = fault
}

// The next call is 1 ahead.
pub fn FakeServers.start_fault_ahead(edit self, calls_ahead: Int, fault: Fault) {
  @planned_faults[:numbered(@calls + calls_ahead)] = fault
}

pub fn FakeServers.mend(edit self) { @faults = Set() }

pub fn FakeServers.plan_hold(edit self, item: Item, calls_ahead: Int) {
  @planned_hold = PlannedHold(item, @calls + calls_ahead)
}

pub fn FakeServers.neglected_deletions(self) -> List<Int> {
  @planned_hold?.neglected_deletions() else panic("a hold was planned")
}

// Someone else deletes the document, and the server has a receipt for it.
pub fn FakeServers.delete_by_hand(edit self, id: Int) {
  _ = @documents.swap_remove(id)
  @deletions[id] = :done
}

pub fn FakeServers.remove_by_hand(edit self, case: Int) { _ = @cases.swap_remove(case) }

// Returns the record as it is now, unless it has gone.
pub fn FakeServers.case(self, id: Int) -> Case? { @cases.get(id) }

pub fn FakeServers.document(self, id: Int) -> Document? { @documents.get(id) }

// Adds records or replaces them, as the charity's staff would, and then makes the slips. Replacing
// a record mends its earlier ones.
pub fn FakeServers.put(
  edit self,
  cases: [Case] = [],
  documents: [Document] = [],
  slips: [Slip] = [],
) {
  for case in cases {
    version = (@cases.get(Int(case.id))?.version else 0) + 1
    @cases[Int(case.id)] = Case { ..case, version }
    @slips.retain(slip => slip.item != :case(case.id))
  }

  for document in documents {
    version = (@documents.get(Int(document.id))?.version else 0) + 1
    @documents[Int(document.id)] = Document { ..document, version }
    @slips.retain(slip => slip.item != :document(document.id))
  }

  for slip in slips {
    @slips.push(slip)
    match slip.item {
      :case(id) => @cases[Int(id)].version += 1
      :document(id) => @documents[Int(id)].version += 1
    }
  }
}

pub FakeServers is Peers {
  fn respond(edit self, request: PeerRequest) -> FakeResponse {
    if request.header("authorization") != "Bearer {request.peer}-token" { return status(401) }

    @finish_deletions(request.at)
    if request.route is not [_, "cases"]
        and @were_cases_listed
        and @late_changes.take() is some((cases, documents, slips)) {
      @put(cases, documents, slips)
    }

    @were_cases_listed = request.route is [_, "cases"]
    if request.route is not [_, "health"] { @start_planned_fault(request) }
    @carry_out_late_requests(request.at)
    if request.route is ["DELETE", "documents", id, "quarantine"]
        and edit @planned_hold is some(hold) {
      hold.note_canceling(number(id))
    }

    does_call_fail = @faults.swap_remove(:call_fails)
    is_answer_lost = @faults.swap_remove(:answer_is_lost)
    if does_call_fail or @is_failing(request) { return status(500) }
    if not is_answer_lost { @show_planned_hold(request) }

    response = match request.route {
      ["GET", "cases"] => page(@cases, request, case => case_json(case, @slips))
      ["GET", "cases", id] => one(@cases.get(number(id)).map(case => case_json(case, @slips)))
      ["GET", "documents", id] => @describe_document(number(id))
      ["PUT", "deletions", id] => @start_deletion(number(id), request)
      ["GET", "deletions", id] => @describe_deletion(number(id))
      ["DELETE", "cases", id] => @remove_case(number(id), request)
      ["GET", "documents"] => page(
        @documents_for(request.query.get("case")),
        request,
        document => document_json(document, @slips),
      )
      ["GET", "health"] => @describe_health(request)
      ["PUT", "documents", id, "quarantine"] => @set_state(number(id), :quarantined, request)
      ["DELETE", "documents", id, "quarantine"] => @set_state(number(id), :active, request)
      else => status(404)
    }

    if @changes_after_call.swap_remove(request.route.join(" ")) is some(cases) { @put(cases) }
    if is_answer_lost { status(500) } else { response }
  }
}

fn FakeServers.start_planned_fault(edit self, request: PeerRequest) {
  @calls += 1
  named = @planned_faults.swap_remove(:named(request.route.join(" ")))
  numbered = @planned_faults.swap_remove(:numbered(@calls))
  if (named else numbered) is some(fault) { @start_fault(fault) }
}

fn FakeServers.carry_out_late_requests(edit self, now: Moment) {
  for fault in @faults.keys() {
    :late_request(id) = fault else continue
    _ = @faults.swap_remove(fault)
    if @documents.get(id)?.state == :quarantined and @documents[id].holds == [] {
      @begin_deleting(id, now)
    }
  }
}

fn FakeServers.is_failing(self, request: PeerRequest) -> Bool {
  if request.peer == "cases" {
    is_removed = request.route is ["GET", "cases", id] and not @cases.has(number(id))
    return @faults.has(:cases_are_down) or (is_removed and @faults.has(:removed_cases_fail_to_load))
  }

  match request.route {
    ["GET", _, id] => @faults.has(:reads_fail(number(id)))
    ["GET", "documents"] if request.query.has("case") =>
      @documents_for(request.query.get("case")).any((id, _) => @faults.has(:reads_fail(id)))
    else => false
  }
}

fn FakeServers.show_planned_hold(edit self, request: PeerRequest) {
  var hold = @planned_hold else return
  if hold.arrives_with(request, @calls) { @place_hold(hold.item) }

  ends_case_list = request.route is [_, "cases"]
    and @cases.all((id, _) => id <= number(request.query.get("after")))
  unwanted =
    @in_state(:deleting).filter(id => @must_keep_document(@documents[id], time.date(request.at)))
  hold.note_answer(request, ends_case_list, unwanted)
  @planned_hold = hold
}

fn FakeServers.place_hold(edit self, item: Item) {
  holds: List<Hold> = [Hold { until: none }]
  match item {
    :case(id) => if @case(Int(id)) is some(case) { @put([Case { ..case, holds }]) }
    :document(id) => if @document(Int(id)) is some(document) {
      @put(documents: [Document { ..document, holds }])
    }
  }
}

fn FakeServers.describe_health(self, request: PeerRequest) -> FakeResponse {
  date = match @date_headers.get(request.peer) else :ahead_by(0s) {
    :ahead_by(lead) => time.format_http(request.at + lead)
    :missing => return status(200)
    :garbled => client_name
  }

  FakeResponse { headers: [("date", date)] }
}

fn FakeServers.set_state(
  edit self,
  id: Int,
  state: DocumentState,
  request: PeerRequest,
) -> FakeResponse {
  edit document = @documents.get(id) else return status(410)
  if not has_version(request, document.version) { return status(412) }
  if document.state is :deleting and @faults.has(:too_late_to_cancel) { return status(409) }

  _ = @deletions.swap_remove(id)
  @quarantined_at[id] = request.at
  document.state = state
  document.version += 1
  @describe_document(id)
}

fn FakeServers.describe_document(self, id: Int) -> FakeResponse {
  one(@documents.get(id).map(document => document_json(document, @slips)))
}

fn FakeServers.start_deletion(edit self, id: Int, request: PeerRequest) -> FakeResponse {
  document = copy @documents.get(id) else return status(202)
  if not has_version(request, document.version) { return status(412) }
  if document.state is :deleting { return status(202) }

  // The rules that must always hold are checked here, at every deletion in every test.
  expect document.state is :quarantined and request.at - @quarantined_at[id] >= @grace
  expect not @must_keep_document(document, time.date(request.at))

  @requests.push((:document(document.id), document.version))
  @begin_deleting(id, request.at)
  status(202)
}

fn FakeServers.begin_deleting(edit self, id: Int, now: Moment) {
  @documents[id].state = :deleting
  @deletions[id] = :pending(now + @deletion_time)
}

fn FakeServers.documents_for(self, case: Str?) -> Map<Int, Document> {
  var documents = copy @documents
  if case is not none {
    documents.retain((_, document) => document.cases.has(CaseId(number(case))))
  }

  documents
}

fn FakeServers.remove_case(edit self, id: Int, request: PeerRequest) -> FakeResponse {
  case = @cases.get(id) else return status(204)
  if not has_version(request, case.version) { return status(412) }

  today = time.date(request.at)
  expect not @must_keep_case(id, today)
  for _, document in @documents_for("{id}") {
    expect document.cases.any(
      other => @cases.has(Int(other)) and @must_keep_case(Int(other), today)
    )
  }

  @requests.push((:case(case.id), case.version))
  _ = @cases.swap_remove(id)
  status(204)
}

fn FakeServers.finish_deletions(edit self, now: Moment) {
  for id, deletion in copy @deletions {
    if not (deletion is :pending(until) and until <= now) { continue }
    if @faults.has(:deletions_fail) {
      @deletions[id] = :failed
      @documents[id].state = :quarantined
    } else {
      @deletions[id] = :done
      if not @faults.has(:deleted_documents_stay) { _ = @documents.swap_remove(id) }
    }
  }
}

fn FakeServers.describe_deletion(self, id: Int) -> FakeResponse {
  deletion = @deletions.get(id) else return status(404)
  body = match deletion {
    :pending(_) => `{"state": "pending"}`
    :failed => `{"state": "failed"}`
    :done => json.object().put("state", "done").put("receipt", 5000 + id).finish()
  }

  FakeResponse { body }
}

// ## The sample rules, worked out without the command's code

fn well_formed<T: Owned>(take field: T?) -> T { field else panic("only a Slip spoils a field") }

fn closing_day(case: Case) -> Date? {
  if case.closed_on is :on(day) { day } else { none }
}

fn is_running(start: Date, years: Int, holds: List<Hold>?, today: Date) -> Bool {
  (start.year + years, start.month, start.day) >= (today.year, today.month, today.day)
    or well_formed(holds).any(hold => (hold.until else today) >= today)
}

fn FakeServers.has_slip(self, item: Item) -> Bool { @slips.any(slip => slip.item == item) }

fn FakeServers.must_keep_case(self, id: Int, today: Date) -> Bool {
  var linked = Set.of([CaseId(id)])
  for _ in 0..@cases.size {
    size_before = linked.size
    for _, case in @cases {
      if linked.has(case.id) or case.linked.any(other => linked.has(other)) {
        linked.extend(case.linked + [case.id])
      }
    }

    if linked.size == size_before { break }
  }

  @cases.any(
    (_, case) => linked.has(case.id)
      and (@has_slip(:case(case.id))
        or case.kind != "housing"
        or is_running(closing_day(case) else today, 6, case.holds, today))
  )
}

fn FakeServers.must_keep_document(self, document: Document, today: Date) -> Bool {
  years = match well_formed(document.kind) {
    "letter" => 0
    "deed" => 12
    else => return true
  }

  @has_slip(:document(document.id))
    or is_running(well_formed(document.created_on), years, document.holds, today)
    or document.cases.any(id => @must_keep_case(Int(id), today))
}

// ## Requests and responses

fn one(record: Text?) -> FakeResponse { FakeResponse { body: record else return status(410) } }

fn has_version(request: PeerRequest, version: Int) -> Bool {
  request.header("if-match") == "\"{version}\""
}

fn status(code: Int) -> FakeResponse { FakeResponse { status: code } }

fn number(text: Str?) -> Int { text?.to_int() else panic("the command sends a number") }

pub fn case_json(case: Case, slips: [Slip] = []) -> Text {
  record_json(:case(case.id), slips, [
    ("id", "{Int(case.id)}"),
    ("version", "{case.version}"),
    ("kind", json.encode(case.kind)),
    ("closed_on", json.encode(closing_day(case))),
    ("linked", json.encode(case.linked.map(id => Int(id)))),
    ("holds", json.encode(case.holds)),
  ])
}

pub fn document_json(document: Document, slips: [Slip] = []) -> Text {
  record_json(:document(document.id), slips, [
    ("id", "{Int(document.id)}"),
    ("version", "{document.version}"),
    ("kind", json.encode(document.kind)),
    ("created_on", json.encode(document.created_on)),
    ("state", json.quote(document.state.name)),
    ("cases", json.encode(document.cases.map(id => Int(id)))),
    ("holds", json.encode(document.holds)),
  ])
}

fn record_json(item: Item, slips: [Slip], fields: [(Text, Text)]) -> Text {
  var members = "\"client\":{json.quote(client_name)}"
  for (name, correct) in fields {
    slip = slips.last_where(slip => slip.item == item and slip.field == name)
    value = if slip is some(made) { made.value else continue } else { correct }
    members.add(",\"{name}\":{value}")
  }

  "\{{members}\}"
}

fn page<T>(records: Map<Int, T>, request: PeerRequest, to_json: fn(T) -> Text) -> FakeResponse {
  after_id = number(request.query.get("after"))
  ids = records.keys().filter(id => id > after_id).sorted()
  items = ids.first_items(page_size).map(id => to_json(records[id]))
  FakeResponse { body: json.object().raw_list("items", items).finish() }
}
