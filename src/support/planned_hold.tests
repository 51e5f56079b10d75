// A hold that the fake servers place in mid-run, just before the command reads its record. It keeps
// track of the pending deletions that the command then ought to cancel.
import server/scenarios { PeerRequest }
import ../records { CaseId, DocumentId, Item }

// A list only counts as read once it has ended.
type Stage = coming | in_record | in_list | known

pub type PlannedHold {
  pub readonly item: Item,
  from_call: Int,
  stage: Stage = :coming,
  to_cancel: Set<Int> = Set(),
  tried_to_cancel: Set<Int> = Set(),
}

pub fn PlannedHold.new(item: Item, from_call: Int) -> PlannedHold {
  PlannedHold { item, from_call }
}

// Returns whether the hold is to be placed now, ahead of the answer to this call.
pub fn PlannedHold.arrives_with(edit self, request: PeerRequest, call: Int) -> Bool {
  if @stage is not :coming or call < @from_call { return false }

  if record_read_by(request) == @item {
    @stage = :in_record
  } else if @item is :case(_)
      and request.route is [_, "cases"]
      and request.query.get("after") == "0" {
    @stage = :in_list
  }

  @stage is not :coming
}

// This is for a call that's answered. `unwanted` are the kept documents that are being deleted.
pub fn PlannedHold.note_answer(
  edit self,
  request: PeerRequest,
  ends_case_list: Bool,
  unwanted: [Int],
) {
  if @stage is :in_record or (@stage is :in_list and ends_case_list) {
    @stage = :known
    @to_cancel.extend(unwanted)
  } else if @stage is :known and record_read_by(request) is some(:document(id)) {
    // A deletion that begins after that can only be known of when its document is read.
    if unwanted.has(Int(id)) { _ = @to_cancel.add(Int(id)) }
  }
}

pub fn PlannedHold.note_canceling(edit self, document: Int) { _ = @tried_to_cancel.add(document) }

// Returns the deletions that the command left alone, though it had read a hold that covers them.
pub fn PlannedHold.neglected_deletions(self) -> List<Int> {
  @to_cancel.difference(@tried_to_cancel).keys()
}

fn record_read_by(request: PeerRequest) -> Item? {
  match request.route {
    ["GET", "cases", id] => :case(CaseId(try id.to_int()))
    ["GET", "documents", id] => :document(DocumentId(try id.to_int()))
    else => none
  }
}
