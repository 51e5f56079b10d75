import ./records { DocumentId }
import ./samples { date }

const item = Item.document(DocumentId(10))

fn due() -> Due {
  Due { version: 2, kind: "letter", cases: [], kept_until: date("2026-01-15") }
}

fn day(number: Int) -> Moment { Moment.epoch() + 24h * number }

test "a grace period goes on while nothing changes, and starts again when something does" {
  var ledger = Ledger()
  expect ledger.start_grace(item, due(), day(1))
  expect not ledger.start_grace(item, due(), day(2))
  expect ledger.watches[item].since == day(1)

  changed = each(Due { ..due(), version: 3 }, Due { ..due(), kept_until: date("2026-06-01") })
  expect ledger.start_grace(item, changed, day(3))
  expect ledger.watches[item].since == day(3)
}

test "a grace period that was stopped starts again from the beginning" {
  var ledger = Ledger()
  _ = ledger.start_grace(item, due(), day(1))
  ledger.stop_grace(item)
  expect ledger.watches[item].since is none
  expect ledger.start_grace(item, due(), day(9))
  expect ledger.watches[item].since == day(9)
}

test "a grace period that began in the future starts again, so that it can end" {
  var ledger = Ledger()
  _ = ledger.start_grace(item, due(), day(9_000))
  expect ledger.start_grace(item, due(), day(2))
  expect ledger.watches[item].since == day(2)
  expect ledger.is_grace_over(item, due().version, 720h, day(32))
}

test "a watch is forgotten only once the record has a later version" {
  var ledger = Ledger()
  _ = ledger.start_grace(item, due(), day(1))
  ledger.forget(item, version: each(1, 2))
  expect ledger.watches[item] == Watch { due: due(), since: none }

  ledger.forget(item, version: 3)
  expect ledger.watches.is_empty()
}

test "a ledger from before deletions were marked as unchecked still reads" {
  expect json.decode_saved<Ledger>(`{"watches":[],"register":[]}`) == Ledger()
}

test "a watch from before later starts were kept still reads" {
  saved = `{"watches":[[{"document":10},{"due":{"version":2,"kind":"letter","cases":[],`
    + `"kept_until":"2026-01-15"},"since":"1970-01-02T00:00:00Z"}]],"register":[]}`
  expect json.decode_saved<Ledger>(saved).watches[item] == Watch { due: due(), since: day(1) }
}

test "recording a deletion again leaves its first entry" {
  var ledger = Ledger()
  for number in 1..=2 {
    _ = ledger.start_grace(item, due(), day(number))
    ledger.record_deletion(item, number, day(number))
  }

  expect ledger.watches.is_empty()
  expect ledger.register.values() == [Entry { due: due(), confirmed_at: day(1), receipt: 1 }]
}

test "a grace period's end is when it's next over, however the clock was put back" (
  starts: List<u8>,
  now: u8,
) {
  var ledger = Ledger()
  for start in starts { _ = ledger.start_grace(item, due(), day(start)) }
  end = ledger.watches.get(item)?.grace_end(720h, day(now)) else return

  var first = Int(now)
  while not ledger.is_grace_over(item, due().version, 720h, day(first)) { first += 1 }
  expect max(end, day(now)) == day(first)
}
