// The charity's own rules for how long each kind of case and document is kept.
import json { Json }
import time { Date }
import ./records { Kind }

pub type Period = months(Size) | forever

fn Period.read(text: Str) -> Period? {
  if text == "forever" { return :forever }
  (digits, some(unit)) = text.cut(' ') else return none
  count = try digits.parse_digits(10)
  match unit {
    "month" | "months" => :months(try Size.of(count))
    "year" | "years" => :months(try Size.of(try count.checked_mul(12)))
    else => none
  }
}

// Returns the last day of a period that runs from `start`, or none if it never ends. One that ends
// beyond the calendar never does.
pub fn Period.last_day(self, start: Date) -> Date? {
  match self {
    :months(count) => start.plus_months(count)
    :forever => none
  }
}

// A period as rules.json spells it, which is how an approver is shown it.
pub data SpelledPeriod { length: Period, spelling: Text }

pub SpelledPeriod is Shown {
  fn text(self) -> Text { @spelling }
}

pub SpelledPeriod is FromText {
  misfit = `must be a period such as "6 years", "18 months" or "forever"`

  fn read(text: Str) -> SpelledPeriod? {
    SpelledPeriod { length: try Period.read(text), spelling: text }
  }
}

type Name = Text where not it.is_empty(), "can't be empty"
type Approvers = List<Name> where not it.is_empty(), "can't be empty"

pub data Rules {
  grace_days: u16,
  cases: Map<Text, SpelledPeriod>,      // by kind, from the day that the case closed
  documents: Map<Text, SpelledPeriod>,  // by kind, from the day that the document was created
  approvers: Approvers?,                // without them, a run needs no approval
}

// A null is refused, since it would turn approval off while the key seemed to ask for it.
pub Rules is Json { null_is_none = false }

pub fn Rules.grace(self) -> Duration { 24h * Int(@grace_days) }

pub fn Rules.period(self, kind: Kind) -> read SpelledPeriod? {
  match kind {
    :case(name) => @cases.get(name)
    :document(name) => @documents.get(name)
  }
}

pub fn Rules.is_approver(self, name: Str) -> Bool {
  @approvers is some(approvers) and approvers.any(approver => approver == name)
}

// A misspelled or repeated name is refused, since skipping a rule could shorten a period.
pub fn parse(source: [u8]) -> Rules { json.decode_strict<Rules>(source) }
