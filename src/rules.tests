import ./samples { date }

test "a period is read in months or years, or is forever" {
  expect Period.read("6 years") == :months(72)
  expect Period.read("1 month") == :months(1)
  expect Period.read("0 years") == :months(0)
  expect Period.read("forever") == :forever
}

test "a period keeps its spelling" {
  spelling = each("6 years", "06 year", "72 months")
  period = SpelledPeriod.read(spelling) else panic("that's a period")
  expect period.length == :months(72) and "{period}" == spelling
}

test "anything else isn't a period" {
  text = each("", "6", "-1 years", "1.5 years", "6 yrs", "6 years ", "9223372036854775807 years")
  expect Period.read(text) is none
}

test "a period ends on its anniversary, or on the last day of a shorter month" {
  expect Period.months(72).last_day(date("2020-05-17")) == date("2026-05-17")
  expect Period.months(12).last_day(date("2020-02-29")) == date("2021-02-28")
  expect Period.months(12).last_day(date("9999-01-01")) is none
  expect Period.months(1 << 55).last_day(date("2020-01-01")) is none
}

test "rules with a missing, misspelled or repeated name are refused" {
  expect parse(`{"grace_days": 30, "cases": {"debt": "6 years"}, "documents": {}}`).grace() == 720h

  source = each(
    `{"cases": {}, "documents": {}}`,
    `{"grace_days": -1, "cases": {}, "documents": {}}`,
    `{"grace_days": 30, "cases": {}, "documents": {}, "case": {}}`,
    `{"grace_days": 30, "cases": {"debt": "forever", "debt": "1 year"}, "documents": {}}`,
  )
  expect parse(source) fails json.Error { .. }
}

test "approvers may be left out, but an empty list or name is refused" {
  start = `{"grace_days": 30, "cases": {}, "documents": {}`
  expect parse(start + `}`).approvers is none
  expect parse(start + `, "approvers": ["director"]}`).approvers is some(["director"])

  approvers = each("[]", `[""]`, `["director", ""]`, "null", `"director"`)
  expect parse(start + `, "approvers": ` + approvers + `}`) fails json.Error { .. }
}
