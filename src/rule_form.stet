// The lab's rules, and a sample's dilution, as a person reads and types them.
import unicode
import ./rules {
  Dilution, DuplicateResult, FolderCode, Limit, Number, Percent, Rate, Rules, Tenths, Thousandths,
  max_dilution, max_step, max_tray_side, min_step,
}

pub table Rule           | title: Str               | meaning: Str {
  samples_between_checks | "Samples between checks" | "The most in one stretch, counting duplicates"
  duplicate_every        | "Duplicate every"        | "One sample in this many is measured twice"
  check_value            | "Check value"            | "The check's known concentration"
  check_tolerance        | "Check tolerance %"      | "How far from that a check may read"
  blank_limit            | "Blank limit"            | "How far from zero a blank may read"
  duplicate_tolerance    | "Duplicate tolerance %"  | "How far apart a pair may be, of its mean"
  rich_from              | "Rich from"              | "A reading this high may leave a trace"
  faint_up_to            | "Faint up to"            | "A reading this low is spoiled by a trace"
  tray_rows              | "Tray rows"              | "Lettered from A"
  tray_columns           | "Tray columns"           | "Numbered from 1"
  folder_code            | "Folder code"            | "Tells this folder's ids from another's"
  carry_over             | "Carry-over %"           | "How much of soil's reading the next cup gets"
  top_of_range           | "Top of range"           | "The most that the instrument can measure"
  dilution_step          | "Dilution step"          | "The factor by which a rerun's dilution moves"
  duplicate_result       | "Duplicate result"       | "Whether a pair gives its first or its mean"
}

// An empty entry doesn't clear a rule, since that's what its form holds when it opens.
pub const clearing_entry = "-"

pub fn Rule.can_be_cleared(self) -> Bool { self is :folder_code | :top_of_range }

pub data Invalid { message: Text }

pub fn value(current: Rules, rule: Rule) -> Text {
  match rule {
    :samples_between_checks => "{current.samples_between_checks}"
    :duplicate_every => "{current.duplicate_every}"
    :check_value => current.check_value.text().without_trailing_zeros()
    :check_tolerance => current.check_tolerance.text().without_trailing_zeros()
    :blank_limit => current.blank_limit.text().without_trailing_zeros()
    :duplicate_tolerance => current.duplicate_tolerance.text().without_trailing_zeros()
    :rich_from => current.rich_from.text().without_trailing_zeros()
    :faint_up_to => current.faint_up_to.text().without_trailing_zeros()
    :tray_rows => "{current.tray_rows}"
    :tray_columns => "{current.tray_columns}"
    :folder_code => current.folder_code
    :carry_over => current.carry_over.text().without_trailing_zeros()
    :top_of_range => current.top_of_range?.text().without_trailing_zeros() else ""
    :dilution_step => "{current.dilution_step}"
    :duplicate_result => current.duplicate_result.name
  }
}

pub fn set(edit current: Rules, rule: Rule, typed: Str) {
  // No rule changes unless something was typed, and taken.
  claim if unicode.trim(typed).is_empty() { fails }
  claim if fails { current == old current }

  text = unicode.trim(typed)
  match rule {
    :samples_between_checks => current.samples_between_checks = parse_whole(text, 1)
    :duplicate_every => current.duplicate_every = parse_whole(text, 1)
    :check_value => current.check_value = parse_limit(text)
    :check_tolerance => current.check_tolerance = parse_percent(text)
    :blank_limit => current.blank_limit = parse_limit(text)
    :duplicate_tolerance => current.duplicate_tolerance = parse_percent(text)
    :rich_from => current.rich_from = parse_limit(text)
    :faint_up_to => current.faint_up_to = parse_limit(text)
    :tray_rows => current.tray_rows = parse_whole(text, 1, max_tray_side)
    :tray_columns => current.tray_columns = parse_whole(text, 1, max_tray_side)
    :folder_code => current.folder_code = parse_code(text)
    :carry_over => current.carry_over = parse_rate(text)
    :top_of_range => current.top_of_range = if text == clearing_entry {
      none
    } else {
      parse_limit(text)
    }
    :dilution_step => current.dilution_step = parse_whole(text, min_step, max_step)
    :duplicate_result => current.duplicate_result = parse_duplicate_result(text)
  }
}

pub fn parse_dilution(typed: Str) -> Dilution { parse_whole(unicode.trim(typed), 1, max_dilution) }

fn parse_whole(text: Str, least: Int, most: Int? = none) -> Int {
  claim if succeeds {
    least <= result and if most is some(limit) { result <= limit }
  }

  if text.to_int() is some(number) and least <= number <= (most else Int.max_value()) {
    return number
  }

  range = if most is some(limit) { " from {least} to {limit}" } else { ", {least} or more" }
  fail Invalid { message: "Type a whole number{range}." }
}

fn parse_limit(text: Str) -> Limit {
  if Number.read(text) is some(number) and Limit.of(number) is some(limit) { return limit }
  fail Invalid { message: "Type a number above 0, up to a billion, with at most 6 decimals." }
}

fn parse_percent(text: Str) -> Percent {
  if Tenths.read(text) is some(number) and Percent.of(number) is some(percent) { return percent }
  fail Invalid { message: "Type a number from 0 to 100, with at most 1 decimal." }
}

fn parse_rate(text: Str) -> Rate {
  if Thousandths.read(text) is some(number) and Rate.of(number) is some(rate) { return rate }
  fail Invalid { message: "Type a number from 0 to 100, with at most 3 decimals." }
}

fn parse_code(text: Str) -> FolderCode {
  if text == clearing_entry { return "" }
  if not text.is_empty() and FolderCode.of(text.upper_ascii()) is some(code) { return code }
  fail Invalid { message: "Type up to six letters A to Z or digits." }
}

fn parse_duplicate_result(text: Str) -> DuplicateResult {
  DuplicateResult.from_name(text.lower_ascii()) else fail Invalid { message: "Type first or mean." }
}

test "each rule sets its own value, and no other" {
  rule = each(Rule.all)
  var changed = Rules {}
  typed = if rule is :duplicate_result { "mean" } else { "7" }
  set(edit changed, rule, " {typed} ")
  for other in Rule.all {
    expect value(changed, other) == if other == rule { typed } else { value(Rules {}, other) }
  }
}

test "a value that's out of range is refused" {
  var changed = Rules {}
  number = each(Rule.all.filter(rule => rule is not :folder_code))
  expect set(edit changed, number, each("-1", "ten", "0.0000001", "")) fails Invalid { .. }
  if number is not :top_of_range { expect set(edit changed, number, "-") fails Invalid { .. } }
  expect set(edit changed, :samples_between_checks, "0") fails Invalid { .. }
  expect set(edit changed, :check_value, "0") fails Invalid { .. }
  expect set(edit changed, :check_tolerance, "100.1") fails Invalid { .. }
  expect set(edit changed, :tray_rows, "27") fails Invalid { .. }
  expect changed == Rules {}
}

test "a whole number is refused with its range" {
  var changed = Rules {}
  (rule, typed, message): (Rule, Text, Text) = each(
    (:duplicate_every, "0", "Type a whole number, 1 or more."),
    (:tray_columns, "27", "Type a whole number from 1 to 26."),
    (:dilution_step, "1", "Type a whole number from 2 to 100."),
  )
  expect set(edit changed, rule, typed) fails Invalid { message: refusal } and refusal == message
  expect parse_dilution("10001") fails Invalid { message: "Type a whole number from 1 to 10000." }
}

test "whatever is typed, a rule loses its value only to a dash" (other: Text) {
  var changed = Rules { folder_code: "ZN", top_of_range: 500 }
  (rule, typed) = (each(Rule.all), each("", "  ", "\u{a0}", " - ", other))
  set(edit changed, rule, typed) catch _ {}
  expect value(changed, rule).is_empty()
    == (rule is :folder_code | :top_of_range and unicode.trim(typed) == "-")
}

test "a code is up to six letters or digits, in capitals, and may be cleared" {
  var changed = Rules {}
  set(edit changed, :folder_code, " zinc09 ")
  wrong = each("Z-N", "ZINCTOT", "Z N", "é", "-1", "0.0000001")
  expect set(edit changed, :folder_code, wrong) fails Invalid { .. }
  expect changed.folder_code == "ZINC09"
  set(edit changed, :folder_code, "-")
  expect changed == Rules {}
}

test "the carry-over rate is from 0 to 100, with up to three decimals" {
  var changed = Rules {}
  expect set(edit changed, :carry_over, each("100.001", "0.0005")) fails Invalid { .. }
  expect value(changed, :carry_over) == "0.1"
  typed = each("0", "0.001", "99.999", "100")
  set(edit changed, :carry_over, typed)
  expect value(changed, :carry_over) == typed
}

test "the top is above 0 and may be cleared, and the step is a whole number from 2 to 100" {
  var changed = Rules {}
  expect value(changed, :top_of_range) == "" and value(changed, :dilution_step) == "10"
  set(edit changed, :top_of_range, "500.5")
  expect set(edit changed, :top_of_range, "0") fails Invalid { .. }
  expect set(edit changed, :dilution_step, each("1", "101", "2.5")) fails Invalid { .. }
  expect changed == Rules { top_of_range: 500.5 }
  set(edit changed, :top_of_range, " - ")
  expect changed == Rules {}
  typed = each("2", "100")
  set(edit changed, :dilution_step, typed)
  expect value(changed, :dilution_step) == typed
}

test "the duplicate result is first or mean, in any case of letters" {
  var changed = Rules {}
  expect value(changed, :duplicate_result) == "first"
  set(edit changed, :duplicate_result, each("mean", "MEAN", "Mean"))
  wrong = each("median", "", "m", "means", "first mean")
  expect set(edit changed, :duplicate_result, wrong) fails Invalid { .. }
  expect changed == Rules { duplicate_result: :mean }
  set(edit changed, :duplicate_result, "fIRST")
  expect changed == Rules {}
}
