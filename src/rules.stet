// The lab's rules for laying out a run and for judging its controls.

// A concentration, in whatever unit the lab uses. The range keeps the arithmetic below exact.
pub type Number = Decimal(6)
pub type Amount = Number where -1_000_000_000 <= it <= 1_000_000_000
pub type Limit = Number where 0 < it <= 1_000_000_000

// Half of two Amounts' sum may need one more decimal.
pub type Mean = Decimal(7)

// What the instrument gave for a cup. It writes <N if there was too little to measure, and OVER if
// there was too much. Only a run that has a top takes that as a reading.
pub type Reading = exactly(Amount) | less_than(Limit) | over

pub type Tenths = Decimal(1)
pub type Percent = Tenths where 0 <= it <= 100
pub type Thousandths = Decimal(3)
pub type Rate = Thousandths where 0 <= it <= 100  // This is a percentage too.
pub type Count = Int where it >= 1
pub const max_tray_side = 26  // Each row has a letter.
pub type TraySide = Int where 1 <= it <= max_tray_side
pub const max_dilution = 10_000
pub type Dilution = Int where 1 <= it <= max_dilution
pub const min_step = 2
pub const max_step = 100
pub type DilutionStep = Int where min_step <= it <= max_step

// What's reported for a sample that has a duplicate: its own reading, or the mean of the two.
pub type DuplicateResult = first | mean

// A code has no dash, so an id shows where it ends.
pub type FolderCode = Text where it.size <= 6 and it.bytes.all(c => c is 'A'..='Z' | '0'..='9')

// A hundred percent, in a Percent's units.
const whole = 1000

// What's carried into a cup. So that it's never rounded, it has five more decimals than an Amount.
pub type Trace = i128 where -100_000_000_000_000_000_000 <= it <= 100_000_000_000_000_000_000
const trace_scale = 100_000

pub data Rules {
  samples_between_checks: Count = 10,
  // One sample in this many is measured twice.
  duplicate_every: Count = 10,
  check_value: Limit = 50,
  check_tolerance: Percent = 10,
  blank_limit: Limit = 0.5,
  duplicate_tolerance: Percent = 20,
  rich_from: Limit = 100,
  faint_up_to: Limit = 5,
  tray_rows: TraySide = 6,
  tray_columns: TraySide = 10,
  folder_code: FolderCode = "",
  // The share of soil's reading that's carried into the very next cup.
  carry_over: Rate = 0.1,
  // The most that the instrument can measure, if the lab has said.
  top_of_range: Limit? = none,
  dilution_step: DilutionStep = 10,
  duplicate_result: DuplicateResult = :first,

  // The rest aren't settings. Each is true only in a run that an earlier version recorded, as
  // versions.stet sets out. They're here because lab.json has them among a run's rules.
  accepts_below_zero: Bool = false,
  traces_only_rich: Bool = false,
  averages_after_bad_blank: Bool = false,
}

pub fn Rules.check_summary(self) -> Text {
  tolerance = @check_tolerance.text().without_trailing_zeros()
  "Checks must read {@check_value.text().without_trailing_zeros()} ± {tolerance}%."
}

// Why no run can start with these rules.
pub type LowTop = not_above_check | not_above_faint_step

pub fn LowTop.message(self, rules: Rules) -> Text {
  product = "{rules.faint_up_to.text().without_trailing_zeros()} x {rules.dilution_step}"
  least = match self {
    :not_above_check => "the check value, {rules.check_value.text().without_trailing_zeros()}"
    :not_above_faint_step => "\"Faint up to\" times the dilution step, {product}"
  }

  "The top of range must be above {least}."
}

// With a range of less than a step, a sample could be over it at one dilution and faint at the
// next, and never get a result.
pub fn Rules.low_top(self) -> LowTop? {
  claim (result is not none)
    == (@top_of_range is some(top)
      and top.units <= max(@check_value.units, @faint_up_to.units * @dilution_step))

  top = try @top_of_range
  if top <= @check_value { return :not_above_check }
  if top <= Number(@faint_up_to) * @dilution_step { return :not_above_faint_step }
  none
}

pub fn Rules.is_above_top(self, amount: Amount) -> Bool {
  @top_of_range is some(top) and amount > top
}

// The top may be below the rich limit, and what's over it counts as rich all the same.
pub fn Rules.is_rich(self, amount: Amount) -> Bool { amount >= @rich_from or @is_above_top(amount) }

pub fn Rules.trace_after(self, soil: Amount) -> Trace { i128(soil.units) * @carry_over.units }

// A trace could hide a downward drift, so the check has to pass both with it and without it.
pub fn Rules.passes_check(self, reading: Amount, trace: Trace = 0) -> Bool {
  error = in_trace_units(reading) - in_trace_units(@check_value)
  allowed = @tolerance_of(@check_value)
  error <= allowed and error - trace >= -allowed
}

// The trace is more than the instrument's noise, and more than a check may be out by.
pub fn Rules.is_swamped(self, reading: Amount, trace: Trace) -> Bool {
  trace > in_trace_units(@blank_limit) and trace > @tolerance_of(reading)
}

fn in_trace_units(amount: Amount) -> i128 { i128(amount.units) * trace_scale }

// Returns the check tolerance's share of the amount, in a Trace's units.
fn Rules.tolerance_of(self, amount: Amount) -> i128 {
  i128(amount.units) * @check_tolerance.units * (trace_scale / whole)
}

// A blank far below zero shows a drifting baseline, so it fails too.
pub fn Rules.passes_blank(self, reading: Amount) -> Bool {
  claim result == (-@blank_limit.units <= reading.units <= @blank_limit.units)

  reading.units.abs() <= @blank_limit.units
}

// The tolerance is a share of the pair's mean. Near zero that would be less than the instrument's
// noise, so a difference within the blank limit passes too.
pub fn Rules.passes_duplicate(self, first: Amount, second: Amount) -> Bool {
  spec gap = max(first.units, second.units) - min(first.units, second.units)
  spec twice_mean = (first.units + second.units).abs()
  spec tolerance = @duplicate_tolerance.units  // in thousandths
  claim result == (gap <= @blank_limit.units or gap * 2000 <= twice_mean * tolerance)

  difference = (first.units - second.units).abs()
  difference <= @blank_limit.units
    or 2 * difference * whole <= (first.units + second.units).abs() * @duplicate_tolerance.units
}

test "a control that's exactly at its limit passes" {
  rules = Rules {}
  expect rules.passes_check(45) and not rules.passes_check(44.999999)
  expect rules.passes_check(55) and not rules.passes_check(55.000001)
  expect rules.passes_blank(0.5) and not rules.passes_blank(0.500001)
  expect rules.passes_blank(-0.5) and not rules.passes_blank(-0.500001)
  expect rules.passes_duplicate(90, 110) and not rules.passes_duplicate(110.000001, 90)
  expect rules.passes_duplicate(0.1, 0.6) and not rules.passes_duplicate(0.1, 0.600001)
}

test "the limits are the lab's own" {
  rules = Rules { check_value: 8, check_tolerance: 2.5, blank_limit: 2, duplicate_tolerance: 5 }
  expect rules.passes_check(7.8) and not rules.passes_check(7.799999)
  expect rules.passes_check(8.2) and not rules.passes_check(8.200001)
  expect rules.passes_blank(2) and not rules.passes_blank(2.000001)
  expect rules.passes_blank(-2) and not rules.passes_blank(-2.000001)
  expect rules.passes_duplicate(195, 205) and not rules.passes_duplicate(195, 205.000001)
  expect rules.passes_duplicate(1, 3) and not rules.passes_duplicate(1, 3.000001)
}

test "a top has to be above the check value, and above a step from faint" {
  expect Rules { check_value: 1_000_000_000, faint_up_to: 1_000_000_000 }.low_top() is none
  expect Rules { top_of_range: 50, dilution_step: 2 }.low_top() == :not_above_check
  expect Rules { top_of_range: 50.000001, dilution_step: 2 }.low_top() is none
  expect Rules { top_of_range: 500, dilution_step: 100 }.low_top() == :not_above_faint_step
  expect Rules { top_of_range: 500.000001, dilution_step: 100 }.low_top() is none
  expect Rules {
    top_of_range: 1_000_000_000,
    faint_up_to: 1_000_000_000,
    dilution_step: 100,
  }.low_top() == :not_above_faint_step
}

test "no reading is too large to judge" (rules: Rules, first: Amount, second: Amount) {
  trace = rules.trace_after(second)
  _ = (rules.passes_check(first, trace), rules.is_swamped(first, trace), rules.passes_blank(first))
  expect rules.passes_duplicate(first, second) == rules.passes_duplicate(second, first)
}
