import ./helpers { soils }
import ./rules { Amount, Limit, Number }

// Returns the line for a run of six stretches, whose seven checks are in column 1 of rows A to G.
// Each letter is a check's reading: + is good, - is bad and ? is unread.
fn line_for(checks: Str) -> Text {
  rules = Rules { samples_between_checks: 1, tray_rows: 7, tray_columns: 3 }
  var run = Run.new(1, Moment.epoch(), rules, soils("ooooo"))
  run.record(List.filled_by(run.cups.size, at => match checks[at / 3] {
    '+' => some(Reading.exactly(50))
    '-' => some(Reading.exactly(70))
    else => none
  }))

  untrusted(run)
}

test line_for {
  "+++++++" => "Every check passed."
  "-++++++" => "Not trusted: T1-A1 to T1-B1."
  "++++++?" => "Not trusted: T1-F1 to T1-G1."
  "+-+-+++" => "Not trusted: T1-A1 to T1-E1."
  "+-++-++" => "Not trusted: T1-A1 to T1-C1, T1-D1 to T1-F1."
  "-++?++-" => "Not trusted: T1-A1 to T1-B1, T1-C1 to T1-E1, T1-F1 to T1-G1."
  "-------" => "Not trusted: T1-A1 to T1-G1."
}

test "a reading is written exactly" (amount: Amount, limit: Limit) {
  expect Number.read(reading_text(:exactly(amount))) is some(number)
    and number.units == amount.units
  expect reading_text(:less_than(limit)) == "<" + reading_text(:exactly(limit))
}

fn result_text(basis: Basis, dilution: Dilution) -> Text { SampleResult { basis, dilution }.text() }

test "a result is written exactly, however large" {
  expect result_text(:own(:exactly(123.4567)), 10) == "1234.567"
  expect result_text(:own(:exactly(0.25)), 400) == "100"
  expect result_text(:own(:exactly(999_999_999.999999)), 10_000) == "9999999999999.99"
  expect result_text(:own(:exactly(999_999_999.999999)), 9999) == "9998999999999.990001"
  expect result_text(:own(:exactly(1_000_000_000)), 10_000) == "10000000000000"
}

test "an undiluted result is written just as its reading is" (reading: Reading) {
  expect result_text(:own(reading), 1) == reading_text(reading)
}

test "a result is the reading added up once for each time that it was diluted" (
  amount: Amount,
  dilution: Dilution,
) {
  var total = i128(0)
  for _ in 0..dilution { total += amount.units }
  (whole, fraction) = result_text(:own(:exactly(amount)), dilution).cut('.')
  digits = whole.trim_prefix("-") + (fraction else "").pad_end(6, '0')
  expect digits == "{total}".trim_prefix("-").pad_start(7, '0')
  expect whole.starts_with("-") == (total < 0)
}

test "a mean of two equal readings is written just as one of them is" (
  amount: Amount,
  dilution: Dilution,
) {
  mean = Mean.units(amount.units * 10)
  expect result_text(:mean(mean), dilution) == result_text(:own(:exactly(amount)), dilution)
}

test "a mean is written exactly" (mean: Mean) {
  expect Mean.read(result_text(:mean(mean), 1)) == mean
}
