import ./helpers { soils }
import ./rules { Amount, Limit, Number, Rules }

// Returns the line for a run of six stretches, whose seven checks are in column 1 of rows A to G.
// Each letter is a check's reading: + is good, - is bad and ? is unread.
fn line_for(checks: Str) -> Text {
  rules = Rules { samples_between_checks: 1, tray_rows: 7, tray_columns: 3 }
  var run = Run.new(1, Moment.epoch(), rules, soils("ooooo"))
  run.record(List.filled_by(run.cups.size, at => match checks[at / 3] {
    '+' => some(Reading.exactly(50))
    '-' => some(Reading.exactly(70))
    else => none
  }))

  untrusted(run)
}

test line_for {
  "+++++++" => "Every check passed."
  "-++++++" => "Not trusted: T1-A1 to T1-B1."
  "++++++?" => "Not trusted: T1-F1 to T1-G1."
  "+-+-+++" => "Not trusted: T1-A1 to T1-E1."
  "+-++-++" => "Not trusted: T1-A1 to T1-C1, T1-D1 to T1-F1."
  "-++?++-" => "Not trusted: T1-A1 to T1-B1, T1-C1 to T1-E1, T1-F1 to T1-G1."
  "-------" => "Not trusted: T1-A1 to T1-G1."
}

test "a reading is written exactly" (amount: Amount, limit: Limit) {
  expect Number.read(reading_text(:exactly(amount))) is some(number)
    and number.units == amount.units
  expect reading_text(:less_than(limit)) == "<" + reading_text(:exactly(limit))
}
