// Puts the outcome of a measured run into words, for the screen and the reports.
import ./judging_spec
import ./rules { Dilution, Mean, Reading }
import ./runs { Run }
import ./tray
import ./verdicts { Stretch, Verdict }

pub fn verdict_text(verdict: Verdict) -> Str {
  match verdict {
    :passed => "passed"
    :failed => "FAILED"
    :accepted => "accepted"
    :rerun(doubt) => doubt.reason
  }
}

pub fn reading_text(reading: Reading?) -> Text {
  match reading {
    some(:exactly(amount)) => amount.text().without_trailing_zeros()
    some(:less_than(limit)) => "<{limit.text().without_trailing_zeros()}"
    some(:over) => "OVER"
    none => ""
  }
}

// Returns an accepted reading, or the mean that takes its place, multiplied back by its sample's
// dilution.
pub fn result_text(reading: Reading?, dilution: Dilution, mean: Mean? = none) -> Text {
  if mean is some(amount) { return ten_millionths_text(i128(amount.units) * dilution) }
  if reading is some(:exactly(amount)) {
    return ten_millionths_text(i128(amount.units) * 10 * dilution)
  }

  if dilution > 1 {
    panic("a diluted sample is accepted only with an exact reading")
  }

  reading_text(reading)
}

// Writes a number as a reading is written. A result can be too large for a Decimal.
pub fn ten_millionths_text(count: i128) -> Text {
  (sign, size) = if count < 0 { ("-", -count) } else { ("", count) }
  "{sign}{size / 10_000_000}.{Int(size % 10_000_000).zero_pad(7)}".without_trailing_zeros()
}

pub fn tally(judged: [Verdict]) -> Text {
  accepted = judged.count(verdict => verdict is :accepted)
  "{accepted} accepted, {judged.count(verdict => verdict is :rerun(_))} to rerun"
}

// Names the checks that enclose each untrusted part of the run.
pub fn untrusted(run: Run) -> Text {
  spans = joined(verdicts.untrusted_stretches(run.measured(), run.rules))
  if spans.is_empty() { return "Every check passed." }
  names = spans.map(
    span => "{tray.label(span.opening, run.rules)} to {tray.label(span.closing, run.rules)}"
  )
  "Not trusted: {names.join(", ")}."
}

// Joins the stretches that touch.
fn joined(stretches: [Stretch]) -> List<Stretch> {
  proved require every stretch in stretches { stretch.opening < stretch.closing }

  // No good cup is taken in, and no bad one is left out.
  claim every at: Size {
    judging_spec.covers(result, at) == judging_spec.covers(stretches, at)
  }

  claim every i in 1..result.size { result[i - 1].closing != result[i].opening }

  var spans = List<Stretch>()
  for done, stretch in stretches {
    invariant every span in spans { span.opening < span.closing }

    // The spans cover just what the stretches so far do.
    invariant every at: Size {
      judging_spec.covers(spans, at) == judging_spec.covers(stretches[..done], at)
    }

    if edit spans.last() is some(last) and last.closing == stretch.opening {
      last.closing = stretch.closing
    } else {
      spans.push(stretch)
    }
  }

  spans
}
