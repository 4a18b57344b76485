// The outcome of a measured run, and its words, which the screen and the reports share.
import ./judging_spec
import ./means
import ./rules { Dilution, Mean, Reading, Rules }
import ./runs { Run }
import ./tray
import ./verdicts { Measured, Stretch, Verdict }

pub fn verdict_text(verdict: Verdict) -> Str {
  match verdict {
    :passed => "passed"
    :failed => "FAILED"
    :accepted => "accepted"
    :rerun(doubt) => doubt.reason
  }
}

pub fn reading_text(reading: Reading?) -> Text {
  match reading {
    some(:exactly(amount)) => amount.text().without_trailing_zeros()
    some(:less_than(limit)) => "<{limit.text().without_trailing_zeros()}"
    some(:over) => "OVER"
    none => ""
  }
}

// What a customer is told of an accepted sample.
pub data SampleResult { basis: Basis, dilution: Dilution }

// The sample's own reading, or the mean that takes its place.
pub type Basis = own(Reading) | mean(Mean)

// Returns the result that a cup with this verdict gives. Only an accepted sample has one.
pub fn result_of(run: [Measured], at: Size, verdict: Verdict, rules: Rules) -> SampleResult? {
  require at < run.size

  if verdict is not :accepted { return none }
  :sample(sample) = run[at].cup else panic("only a sample is accepted")
  reading = run[at].reading else panic("an accepted sample was read")
  basis: Basis = if means.mean_of_pair(run, at, rules) is some(mean) {
    :mean(mean)
  } else {
    :own(reading)
  }

  SampleResult { basis, dilution: sample.dilution }
}

// Returns the result, multiplied back by its dilution.
pub fn SampleResult.text(self) -> Text {
  match @basis {
    :mean(mean) => ten_millionths_text(i128(mean.units) * @dilution)
    :own(:exactly(amount)) => ten_millionths_text(i128(amount.units) * 10 * @dilution)
    :own(reading) => {
      if @dilution > 1 {
        panic("a diluted sample is accepted only with an exact reading")
      }

      reading_text(reading)
    }
  }
}

// Writes a number as a reading is written. A result can be too large for a Decimal.
pub fn ten_millionths_text(count: i128) -> Text {
  (sign, size) = if count < 0 { ("-", -count) } else { ("", count) }
  "{sign}{size / 10_000_000}.{Int(size % 10_000_000).zero_pad(7)}".without_trailing_zeros()
}

pub fn tally(judged: [Verdict]) -> Text {
  accepted = judged.count(verdict => verdict is :accepted)
  "{accepted} accepted, {judged.count(verdict => verdict is :rerun(_))} to rerun"
}

// Names the checks that enclose each untrusted part of the run.
pub fn untrusted(run: Run) -> Text {
  spans = joined(verdicts.untrusted_stretches(run.measured(), run.rules))
  if spans.is_empty() { return "Every check passed." }
  names = spans.map(
    span => "{tray.label(span.opening, run.rules)} to {tray.label(span.closing, run.rules)}"
  )
  "Not trusted: {names.join(", ")}."
}

// Joins the stretches that touch.
fn joined(stretches: [Stretch]) -> List<Stretch> {
  proved require every stretch in stretches { stretch.opening < stretch.closing }

  // No good cup is taken in, and no bad one is left out.
  claim every at: Size {
    judging_spec.covers(result, at) == judging_spec.covers(stretches, at)
  }

  claim every i in 1..result.size { result[i - 1].closing != result[i].opening }

  var spans = List<Stretch>()
  for done, stretch in stretches {
    invariant every span in spans { span.opening < span.closing }

    // The spans cover just what the stretches so far do.
    invariant every at: Size {
      judging_spec.covers(spans, at) == judging_spec.covers(stretches[..done], at)
    }

    if edit spans.last() is some(last) and last.closing == stretch.opening {
      last.closing = stretch.closing
    } else {
      spans.push(stretch)
    }
  }

  spans
}
