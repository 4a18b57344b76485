// Puts the outcome of a measured run into words, for the screen and the reports.
import ./rules { Amount }
import ./runs { Run }
import ./tray
import ./verdicts { Verdict }

pub fn verdict_text(verdict: Verdict) -> Str {
  match verdict {
    :passed => "passed"
    :failed => "FAILED"
    :accepted => "accepted"
    :rerun(doubt) => doubt.reason
  }
}

pub fn reading_text(reading: Amount?) -> Text {
  if reading is some(amount) { amount.text().without_trailing_zeros() } else { "" }
}

pub fn tally(judged: [Verdict]) -> Text {
  accepted = judged.count(verdict => verdict is :accepted)
  "{accepted} accepted, {judged.count(verdict => verdict is :rerun(_))} to rerun"
}

// Names the checks that enclose each untrusted part of the run. Stretches that touch are joined.
pub fn untrusted(run: Run) -> Text {
  var spans = List<verdicts.Stretch>()
  for stretch in verdicts.untrusted_stretches(run.measured(), run.rules) {
    if edit spans.last() is some(last) and last.closing == stretch.opening {
      last.closing = stretch.closing
    } else {
      spans.push(stretch)
    }
  }

  if spans.is_empty() { return "Every check passed." }
  names = spans.map(
    span => "{tray.label(span.opening, run.rules)} to {tray.label(span.closing, run.rules)}"
  )
  "Not trusted: {names.join(", ")}."
}
