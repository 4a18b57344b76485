// Turns a queue of samples into the sequence of cups that the instrument measures.
import ./rules { Count, Rules }
import ./samples { Level, Sample }

pub type Cup = check | blank | sample(Sample) | duplicate(Sample)

// Returns the sample that's in the cup, whether or not this is its duplicate.
pub fn Cup.soil(self) -> read Sample? {
  match self {
    :sample(sample) | :duplicate(sample) => sample
    :check | :blank => none
  }
}

pub fn Cup.kind(self) -> Str {
  match self {
    :check => "check"
    :blank => "blank"
    :sample(_) => "sample"
    :duplicate(_) => "duplicate"
  }
}

pub fn Cup.title(self) -> Text {
  match self {
    :check => "Check"
    :blank => "Blank"
    :sample(sample) => sample.name
    :duplicate(sample) => "{sample.name} (dup)"
  }
}

// A duplicate's only note is its dilution, which whoever fills the cup has to know.
pub fn Cup.notes(self) -> Text {
  match self {
    :sample(sample) => sample.notes()
    :duplicate(sample) => sample.dilution_mark() else ""
    :check | :blank => ""
  }
}

// Returns the samples in their order, without their duplicates.
pub fn samples_in(cups: [Cup]) -> List<Sample> {
  cups.filter_map(cup => if cup is :sample(sample) { sample } else { none })
}

pub fn count_diluted(cups: [Cup]) -> Size {
  cups.count(cup => cup is :sample(sample) and sample.dilution > 1)
}

pub fn summary(cups: [Cup]) -> Text {
  [
    cups.count(cup => cup is :sample(_)).with_noun("sample", "samples"),
    cups.count(cup => cup is :check).with_noun("check", "checks"),
    cups.count(cup => cup is :blank).with_noun("blank", "blanks"),
    cups.count(cup => cup is :duplicate(_)).with_noun("duplicate", "duplicates"),
  ].join(", ")
}

spec fn holds_soil(cup: Cup) -> Bool { cup is :sample(_) | :duplicate(_) }

spec fn is_expected(cup: Cup, level: Level) -> Bool {
  match cup {
    :sample(sample) | :duplicate(sample) => sample.level == level
      or (level is :rich and sample.seemed_rich)
      or (level is :faint and sample.seemed_faint)
    :check | :blank => false
  }
}

spec fn has_no_check(cups: [Cup], start: Int, end: Int) -> Bool {
  every at in start..end { cups[at] is not :check }
}

// Wherever there's no check, there are at most `limit` samples, counting duplicates.
pub spec fn stretches_fit(cups: [Cup], limit: Int) -> Bool {
  every end in 0..=cups.size {
    every start in 0..=end {
      if has_no_check(cups, start, end) { cups[start..end].count(cup => holds_soil(cup)) <= limit }
    }
  }
}

// Neither a faint sample nor a check comes directly after a rich sample.
pub spec fn is_washed(cups: [Cup]) -> Bool {
  every at in 1..cups.size {
    if is_expected(cups[at - 1], :rich) {
      not is_expected(cups[at], :faint) and cups[at] is not :check
    }
  }
}

// The soil before each duplicate is its own sample, which is the one that it's judged against.
spec fn duplicates_follow_samples(cups: [Cup]) -> Bool {
  every at, cup in cups {
    if cup is :duplicate(sample) {
      last_soil(cups[..at]) is some(:sample(own)) and own == sample
    }
  }
}

spec fn last_soil(cups: [Cup]) -> Cup? {
  last = try cups.last()
  if holds_soil(last) { last } else { last_soil(cups[..cups.size - 1]) }
}

// Tests `stretches_fit` in one pass, which is quick enough for every run that's loaded.
pub fn is_within_limit(cups: [Cup], limit: Count) -> Bool {
  claim result == stretches_fit(cups, limit)

  var since_check: Size = 0
  spec var opening = 0  // the first cup after the latest check
  for at, cup in cups {
    invariant opening == 0 or cups[opening - 1] is :check
    invariant since_check == cups[opening..at].count(other => holds_soil(other))

    match cup {
      :check => {
        since_check = 0
        spec opening = at + 1
      }
      :blank => {}
      :sample(_) | :duplicate(_) => since_check += 1
    }

    if since_check > limit {
      prove has_no_check(cups, opening, at + 1)
      return false
    }
  }

  true
}

// Every change to the queue lays the whole run out again, so no control is ever left out of place.
pub fn lay_out(queue: [Sample], rules: Rules) -> List<Cup> {
  claim samples_in(result) == queue
  claim duplicates_follow_samples(result)
  claim if queue.size > 0 { result.first() == :check and result.last() == :check }

  // No stretch holds more samples than the lab allows between checks.
  claim stretches_fit(result, rules.samples_between_checks)

  // A sample expected to be faint never directly follows a rich one without a blank.
  claim is_washed(result)

  if queue.is_empty() { return [] }

  var draft = Draft { cups: [:check, :blank], limit: rules.samples_between_checks }
  for at, sample in queue {
    // The Draft's own claims keep the controls in place, so the loop only has to keep the order.
    invariant samples_in(draft.cups) == queue[..at]

    draft.add_soil(:sample(sample))
    if at % rules.duplicate_every == 0 { draft.add_soil(:duplicate(sample)) }
  }

  draft.add_check()
  draft.cups
}

// A sequence that's being laid out.
type Draft { cups: List<Cup>, limit: Count, since_check: Size = 0 }
  claim @cups.first() == :check and @since_check <= @limit
  claim is_washed(@cups)
  claim duplicates_follow_samples(@cups)
  claim stretches_fit(@cups, @limit)
  claim every start in 0..=@cups.size {
    if has_no_check(@cups, start, @cups.size) {
      @cups[start..].count(cup => holds_soil(cup)) <= @since_check
    }
  }

fn Draft.add_soil(edit self, take cup: Cup) {
  proved require holds_soil(cup)
  proved require if cup is :duplicate(sample) { last_soil(@cups) == :sample(sample) }
  claim last_soil(@cups) == old cup
  claim samples_in(@cups) == samples_in(old @cups) + samples_in([cup])

  if @since_check == @limit {
    @add_check()
    @add_blank()  // This shows the baseline, and washes out the check's own trace.
  }

  if cup.soil()?.may_be_faint() == true and @ends_rich() { @add_blank() }
  @cups.push(cup)
  @since_check += 1
}

fn Draft.add_check(edit self) {
  claim samples_in(@cups) == samples_in(old @cups)
  claim last_soil(@cups) == last_soil(old @cups)
  claim @cups.last() == :check and @since_check == 0

  // A trace of a rich sample could fail a good check, or hide a downward drift.
  if @ends_rich() { @add_blank() }
  @cups.push(:check)
  @since_check = 0
}

fn Draft.add_blank(edit self) {
  claim @cups == old @cups + [:blank]

  @cups.push(:blank)
}

fn Draft.ends_rich(self) -> Bool { @cups.last()?.soil()?.may_be_rich() == true }
