// Judges each cup of a run, to decide which results can be trusted.
import ./judging_spec
import ./rules { Amount, Reading, Rules, Trace }
import ./samples { Sample }
import ./sequence { Cup }

// A cup and what the instrument read in it, if anything.
pub data Measured { cup: Cup, reading: Reading? }

// Returns the number that the cup is judged by.
pub fn Measured.amount(self) -> Amount? {
  // The spec functions use this as well as the code does.
  claim (result is none) == (@reading is none | some(:over))
  claim if @reading is some(:exactly(amount)) { result == amount }
  claim if @reading is some(:less_than(limit)) { result?.units == limit.units }

  match try @reading {
    :exactly(amount) => amount
    :less_than(limit) => limit
    :over => none
  }
}

pub fn Measured.is_over_range(self, rules: Rules) -> Bool {
  claim result == judging_spec.is_over_range(self, rules)

  @reading is some(:over) or (@amount() is some(amount) and rules.is_above_top(amount))
}

pub fn Measured.reads_faint(self, rules: Rules) -> Bool {
  @amount() is some(amount) and amount <= rules.faint_up_to
}

// Soil with no number was over the instrument's range, or may have been, so it counts as rich.
pub fn Measured.is_rich_soil(self, rules: Rules) -> Bool {
  if @cup.soil() is none { return false }
  reading = @amount() else return true
  rules.is_rich(reading)
}

// Why a sample has to be rerun.
pub table Doubt    | reason: Str {
  check_failed     | "check failed"
  no_reading       | "no reading"
  over_range       | "over range"
  below_zero       | "below zero"
  blank_failed     | "blank failed"
  carry_over       | "carry-over"
  duplicate_failed | "duplicate failed"
  too_dilute       | "too dilute"
}

// A control passes or fails, and a sample is accepted or rerun.
pub type Verdict = passed | failed | accepted | rerun(Doubt)

// The positions of two checks that have no other between them.
pub data Stretch { opening: Size, closing: Size }

pub fn verdict(run: [Measured], at: Size, rules: Rules) -> Verdict {
  require at < run.size
  claim (result is :accepted | :rerun(_)) == (run[at].cup is :sample(_))
  claim (result is :accepted) == judging_spec.is_trustworthy(run, at, rules)
  claim if result is :rerun(reason) { judging_spec.first_doubt(run, at, rules) == reason }

  // A sample is rerun for its checks unless those on both sides of it passed.
  claim if run[at].cup is :sample(_) {
    (result == :rerun(:check_failed)) == not judging_spec.is_between_good_checks(run, at, rules)
  }

  // No customer is given a number from beyond the instrument's range, where it flattens out.
  claim if result is :accepted {
    run[at].amount() is some(own) and if rules.top_of_range is some(top) { own <= top }
  }

  // Nor is the instrument's noise, or a number that's only a bound, multiplied up.
  claim if result is :accepted and run[at].cup is :sample(sample) and sample.dilution > 1 {
    run[at].reading is some(:exactly(own)) and own > rules.faint_up_to
  }

  // No customer is told that there's less than nothing, beyond the instrument's noise.
  claim if result is :accepted and not rules.accepts_below_zero {
    run[at].amount() is some(own) and own.units >= -rules.blank_limit.units
  }

  // No customer is given a result that may be the trace of someone else's rich sample, if it read
  // faint or was expected to be faint, which a trace may have raised.
  claim if result is :accepted and at > 0 and run[at - 1].cup is :sample(_) | :duplicate(_) {
    (run[at - 1].amount() is some(before) and before < rules.rich_from)
      or (run[at].amount() is some(own)
        and own > rules.faint_up_to
        and run[at].cup is :sample(sample)
        and sample.level is not :faint)
  }

  // Nor is any result more the last soil's than the lab's own limits allow, however that soil read.
  claim if result is :accepted
      and judging_spec.follows_soil(run, at)
      and not rules.traces_only_rich {
    rules.carry_over == 0
      or (run[at - 1].amount() is some(before)
        and run[at].amount() is some(own)
        and before.units * rules.carry_over.units
          <= max(rules.blank_limit.units * 100_000, own.units * rules.check_tolerance.units * 100))
  }

  if run[at].cup is :sample(sample) {
    reason = doubt(run, at, sample, rules) else return :accepted
    return :rerun(reason)
  }

  if control_passed(run, at, rules) { :passed } else { :failed }
}

// Returns each stretch that has a failed check at either end.
pub fn untrusted_stretches(run: [Measured], rules: Rules) -> List<Stretch> {
  claim every stretch in result { stretch.opening < stretch.closing }
  claim if run.first()?.cup == :check and run.last()?.cup == :check {
    every at, one in run {
      if one.cup is not :check {
        judging_spec.covers(result, at) == not judging_spec.is_between_good_checks(run, at, rules)
      }
    }
  }

  var stretches = List<Stretch>(), last_check: Size? = none
  for at, measured in run {
    invariant last_check == run[..at].find_last_where(other => other.cup is :check)
    invariant every stretch in stretches {
      stretch.opening < stretch.closing <= (last_check else 0)
    }

    invariant if run.first()?.cup == :check {
      every i in 0..(last_check else 0) {
        if run[i].cup is not :check {
          judging_spec.covers(stretches, i)
            == not judging_spec.is_between_good_checks(run, i, rules)
        }
      }
    }

    if measured.cup is not :check { continue }
    if last_check is some(opening)
        and not (control_passed(run, opening, rules) and control_passed(run, at, rules)) {
      stretches.push(Stretch { opening, closing: at })
    }

    last_check = at
  }

  stretches
}

fn doubt(run: [Measured], at: Size, sample: Sample, rules: Rules) -> Doubt? {
  require at < run.size

  if not is_between_good_checks(run, at, rules) { return :check_failed }
  if run[at].reading is none { return :no_reading }
  if run[at].is_over_range(rules) { return :over_range }
  reading = run[at].amount() else panic("a reading that's in range has a number")
  if reading < -rules.blank_limit and not rules.accepts_below_zero { return :below_zero }
  if follows_bad_blank(run, at, rules) { return :blank_failed }
  if is_faint_after_rich(run, at, rules) or is_doubted_by_rate(run, at, rules) {
    return :carry_over
  }

  if duplicate_of(run, at) is some(twin) and not control_passed(run, twin, rules) {
    return :duplicate_failed
  }

  if sample.dilution > 1
      and (run[at].reads_faint(rules) or run[at].reading is some(:less_than(_))) {
    return :too_dilute
  }

  none
}

pub fn is_between_good_checks(run: [Measured], at: Size, rules: Rules) -> Bool {
  require at < run.size
  claim result == judging_spec.is_between_good_checks(run, at, rules)

  opening = run[..at].find_last_where(other => other.cup is :check) else return false
  distance = run[at + 1..].find_where(other => other.cup is :check) else return false
  control_passed(run, opening, rules) and control_passed(run, at + 1 + distance, rules)
}

pub fn follows_bad_blank(run: [Measured], at: Size, rules: Rules) -> Bool {
  require at < run.size
  claim result == judging_spec.follows_bad_blank(run, at, rules)

  blank = run[..at].find_last_where(other => other.cup is :blank) else return false
  not control_passed(run, blank, rules)
}

// A control that wasn't read, or is over range, hasn't passed.
fn control_passed(run: [Measured], at: Size, rules: Rules) -> Bool {
  require at < run.size

  if run[at].is_over_range(rules) { return false }
  reading = run[at].amount() else return false
  match run[at].cup {
    :check =>
      run[at].reading is some(:exactly(_)) and rules.passes_check(reading, trace_in(run, at, rules))
    :blank => rules.passes_blank(reading)
    :duplicate(_) => {
      original = run[..at].last_where(other => other.cup is :sample(_))?.amount() else return false
      rules.passes_duplicate(original, reading)
    }
    :sample(_) => panic("a sample isn't a control")
  }
}

// A check is held only to rich soil's trace. After soil that has no number, there's no telling, and
// this is 0.
fn trace_in(run: [Measured], at: Size, rules: Rules) -> Trace {
  require at < run.size
  claim result == judging_spec.trace_in(run, at, rules)

  if at == 0 or run[at - 1].cup.soil() is none { return 0 }
  before = run[at - 1].amount() else return 0
  if (run[at].cup is :check or rules.traces_only_rich) and not rules.is_rich(before) { return 0 }
  rules.trace_after(before)
}

// This holds at any carry-over rate.
fn is_faint_after_rich(run: [Measured], at: Size, rules: Rules) -> Bool {
  require at < run.size
  claim result == judging_spec.is_faint_after_rich(run, at, rules)

  is_marked = run[at].cup is :sample(sample) and sample.level is :faint
  (is_marked or run[at].reads_faint(rules)) and at > 0 and run[at - 1].is_rich_soil(rules)
}

// By the lab's rate, too much of this cup's reading may have come from the soil before it.
pub fn is_doubted_by_rate(run: [Measured], at: Size, rules: Rules) -> Bool {
  require at < run.size
  claim result == judging_spec.is_doubted_by_rate(run, at, rules)

  if rules.carry_over == 0 or at == 0 or run[at - 1].cup.soil() is none { return false }
  run[at - 1].reading is none
    or run[at - 1].is_over_range(rules)
    or (run[at].amount() is some(own) and rules.is_swamped(own, trace_in(run, at, rules)))
}

// A check and a blank may stand between a sample and its duplicate.
pub fn duplicate_of(run: [Measured], at: Size) -> Size? {
  require at < run.size

  next_soil = at + 1 + try run[at + 1..].find_where(other => other.cup.soil() is not none)
  if run[next_soil].cup is :duplicate(_) { next_soil } else { none }
}
