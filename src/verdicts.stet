// Decides which results of a run can be trusted.
import ./rules { Amount, Mean, Reading, Rules, Trace }
import ./samples { Sample }
import ./sequence { Cup }

// A cup and what the instrument read in it, if anything.
pub data Measured { cup: Cup, reading: Reading? }

// Returns the number that the cup is judged by.
pub fn Measured.amount(self) -> Amount? {
  // The claims below rely on this as well as the code does.
  claim (result is none) == (@reading is none | some(:over))
  claim if @reading is some(:exactly(amount)) { result == amount }
  claim if @reading is some(:less_than(limit)) { result?.units == limit.units }

  match try @reading {
    :exactly(amount) => amount
    :less_than(limit) => limit
    :over => none
  }
}

pub fn Measured.is_over_range(self, rules: Rules) -> Bool {
  claim result == is_over(self, rules)

  @reading is some(:over) or (@amount() is some(amount) and rules.is_above_top(amount))
}

// Why a sample has to be rerun.
pub table Doubt    | reason: Str {
  check_failed     | "check failed"
  no_reading       | "no reading"
  over_range       | "over range"
  below_zero       | "below zero"
  blank_failed     | "blank failed"
  carry_over       | "carry-over"
  duplicate_failed | "duplicate failed"
  too_dilute       | "too dilute"
}

// A control passes or fails, and a sample is accepted or rerun.
pub type Verdict = passed | failed | accepted | rerun(Doubt)

// The positions of two checks that have no other between them.
pub data Stretch { opening: Size, closing: Size }

// The instrument said that the cup was over its range, or gave a number above the lab's top.
pub spec fn is_over(measured: Measured, rules: Rules) -> Bool {
  measured.reading is some(:over)
    or (rules.top_of_range is some(top)
      and measured.amount() is some(reading)
      and reading.units > top.units)
}

spec fn follows_soil(run: [Measured], at: Int) -> Bool {
  at > 0 and run[at - 1].cup is :sample(_) | :duplicate(_)
}

// What the lab's rate says was carried into this cup, in hundred-thousandths of a reading's units.
// For a check, only rich soil counts.
spec fn carried_into(run: [Measured], at: Int, rules: Rules) -> Int {
  needs_rich = run[at].cup is :check or rules.traces_only_rich
  if follows_soil(run, at)
      and run[at - 1].amount() is some(before)
      and (not needs_rich or before >= rules.rich_from or is_over(run[at - 1], rules)) {
    before.units * rules.carry_over.units
  } else {
    0
  }
}

// The check was read exactly and in range, and is within the tolerance both as read and with its
// trace taken off.
spec fn is_good_check(run: [Measured], at: Int, rules: Rules) -> Bool {
  lowest = rules.check_value.units * (1000 - rules.check_tolerance.units) * 100
  highest = rules.check_value.units * (1000 + rules.check_tolerance.units) * 100
  run[at].cup is :check
    and not is_over(run[at], rules)
    and run[at].reading is some(:exactly(reading))
    and lowest <= reading.units * 100_000 <= highest
    and lowest <= reading.units * 100_000 - carried_into(run, at, rules) <= highest
}

// The nearest check on each side exists, was read, and is within the tolerance.
pub spec fn is_between_good_checks(run: [Measured], at: Int, rules: Rules) -> Bool {
  (any before in 0..at {
    is_good_check(run, before, rules) and every i in before + 1..at { run[i].cup is not :check }
  })
    and (any after in at + 1..run.size {
      is_good_check(run, after, rules) and every i in at + 1..after { run[i].cup is not :check }
    })
}

spec fn is_below_zero(measured: Measured, rules: Rules) -> Bool {
  not rules.accepts_below_zero
    and measured.amount() is some(reading)
    and reading.units + rules.blank_limit.units < 0
}

// The nearest blank before this cup wasn't read, or is over the limit or the range.
spec fn follows_bad_blank(run: [Measured], at: Int, rules: Rules) -> Bool {
  any blank in 0..at {
    run[blank].cup is :blank
      and (is_over(run[blank], rules)
        or not (run[blank].amount() is some(reading) and rules.passes_blank(reading)))
      and every i in blank + 1..at { run[i].cup is not :blank }
  }
}

// The sample was expected to be faint or read faint, and the cup before it holds soil that isn't
// known to be less than rich.
spec fn may_hold_trace(run: [Measured], at: Int, rules: Rules) -> Bool {
  is_faint = (run[at].cup is :sample(sample) and sample.level is :faint)
    or (run[at].amount() is some(own) and own <= rules.faint_up_to)
  is_faint and follows_soil(run, at) and not is_below_rich(run[at - 1], rules)
}

// The lab has a rate, and the soil before this cup wasn't read or was over range, or its trace is
// more than both the blank limit and the check tolerance's share of this cup's reading.
pub spec fn is_doubted_by_rate(run: [Measured], at: Int, rules: Rules) -> Bool {
  carried = carried_into(run, at, rules)
  rules.carry_over > 0
    and follows_soil(run, at)
    and (run[at - 1].reading is none
      or is_over(run[at - 1], rules)
      or (run[at].amount() is some(own)
        and carried > rules.blank_limit.units * 100_000
        and carried > own.units * rules.check_tolerance.units * 100))
}

// The next soil is a duplicate, and it's over range, or the two weren't both read or don't agree.
spec fn has_bad_duplicate(run: [Measured], at: Int, rules: Rules) -> Bool {
  any twin in at + 1..run.size {
    run[twin].cup is :duplicate(_)
      and not (run[at].amount() is some(first)
        and run[twin].amount() is some(second)
        and not is_over(run[twin], rules)
        and rules.passes_duplicate(first, second))
      and every i in at + 1..twin { run[i].cup is :check | :blank }
  }
}

// The sample was diluted, and read faint or <N.
spec fn is_too_dilute(measured: Measured, rules: Rules) -> Bool {
  measured.cup is :sample(sample)
    and sample.dilution > 1
    and (measured.reading is some(:less_than(_))
      or (measured.amount() is some(own) and own <= rules.faint_up_to))
}

pub spec fn is_trustworthy(run: [Measured], at: Int, rules: Rules) -> Bool {
  run[at].cup is :sample(_)
    and run[at].reading is not none
    and not is_over(run[at], rules)
    and not is_below_zero(run[at], rules)
    and is_between_good_checks(run, at, rules)
    and not follows_bad_blank(run, at, rules)
    and not may_hold_trace(run, at, rules)
    and not is_doubted_by_rate(run, at, rules)
    and not has_bad_duplicate(run, at, rules)
    and not is_too_dilute(run[at], rules)
}

// Each reason is given only if none of those above it applies.
spec fn first_doubt(run: [Measured], at: Int, rules: Rules) -> Doubt? {
  if not is_between_good_checks(run, at, rules) { return :check_failed }
  if run[at].reading is none { return :no_reading }
  if is_over(run[at], rules) { return :over_range }
  if is_below_zero(run[at], rules) { return :below_zero }
  if follows_bad_blank(run, at, rules) { return :blank_failed }
  if may_hold_trace(run, at, rules) or is_doubted_by_rate(run, at, rules) { return :carry_over }
  if has_bad_duplicate(run, at, rules) { return :duplicate_failed }
  if is_too_dilute(run[at], rules) { return :too_dilute }
  none
}

pub fn verdict(run: [Measured], at: Size, rules: Rules) -> Verdict {
  require at < run.size
  claim (result is :accepted | :rerun(_)) == (run[at].cup is :sample(_))
  claim if result is :accepted { run[at].reading is not none }
  claim (result is :accepted) == is_trustworthy(run, at, rules)
  claim if result is :rerun(reason) { first_doubt(run, at, rules) == reason }
  claim if run[at].cup is :sample(_) {
    (result == :rerun(:check_failed)) == not is_between_good_checks(run, at, rules)
  }

  // No customer is given a number from beyond the instrument's range, where it flattens out.
  claim if result is :accepted {
    run[at].amount() is some(own) and if rules.top_of_range is some(top) { own <= top }
  }

  // Nor is the instrument's noise, or a number that's only a bound, multiplied up.
  claim if result is :accepted and run[at].cup is :sample(sample) and sample.dilution > 1 {
    run[at].reading is some(:exactly(own)) and own > rules.faint_up_to
  }

  // No customer is told that there's less than nothing, beyond the instrument's noise.
  claim if result is :accepted and not rules.accepts_below_zero {
    run[at].amount() is some(own) and own.units >= -rules.blank_limit.units
  }

  // No customer is given a faint result that may be the trace of someone else's rich sample.
  claim if result is :accepted and at > 0 and run[at - 1].cup is :sample(_) | :duplicate(_) {
    (run[at].amount() is some(own) and own > rules.faint_up_to)
      or (run[at - 1].amount() is some(before) and before < rules.rich_from)
  }

  // Nor is a result for a sample that was expected to be faint, which a trace may have raised.
  claim if result is :accepted and at > 0 and run[at - 1].cup is :sample(_) | :duplicate(_) {
    (run[at].cup is :sample(sample) and sample.level is not :faint)
      or (run[at - 1].amount() is some(before) and before < rules.rich_from)
  }

  // Nor is any result more the last soil's than the lab's own limits allow, however that soil read.
  claim if result is :accepted and follows_soil(run, at) and not rules.traces_only_rich {
    rules.carry_over == 0
      or (run[at - 1].amount() is some(before)
        and run[at].amount() is some(own)
        and before.units * rules.carry_over.units
          <= max(rules.blank_limit.units * 100_000, own.units * rules.check_tolerance.units * 100))
  }

  if run[at].cup is :sample(sample) {
    reason = doubt(run, at, sample, rules) else return :accepted
    return :rerun(reason)
  }

  if control_passed(run, at, rules) { :passed } else { :failed }
}

// The cup is in one of the stretches, each of which has its opening check but not its closing one.
pub spec fn covers(stretches: [Stretch], at: Int) -> Bool {
  any stretch in stretches { stretch.opening <= at < stretch.closing }
}

// Returns each stretch that has a failed check at either end.
pub fn untrusted_stretches(run: [Measured], rules: Rules) -> List<Stretch> {
  claim every stretch in result { stretch.opening < stretch.closing }
  claim if run.first()?.cup == :check and run.last()?.cup == :check {
    every at, one in run {
      if one.cup is not :check {
        covers(result, at) == not is_between_good_checks(run, at, rules)
      }
    }
  }

  var stretches = List<Stretch>(), last_check: Size? = none
  for at, measured in run {
    invariant last_check == run[..at].find_last_where(other => other.cup is :check)
    invariant every stretch in stretches {
      stretch.opening < stretch.closing <= (last_check else 0)
    }

    invariant if run.first()?.cup == :check {
      every i in 0..(last_check else 0) {
        if run[i].cup is not :check {
          covers(stretches, i) == not is_between_good_checks(run, i, rules)
        }
      }
    }

    if measured.cup is not :check { continue }
    if last_check is some(opening)
        and not (control_passed(run, opening, rules) and control_passed(run, at, rules)) {
      stretches.push(Stretch { opening, closing: at })
    }

    last_check = at
  }

  stretches
}

fn doubt(run: [Measured], at: Size, sample: Sample, rules: Rules) -> Doubt? {
  require at < run.size

  if not checks_passed(run, at, rules) { return :check_failed }
  if run[at].reading is none { return :no_reading }
  if run[at].is_over_range(rules) { return :over_range }
  reading = run[at].amount() else panic("a reading that's in range has a number")
  if reading < -rules.blank_limit and not rules.accepts_below_zero { return :below_zero }
  if blank_failed(run, at, rules) { return :blank_failed }

  reads_faint = reading <= rules.faint_up_to
  is_faint = sample.level is :faint or reads_faint
  if is_faint and at > 0 and may_leave_trace(run[at - 1], rules) { return :carry_over }
  if may_be_swamped(run, at, rules) { return :carry_over }

  if duplicate_of(run, at) is some(twin) and not control_passed(run, twin, rules) {
    return :duplicate_failed
  }

  if sample.dilution > 1 and (reads_faint or run[at].reading is some(:less_than(_))) {
    return :too_dilute
  }

  none
}

fn checks_passed(run: [Measured], at: Size, rules: Rules) -> Bool {
  require at < run.size
  claim result == is_between_good_checks(run, at, rules)

  opening = run[..at].find_last_where(other => other.cup is :check) else return false
  distance = run[at + 1..].find_where(other => other.cup is :check) else return false
  control_passed(run, opening, rules) and control_passed(run, at + 1 + distance, rules)
}

fn blank_failed(run: [Measured], at: Size, rules: Rules) -> Bool {
  require at < run.size
  claim result == follows_bad_blank(run, at, rules)

  blank = run[..at].find_last_where(other => other.cup is :blank) else return false
  not control_passed(run, blank, rules)
}

// A control that wasn't read, or is over range, hasn't passed.
fn control_passed(run: [Measured], at: Size, rules: Rules) -> Bool {
  require at < run.size

  if run[at].is_over_range(rules) { return false }
  reading = run[at].amount() else return false
  match run[at].cup {
    :check =>
      run[at].reading is some(:exactly(_)) and rules.passes_check(reading, trace_in(run, at, rules))
    :blank => rules.passes_blank(reading)
    :duplicate(_) => {
      original = run[..at].last_where(other => other.cup is :sample(_))?.amount() else return false
      rules.passes_duplicate(original, reading)
    }
    :sample(_) => panic("a sample isn't a control")
  }
}

// A check is held only to rich soil's trace. After soil that has no number, there's no telling, and
// this is 0.
fn trace_in(run: [Measured], at: Size, rules: Rules) -> Trace {
  require at < run.size

  if at == 0 or run[at - 1].cup.soil() is none { return 0 }
  before = run[at - 1].amount() else return 0
  if (run[at].cup is :check or rules.traces_only_rich) and not rules.is_rich(before) { return 0 }
  rules.trace_after(before)
}

// By the lab's rate, too much of this cup's reading may have come from the soil before it.
pub fn may_be_swamped(run: [Measured], at: Size, rules: Rules) -> Bool {
  require at < run.size
  claim result == is_doubted_by_rate(run, at, rules)

  if rules.carry_over == 0 or at == 0 or run[at - 1].cup.soil() is none { return false }
  run[at - 1].reading is none
    or run[at - 1].is_over_range(rules)
    or (run[at].amount() is some(own) and rules.is_swamped(own, trace_in(run, at, rules)))
}

// Soil with no number was over the instrument's range, or may have been, so it counts as rich.
fn may_leave_trace(measured: Measured, rules: Rules) -> Bool {
  if measured.cup.soil() is none { return false }
  reading = measured.amount() else return true
  rules.is_rich(reading)
}

// The sample or its duplicate may have left a trace, so it's likely to do that again.
pub fn seems_rich(run: [Measured], at: Size, rules: Rules) -> Bool {
  require at < run.size and run[at].cup is :sample(_)
  claim result
    == (not is_below_rich(run[at], rules) or any twin in at + 1..run.size {
      run[twin].cup is :duplicate(_)
        and not is_below_rich(run[twin], rules)
        and every i in at + 1..twin { run[i].cup is :check | :blank }
    })

  may_leave_trace(run[at], rules)
    or (duplicate_of(run, at) is some(twin) and may_leave_trace(run[twin], rules))
}

// The sample was over range, or the next soil is its duplicate and that was.
pub spec fn is_either_over(run: [Measured], at: Int, rules: Rules) -> Bool {
  is_over(run[at], rules) or any twin in at + 1..run.size {
    run[twin].cup is :duplicate(_)
      and is_over(run[twin], rules)
      and every i in at + 1..twin { run[i].cup is :check | :blank }
  }
}

pub fn needs_more_dilution(run: [Measured], at: Size, rules: Rules) -> Bool {
  require at < run.size
  claim result == is_either_over(run, at, rules)

  run[at].is_over_range(rules)
    or (duplicate_of(run, at) is some(twin) and run[twin].is_over_range(rules))
}

spec fn is_below_rich(measured: Measured, rules: Rules) -> Bool {
  measured.amount() is some(reading) and reading < rules.rich_from and not is_over(measured, rules)
}

// The run reports means, and the next soil after this sample is its own duplicate. Neither cell is
// <N or below 0, the duplicate is between good checks and after a good blank, and the rate doesn't
// put it in doubt.
spec fn is_averaged_with(run: [Measured], at: Int, twin: Int, rules: Rules) -> Bool {
  rules.duplicate_result is :mean
    and run[at].cup is :sample(sample)
    and run[twin].cup == :duplicate(sample)
    and (every i in at + 1..twin { run[i].cup is :check | :blank })
    and run[at].reading is some(:exactly(first))
    and run[twin].reading is some(:exactly(second))
    and first.units >= 0
    and second.units >= 0
    and is_between_good_checks(run, twin, rules)
    and (rules.averages_after_bad_blank or not follows_bad_blank(run, twin, rules))
    and not is_doubted_by_rate(run, twin, rules)
}

// Neither a check, a blank nor the carry-over rate casts doubt on what was read in this cup.
spec fn is_vouched_for(run: [Measured], at: Int, rules: Rules) -> Bool {
  is_between_good_checks(run, at, rules)
    and not follows_bad_blank(run, at, rules)
    and not is_doubted_by_rate(run, at, rules)
}

// Returns the mean of an accepted sample and its duplicate, or none if its own reading stands.
pub fn mean_of_pair(run: [Measured], at: Size, rules: Rules) -> Mean? {
  require at < run.size
  claim (result is not none)
    == any twin in at + 1..run.size { is_averaged_with(run, at, twin, rules) }
  claim every twin in at + 1..run.size {
    if is_averaged_with(run, at, twin, rules) {
      result is some(mean)
        and run[at].amount() is some(first)
        and run[twin].amount() is some(second)
        and 2 * mean.units == 10 * (first.units + second.units)
    }
  }

  // A lab that hasn't asked for means gets none.
  claim if rules.duplicate_result is :first { result is none }

  // No customer is given a mean that's less than nothing, or from beyond the instrument's range.
  claim if result is some(mean) and is_trustworthy(run, at, rules) {
    mean.units >= 0 and if rules.top_of_range is some(top) { mean.units <= 10 * top.units }
  }

  // Nor one with another sample's soil in it, or a reading that's over range or that disagrees.
  claim if result is some(mean) and is_trustworthy(run, at, rules) {
    any twin in at + 1..run.size {
      run[twin].cup.soil() == run[at].cup.soil()
        and not is_over(run[twin], rules)
        and run[at].amount() is some(first)
        and run[twin].amount() is some(second)
        and rules.passes_duplicate(first, second)
        and 10 * min(first.units, second.units) <= mean.units <= 10 * max(first.units, second.units)
    }
  }

  // Nor is any new mean worked out from a reading that the controls don't vouch for.
  claim if result is some(mean)
      and is_trustworthy(run, at, rules)
      and not rules.averages_after_bad_blank {
    is_vouched_for(run, at, rules) and any twin in at + 1..run.size {
      is_vouched_for(run, twin, rules)
        and run[twin].cup.soil() == run[at].cup.soil()
        and run[at].amount() is some(first)
        and run[twin].amount() is some(second)
        and 2 * mean.units == 10 * (first.units + second.units)
    }
  }

  if rules.duplicate_result is :first { return none }
  :sample(sample) = run[at].cup else return none
  twin = try duplicate_of(run, at)

  // Loading a run doesn't check that each duplicate follows its own sample.
  if run[twin].cup != :duplicate(sample) { return none }

  some(:exactly(first)) = run[at].reading else return none
  some(:exactly(second)) = run[twin].reading else return none
  if first < 0 or second < 0 { return none }

  // A duplicate can pass though a check or a blank failed, or with too much of a trace in it.
  if not checks_passed(run, twin, rules) or may_be_swamped(run, twin, rules) { return none }
  if blank_failed(run, twin, rules) and not rules.averages_after_bad_blank { return none }
  Mean.units((first.units + second.units) * 5)
}

// A check and a blank may stand between a sample and its duplicate.
fn duplicate_of(run: [Measured], at: Size) -> Size? {
  require at < run.size

  next_soil = at + 1 + try run[at + 1..].find_where(other => other.cup.soil() is not none)
  if run[next_soil].cup is :duplicate(_) { next_soil } else { none }
}
