// The rules for judging a run, as the claims state them. Nothing here is ever run.
//
// A running function that has the same name as one of these claims to give the same answer. Keep
// the two apart however alike they look, or one slip would change both.
import ./rules { Rules }
import ./verdicts { Doubt, Measured, Stretch }

// The instrument said that the cup was over its range, or gave a number above the lab's top.
pub spec fn is_over_range(measured: Measured, rules: Rules) -> Bool {
  measured.reading is some(:over)
    or (rules.top_of_range is some(top)
      and measured.amount() is some(reading)
      and reading.units > top.units)
}

spec fn is_below_zero(measured: Measured, rules: Rules) -> Bool {
  not rules.accepts_below_zero
    and measured.amount() is some(reading)
    and reading.units + rules.blank_limit.units < 0
}

pub spec fn is_below_rich(measured: Measured, rules: Rules) -> Bool {
  measured.amount() is some(reading)
    and reading < rules.rich_from
    and not is_over_range(measured, rules)
}

// The sample was diluted, and read faint or <N.
spec fn is_too_dilute(measured: Measured, rules: Rules) -> Bool {
  measured.cup is :sample(sample)
    and sample.dilution > 1
    and (measured.reading is some(:less_than(_))
      or (measured.amount() is some(own) and own <= rules.faint_up_to))
}

pub spec fn follows_soil(run: [Measured], at: Int) -> Bool {
  at > 0 and run[at - 1].cup is :sample(_) | :duplicate(_)
}

// What the lab's rate says was carried into this cup, in hundred-thousandths of a reading's units.
// For a check, only rich soil counts.
pub spec fn trace_in(run: [Measured], at: Int, rules: Rules) -> Int {
  needs_rich = run[at].cup is :check or rules.traces_only_rich
  if follows_soil(run, at)
      and run[at - 1].amount() is some(before)
      and (not needs_rich or before >= rules.rich_from or is_over_range(run[at - 1], rules)) {
    before.units * rules.carry_over.units
  } else {
    0
  }
}

// The sample was expected to be faint or read faint, and the cup before it holds soil that isn't
// known to be less than rich.
pub spec fn is_faint_after_rich(run: [Measured], at: Int, rules: Rules) -> Bool {
  is_faint = (run[at].cup is :sample(sample) and sample.level is :faint)
    or (run[at].amount() is some(own) and own <= rules.faint_up_to)
  is_faint and follows_soil(run, at) and not is_below_rich(run[at - 1], rules)
}

// The lab has a rate, and the soil before this cup wasn't read or was over range, or its trace is
// more than both the blank limit and the check tolerance's share of this cup's reading.
pub spec fn is_doubted_by_rate(run: [Measured], at: Int, rules: Rules) -> Bool {
  carried = trace_in(run, at, rules)
  rules.carry_over > 0
    and follows_soil(run, at)
    and (run[at - 1].reading is none
      or is_over_range(run[at - 1], rules)
      or (run[at].amount() is some(own)
        and carried > rules.blank_limit.units * 100_000
        and carried > own.units * rules.check_tolerance.units * 100))
}

// The check was read exactly and in range, and is within the tolerance both as read and with its
// trace taken off.
spec fn is_good_check(run: [Measured], at: Int, rules: Rules) -> Bool {
  lowest = rules.check_value.units * (1000 - rules.check_tolerance.units) * 100
  highest = rules.check_value.units * (1000 + rules.check_tolerance.units) * 100
  run[at].cup is :check
    and not is_over_range(run[at], rules)
    and run[at].reading is some(:exactly(reading))
    and lowest <= reading.units * 100_000 <= highest
    and lowest <= reading.units * 100_000 - trace_in(run, at, rules) <= highest
}

// The nearest check on each side exists, was read, and is within the tolerance.
pub spec fn is_between_good_checks(run: [Measured], at: Int, rules: Rules) -> Bool {
  (any before in 0..at {
    is_good_check(run, before, rules) and every i in before + 1..at { run[i].cup is not :check }
  })
    and (any after in at + 1..run.size {
      is_good_check(run, after, rules) and every i in at + 1..after { run[i].cup is not :check }
    })
}

// The nearest blank before this cup wasn't read, or is over the limit or the range.
pub spec fn follows_bad_blank(run: [Measured], at: Int, rules: Rules) -> Bool {
  any blank in 0..at {
    run[blank].cup is :blank
      and (is_over_range(run[blank], rules)
        or not (run[blank].amount() is some(reading) and rules.passes_blank(reading)))
      and every i in blank + 1..at { run[i].cup is not :blank }
  }
}

// The next soil is a duplicate, and it's over range, or the two weren't both read or don't agree.
spec fn has_bad_duplicate(run: [Measured], at: Int, rules: Rules) -> Bool {
  any twin in at + 1..run.size {
    run[twin].cup is :duplicate(_)
      and not (run[at].amount() is some(first)
        and run[twin].amount() is some(second)
        and not is_over_range(run[twin], rules)
        and rules.passes_duplicate(first, second))
      and every i in at + 1..twin { run[i].cup is :check | :blank }
  }
}

pub spec fn is_trustworthy(run: [Measured], at: Int, rules: Rules) -> Bool {
  run[at].cup is :sample(_)
    and run[at].reading is not none
    and not is_over_range(run[at], rules)
    and not is_below_zero(run[at], rules)
    and is_between_good_checks(run, at, rules)
    and not follows_bad_blank(run, at, rules)
    and not is_faint_after_rich(run, at, rules)
    and not is_doubted_by_rate(run, at, rules)
    and not has_bad_duplicate(run, at, rules)
    and not is_too_dilute(run[at], rules)
}

// Each reason is given only if none of those above it applies.
pub spec fn first_doubt(run: [Measured], at: Int, rules: Rules) -> Doubt? {
  if not is_between_good_checks(run, at, rules) { return :check_failed }
  if run[at].reading is none { return :no_reading }
  if is_over_range(run[at], rules) { return :over_range }
  if is_below_zero(run[at], rules) { return :below_zero }
  if follows_bad_blank(run, at, rules) { return :blank_failed }
  if is_faint_after_rich(run, at, rules) or is_doubted_by_rate(run, at, rules) {
    return :carry_over
  }

  if has_bad_duplicate(run, at, rules) { return :duplicate_failed }
  if is_too_dilute(run[at], rules) { return :too_dilute }
  none
}

// The cup is in one of the stretches, each of which has its opening check but not its closing one.
pub spec fn covers(stretches: [Stretch], at: Int) -> Bool {
  any stretch in stretches { stretch.opening <= at < stretch.closing }
}

// The run reports means, and the next soil after this sample is its own duplicate. Neither cell is
// <N or below 0, the duplicate is between good checks and after a good blank, and the rate doesn't
// put it in doubt.
pub spec fn is_averaged_with(run: [Measured], at: Int, twin: Int, rules: Rules) -> Bool {
  rules.duplicate_result is :mean
    and run[at].cup is :sample(sample)
    and run[twin].cup == :duplicate(sample)
    and (every i in at + 1..twin { run[i].cup is :check | :blank })
    and run[at].reading is some(:exactly(first))
    and run[twin].reading is some(:exactly(second))
    and first.units >= 0
    and second.units >= 0
    and is_between_good_checks(run, twin, rules)
    and (rules.averages_after_bad_blank or not follows_bad_blank(run, twin, rules))
    and not is_doubted_by_rate(run, twin, rules)
}

// Neither a check, a blank nor the carry-over rate casts doubt on what was read in this cup.
pub spec fn is_vouched_for(run: [Measured], at: Int, rules: Rules) -> Bool {
  is_between_good_checks(run, at, rules)
    and not follows_bad_blank(run, at, rules)
    and not is_doubted_by_rate(run, at, rules)
}

// The sample was over range, or the next soil is its duplicate and that was.
pub spec fn is_pair_over_range(run: [Measured], at: Int, rules: Rules) -> Bool {
  is_over_range(run[at], rules) or any twin in at + 1..run.size {
    run[twin].cup is :duplicate(_)
      and is_over_range(run[twin], rules)
      and every i in at + 1..twin { run[i].cup is :check | :blank }
  }
}
