// How a sample whose result wasn't accepted comes back to the queue.
import ./judging_spec
import ./rules { Dilution, DilutionStep, Rules, max_dilution }
import ./samples { Level, Sample }
import ./verdicts { Measured, Verdict }

// Returns the sample in this cup, changed only by what its run showed.
pub fn comes_back(
  run: [Measured],
  at: Size,
  verdict: Verdict,
  rules: Rules,
  run_number: Size,
) -> Sample {
  require at < run.size and run[at].cup is :sample(_)
  claim run[at].cup is :sample(was)
    and result == Sample {
      ..was,
      level: level_for_rerun(was.level, run[at], rules),
      failed_in: run_number,
      seemed_rich: seems_rich(run, at, rules),
      seemed_faint: (run[at].amount() is some(amount) and amount <= rules.faint_up_to)
        or judging_spec.is_doubted_by_rate(run, at, rules),
      dilution: dilution_for_rerun(
        was.dilution,
        judging_spec.is_pair_over_range(run, at, rules),
        verdict,
        rules.dilution_step,
      ),
    }

  :sample(sample) = run[at].cup else panic("only a sample is rerun")
  was_over_range = is_pair_over_range(run, at, rules)
  Sample {
    ..sample,
    level: level_for_rerun(sample.level, run[at], rules),
    failed_in: run_number,
    seemed_rich: seems_rich(run, at, rules),
    seemed_faint: run[at].reads_faint(rules) or verdicts.is_doubted_by_rate(run, at, rules),
    dilution: dilution_for_rerun(sample.dilution, was_over_range, verdict, rules.dilution_step),
  }
}

// Even a doubtful reading shows where the next run needs blanks. A technician's own mark is kept.
fn level_for_rerun(expected: Level, measured: Measured, rules: Rules) -> Level {
  claim if expected is :ordinary and judging_spec.is_over_range(measured, rules) {
    result is :rich
  } else if expected is :ordinary and measured.amount() is some(amount) {
    (result is :rich) == (amount >= rules.rich_from)
      and (result is :faint) == (amount <= rules.faint_up_to and amount < rules.rich_from)
  } else {
    result == expected
  }

  if expected is not :ordinary { return expected }
  if measured.is_over_range(rules) { return :rich }
  amount = measured.amount() else return :ordinary
  if amount >= rules.rich_from {
    :rich
  } else if amount <= rules.faint_up_to {
    :faint
  } else {
    :ordinary
  }
}

// The sample or its duplicate may have left a trace, so it's likely to do that again.
fn seems_rich(run: [Measured], at: Size, rules: Rules) -> Bool {
  require at < run.size and run[at].cup is :sample(_)
  claim result
    == (not judging_spec.is_below_rich(run[at], rules) or any twin in at + 1..run.size {
      run[twin].cup is :duplicate(_)
        and not judging_spec.is_below_rich(run[twin], rules)
        and every i in at + 1..twin { run[i].cup is :check | :blank }
    })

  run[at].is_rich_soil(rules)
    or (verdicts.duplicate_of(run, at) is some(twin) and run[twin].is_rich_soil(rules))
}

fn is_pair_over_range(run: [Measured], at: Size, rules: Rules) -> Bool {
  require at < run.size
  claim result == judging_spec.is_pair_over_range(run, at, rules)

  run[at].is_over_range(rules)
    or (verdicts.duplicate_of(run, at) is some(twin) and run[twin].is_over_range(rules))
}

fn dilution_for_rerun(
  was: Dilution,
  was_over_range: Bool,
  verdict: Verdict,
  step: DilutionStep,
) -> Dilution {
  claim if was_over_range {
    result == min(was * step, 10_000)
  } else if verdict is :rerun(:too_dilute) {
    (result - 1) * step < was <= result * step
  } else {
    result == was
  }

  // No sample comes back at a dilution that has just been of no use, unless there's none higher.
  claim if was_over_range { result > was or was == 10_000 }
  claim if not was_over_range and verdict is :rerun(:too_dilute) and was > 1 { result < was }

  if was_over_range { return min(was * step, max_dilution) }
  if verdict is :rerun(:too_dilute) { was.ceil_div(step) } else { was }
}
