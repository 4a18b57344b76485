// Works out the mean of a sample and its duplicate, for a lab that reports those.
import ./judging_spec
import ./rules { Mean, Rules }
import ./verdicts { Measured }

// Returns the mean of an accepted sample and its duplicate, or none if its own reading stands.
pub fn mean_of_pair(run: [Measured], at: Size, rules: Rules) -> Mean? {
  require at < run.size
  claim (result is not none)
    == any twin in at + 1..run.size { judging_spec.is_averaged_with(run, at, twin, rules) }
  claim every twin in at + 1..run.size {
    if judging_spec.is_averaged_with(run, at, twin, rules) {
      result is some(mean)
        and run[at].amount() is some(first)
        and run[twin].amount() is some(second)
        and 2 * mean.units == 10 * (first.units + second.units)
    }
  }

  // A lab that hasn't asked for means gets none.
  claim if rules.duplicate_result is :first { result is none }

  // No customer is given a mean that's less than nothing, or from beyond the instrument's range.
  claim if result is some(mean) and judging_spec.is_trustworthy(run, at, rules) {
    mean.units >= 0 and if rules.top_of_range is some(top) { mean.units <= 10 * top.units }
  }

  // Nor one with another sample's soil in it, or a reading that's over range or that disagrees. And
  // the controls vouch for both of the readings in any new mean.
  claim if result is some(mean) and judging_spec.is_trustworthy(run, at, rules) {
    any twin in at + 1..run.size {
      run[twin].cup.soil() == run[at].cup.soil()
        and not judging_spec.is_over_range(run[twin], rules)
        and run[at].amount() is some(first)
        and run[twin].amount() is some(second)
        and rules.passes_duplicate(first, second)
        and 2 * mean.units == 10 * (first.units + second.units)
        and if not rules.averages_after_bad_blank {
          judging_spec.is_vouched_for(run, at, rules)
            and judging_spec.is_vouched_for(run, twin, rules)
        }
    }
  }

  if rules.duplicate_result is :first { return none }
  :sample(sample) = run[at].cup else return none
  twin = try verdicts.duplicate_of(run, at)

  // Loading a run doesn't check that each duplicate follows its own sample.
  if run[twin].cup != :duplicate(sample) { return none }

  some(:exactly(first)) = run[at].reading else return none
  some(:exactly(second)) = run[twin].reading else return none
  if first < 0 or second < 0 { return none }

  // A duplicate can pass though a check or a blank failed, or with too much of a trace in it.
  if not verdicts.is_between_good_checks(run, twin, rules)
      or verdicts.is_doubted_by_rate(run, twin, rules) {
    return none
  }

  if verdicts.follows_bad_blank(run, twin, rules) and not rules.averages_after_bad_blank {
    return none
  }

  Mean.units((first.units + second.units) * 5)
}
