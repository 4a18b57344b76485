import ./helpers { Digit, Zeros, measured }
import ./rules { Limit, Number }

// Returns each sample's verdict, under the default rules unless it's given others.
fn judged(words: Str, rules: Rules = Rules {}) -> Text {
  run = measured(words)
  List
    .filled_by(run.size, at => verdict(run, at, rules))
    .filter_map(each_verdict => {
      match each_verdict {
        :accepted => "ok"
        :rerun(reason) => reason.name
        :passed | :failed => none
      }
    })
    .join(" ")
}

test "a failed check spoils the stretch on each side of it, and no other" {
  run = "C50 B0 o9 C51 B0 o9 C56 B0 o9 C49 B0 o9 C50"
  expect judged(run) == "ok check_failed check_failed ok"
  expect untrusted_stretches(measured(run), Rules {})
    == [Stretch { opening: 3, closing: 6 }, Stretch { opening: 6, closing: 9 }]
}

test "a check that's missing or unread hasn't passed" {
  expect judged(each("C B0 o9 C50", "C50 B0 o9 C", "B0 o9 C50", "C50 B0 o9", "o9"))
    == "check_failed"
}

test "a sample with no reading is rerun" {
  expect judged("C50 B0 o o9 o9 C50") == "no_reading carry_over ok"
  expect judged("C50 B0 o o9 C50", Rules { carry_over: 0 }) == "no_reading ok"
}

test "how far below zero a sample may read is the lab's blank limit, at any rate" {
  rules = Rules { blank_limit: 2, carry_over: each(0, 0.1) }
  expect judged("C50 B0 o-2 o-2.000001 C50", rules) == "ok below_zero"
}

test "a failed blank spoils the samples after it, up to the next blank" {
  expect judged("C50 B2 o9 r200 B0 f1 C50") == "blank_failed blank_failed ok"
  expect judged("C50 B0 r200 B2 f1 o9 C50 B0 o9 C50") == "ok blank_failed blank_failed ok"
  expect judged("C50 B o9 C50") == "blank_failed"
}

test "a faint sample is rerun if the one before it turned out rich" {
  expect judged("C50 B0 o100 f9 C50") == "ok carry_over"
  expect judged("C50 B0 o100 o5 C50") == "ok carry_over"
  expect judged("C50 B0 o99 d101 f1 C50") == "ok carry_over"
  expect judged("C50 B0 o f1 C50") == "no_reading carry_over"
  expect judged(each("C50 B0 o99.9 f1 C50", "C50 B0 o100 o5.1 C50", "C50 B0 o100 B0 f1 C50"))
    == "ok ok"
}

test "a trace spoils a sample only if it's over both the blank limit and the tolerance" {
  expect judged("C50 B0 o20000 o200 o20000 d20000 o199.999999 C50") == "ok ok ok carry_over"
  expect judged("C50 B0 o20000 o199.999999 C50") == "ok carry_over"

  // Here the faint limit is out of the way. The second trace is a billionth over the blank limit.
  rules = Rules { faint_up_to: 0.1 }
  expect judged("C50 B0 o500 o1 o500.000001 o1 C50", rules) == "ok ok ok carry_over"
}

test "only soil leaves a trace, and only in the very next cup" {
  rules = Rules { carry_over: 100, check_value: 500 }
  expect judged("C500 B0 o99.999999 o9 o100 o9 C500", rules) == "ok carry_over ok carry_over"
  expect judged("C500 B0 o99.999999 o9 o100 o9 C500", Rules { ..rules, traces_only_rich: true })
    == "ok ok ok carry_over"
  expect judged("C500 B0 o-400 o9 C500", rules) == "below_zero ok"
  expect judged("C500 o9 o20000 B0 o9 C500", rules) == "ok ok ok"
  expect judged("C500 B0 o1000000000 o1000000000 o9 o9 C500", rules)
    == "ok carry_over carry_over carry_over"
  expect judged("C500 B0 o1000000000 o1000000000 o9 o90 C500", rules)
    == "ok carry_over carry_over ok"
}

test "a check is judged both with and without its trace, and other controls as read" {
  expect judged(each("C50 B0 o5000 C50", "C50 B0 o5000 C55", "C50 B0 o20000 d20000 B0.5 o9 C50"))
    .ends_with("ok")
  expect judged(each("C50 B0 o5000.000001 C50", "C50 B0 o5000 C55.1", "C50 B0 o5000 d5001 C50"))
    == "check_failed"
  expect judged("C50 B0 o9 o C45") == "ok no_reading"
}

test "a rate of 0 leaves only the rule for faint samples" {
  rules = Rules { carry_over: 0 }
  expect judged("C50 B0 o20000 o9 o o9 o20000 C45", rules) == "ok ok no_reading ok ok"
  expect judged("C50 B0 o20000 o5 o f9 C50", rules) == "ok carry_over no_reading carry_over"
}

test "a duplicate that disagrees or wasn't read spoils only its own sample" {
  expect judged("C50 B0 o9 o20 d30 o9 d9 C50") == "ok duplicate_failed ok"
  expect judged("C50 B0 o20 d C50") == "duplicate_failed"
  expect judged("C50 B0 o20 C50 B0 d30 o9 C50") == "duplicate_failed ok"
}

test "a sample is given the first of the reasons that apply" {
  expect judged("C50 B2 r200 f d C9").ends_with(" check_failed")
  expect judged("C50 B2 r200 f d C50") == "blank_failed no_reading"
  expect judged("C50 B2 r200 f-1 d C9").ends_with(" check_failed")
  expect judged("C50 B2 r200 f-1 d C50") == "blank_failed below_zero"
  expect judged("C50 B2 r200 f1 d C50") == "blank_failed blank_failed"
  expect judged("C50 B0 r200 f1 d C50") == "ok carry_over"
  expect judged("C50 B0 r99 f1 d C50") == "ok duplicate_failed"
}

test "<N fails a check, even if N would pass" {
  rules = Rules { check_value: 0.5 }
  expect judged("C0.5 B0 o9 C0.5", rules) == "ok"
  expect judged(each("C<0.5 B0 o9 C0.5", "C0.5 B0 o9 C<0.5"), rules) == "check_failed"
}

test "in any other cup, <N is judged as N" {
  expect judged("C50 B<0.5 o<0.1 d0.6 o9 o0.6 d<0.1 C50") == "ok ok ok"
  expect judged("C50 B0 o<0.1 d0.600001 C50") == "duplicate_failed"
  expect judged("C50 B0 o100 o<0.1 C50") == "ok carry_over"
}

const ranged = Rules { top_of_range: 500 }

test "a sample is over range if it reads above the top or OVER" {
  expect judged("C50 B0 o500 B0 o500.000001 B0 o> C50", ranged) == "ok over_range over_range"
  expect judged("C50 B0 o1000000000 B0 C50") == "ok"
}

test "over range comes after a failed check, and before the other reasons" {
  over = each("501", ">")
  expect judged("C50 B0 o{over} C9", ranged) == "check_failed"
  expect judged("C50 B2 r200 f{over} d C50", ranged) == "blank_failed over_range"
}

test "a control that's over range fails, even if it's within its own limit" {
  rules = Rules { top_of_range: 52, blank_limit: 60 }
  over = each("52.000001", ">")
  expect judged("C52 B52 o52 d52 C52", rules) == "ok"
  expect judged(each("C{over} B0 o9 C50", "C50 B0 o9 C{over}"), rules) == "check_failed"
  expect judged("C50 B{over} o9 C50", rules) == "blank_failed"
  expect judged("C50 B0 o52 d{over} C50", rules) == "duplicate_failed"
}

test "a duplicate that's in range is judged by its sample's number, if that has one" {
  expect verdict(measured("o501 d499"), 1, ranged) == :passed
  expect verdict(measured("o> d499"), 1, ranged) == :failed
}

test "a sample after soil that's over range is judged as after soil that wasn't read" {
  // The top is below the rich limit here.
  over = each("61", ">")
  rules = Rules { top_of_range: 60 }
  expect judged("C50 B0 o{over} o59 o60 o1 C50", rules) == "over_range carry_over ok ok"
  expect judged("C50 B0 o{over} o5.1 o{over} o5 o{over} f9 C50", Rules { ..rules, carry_over: 0 })
    == "over_range ok over_range carry_over over_range carry_over"
}

test "a check after soil that's over range has its trace taken off, if the soil has a number" {
  rules = Rules { top_of_range: 60, carry_over: 5 }
  expect judged(each("C50 B0 o80 C49", "C50 B0 o> C45"), rules) == "over_range"
  expect judged("C50 B0 o80 C48.999999", rules) == "check_failed"
  expect judged("C50 B0 o60 C45", rules) == "ok"
}

test "a diluted sample that reads faint or <N is too dilute, if nothing else is wrong" {
  expect judged("C50 B0 x5.000001 x5 x-0.5 x<0.01 o5 C50")
    == "ok too_dilute too_dilute too_dilute ok"
  expect judged("C50 B0 x0.4 x<0.4 C50", Rules { faint_up_to: 0.1 }) == "ok too_dilute"
  expect judged("C50 B0 x5 d9 x-1 o100 x5 C50") == "duplicate_failed below_zero ok carry_over"
}

test "rich, traces and the top go by a diluted cup as it was read" {
  expect judged("C50 B0 x99 o1 x500 o5.1 C50", ranged) == "ok ok ok ok"
}

test "each control is shown as passed or failed" {
  run = measured("C50 B0 o20 d21 B2 o20 d30 B o d20 C9 C")
  shown = List.filled_by(run.size, at => match verdict(run, at, Rules {}) {
    :passed => "+"
    :failed => "-"
    :accepted | :rerun(_) => "."
  })

  expect shown.join("") == "++.+-.--.---"
}

test "the untrusted stretches hold just the samples whose checks failed" (
  cups: List<(Bool, Bool)>,
) {
  words = cups.map(((is_check, is_good)) => if not is_check {
    "o9"
  } else if is_good {
    "C50"
  } else {
    "C9"
  })

  run = measured("C50 {words.join(" ")} C50")
  stretches = untrusted_stretches(run, Rules {})
  for at, one in run {
    if one.cup is :check { continue }
    is_inside = stretches.any(stretch => stretch.opening < at < stretch.closing)
    expect verdict(run, at, Rules {}) == if is_inside { :rerun(:check_failed) } else { :accepted }
  }
}

// A made-up instrument adds the rate's share of each soil's reading to the next cup, or to a check
// only if it's rich, and can't show a reading above `top`. Returns the cups as it reads them, given
// what they'd read with no trace.
fn with_traces(clean: [Measured], top: Amount, rules: Rules) -> List<Measured> {
  var run = List<Measured>(), carried = Number(0)
  for at, one in clean {
    read = Number(one.amount() else panic("each cup holds something")) + carried
    run.push(Measured { ..one, reading: if read <= top { :exactly(Amount(read)) } else { none } })
    share = read.mul_div(rules.carry_over.units, 100_000, :down) else panic("a share is smaller")
    is_felt = read >= rules.rich_from or clean.get(at + 1)?.cup != :check
    carried = if one.cup.soil() is not none and is_felt { share } else { 0 }
  }

  run
}

type ClosingCheck = Int where 35 <= it <= 56

test "no result is far from the truth, or vouched for by a drifted check, because of a trace" (
  amounts: List<(Digit, Zeros)>,
  closing: ClosingCheck,
) {
  rules = Rules { carry_over: each(0.001, 0.1, 2.5) }
  samples = amounts.first_items(8).map(((digit, zeros)) => "o{digit}{"0".repeat(zeros)}")
  clean = measured("C50 B0 {samples.join(" ")} C{closing}")
  run = with_traces(clean, 500_000, rules)
  for at, one in run {
    if verdict(run, at, rules) is not :accepted { continue }
    (some(result), some(truth)) = (one.amount(), clean[at].amount()) else panic("it was read")
    expect result - truth <= 0.5 or (result - truth) * 10 <= result
    expect 45 <= closing <= 55 or run[run.size - 2].reading is none
  }
}
