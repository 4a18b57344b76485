import csv
import ./helpers { Digit, Small, Zeros, exact, order_of, sketch }
import ./reports { Report }
import ./rules { Amount, Dilution, DilutionStep, Number }

const now = Moment.epoch()

test "a run keeps the tray and the rules that it started with" {
  var lab = Lab.new()
  lab.add_batch("Ash", ["N1", "N2"], :ordinary, false)
  planned = lab.next_run()
  lab.start_run(now)
  lab.rules.samples_between_checks = 1
  expect order_of(lab.queue) == "" and lab.runs[0].cups == planned and lab.runs[0].rules == Rules {}
}

test "a withdrawn run's samples wait only for rush jobs, and its number isn't used again" {
  var lab = Lab.new()
  lab.add_batch("Ash", ["N1", "N2"], :ordinary, false)
  lab.start_run(now)
  lab.add_batch("Birch", ["B1"], :ordinary, false)
  lab.add_batch("Cedar", ["C1"], :ordinary, true)
  lab.withdraw_run(0)
  expect order_of(lab.queue) == "C1 N1 N2 B1"
  lab.start_run(now)
  expect lab.runs.map(run => run.number) == [1, 2]
}

test "what isn't accepted is queued again, with blanks where the readings call for them" {
  var lab = Lab.new()
  lab.rules.samples_between_checks = 3
  lab.add_batch("Ash", ["N1", "N2", "N3", "N4", "N5"], :ordinary, false)
  lab.start_run(now)
  expect sketch(lab.runs[0].cups) == "CBodoCBoooC"

  // Loosening the rule now doesn't rescue the last check.
  lab.rules.check_tolerance = 50
  lab.add_batch("Birch", ["B1"], :ordinary, false)
  lab.record_readings(0, exact([50, 0, 20, 21, 30, 52, 0, 400, 2, none, 58]))
  expect order_of(lab.queue) == "N3 N4 N5 B1"
  expect lab.queue.samples.map(sample => sample.notes())
    == ["rerun rich", "rerun faint", "rerun rich?", ""]
  expect sketch(lab.next_run()) == "CBrdBfCBooC"
}

test "a rerun keeps its rush and the level that the technician gave it" {
  var lab = Lab.new()
  lab.add_batch("Ash", ["N1"], :faint, true)
  lab.start_run(now)
  lab.record_readings(0, exact([none, 0, 500, 500, 50]))
  expect lab.queue.samples.map(sample => sample.notes()) == ["rush rerun faint rich?"]
}

test "a rerun that read exactly the rich or the faint limit is marked so" {
  var lab = Lab.new()
  (lab.rules.rich_from, lab.rules.faint_up_to) = (80, 3)
  lab.add_batch("Ash", ["N1", "N2", "N3", "N4"], :ordinary, false)
  lab.start_run(now)
  lab.record_readings(0, exact([none, 0, 80, 80, 79.999999, 3.000001, 3, 50]))
  expect lab.queue.samples.map(sample => sample.level) == [:rich, :ordinary, :ordinary, :faint]
}

test "readings go to one run, and stay there whatever happens to the others" {
  var lab = Lab.new()
  for name in ["N1", "N2", "N3"] {
    lab.add_batch("Ash", [name], :ordinary, false)
    lab.start_run(now)
  }

  lab.record_readings(1, exact([50, 0, 20, 90, 50]))
  expect lab.runs.map(run => run.status)
    == [:waiting, :measured(exact([50, 0, 20, 90, 50])), :waiting]
  lab.withdraw_run(2)
  lab.record_readings(0, exact([50, 0, 7, 7, 50]))
  lab.start_run(now)
  expect lab.runs.map(run => run.status) == [
    :measured(exact([50, 0, 7, 7, 50])),
    :measured(exact([50, 0, 20, 90, 50])),
    :withdrawn,
    :waiting,
  ]
}

test "a faint rerun gets a blank after soil that read rich or wasn't read, whatever its mark" {
  var lab = Lab.new()
  lab.add_batch("Ash", ["heap"], each(:ordinary, :faint), false)
  lab.add_batch("Birch", ["pond"], :faint, false)
  lab.start_run(now)
  (heap, its_duplicate): (Amount?, Amount?) = each((none, none), (500, 500), (0.1, 500))
  lab.record_readings(0, exact([70, 0, heap, its_duplicate, 1, 50]))
  expect sketch(lab.next_run()).ends_with("dBfC")
}

test "a sample that the rate puts in doubt comes back as faint?, whatever its reason" {
  var lab = Lab.new()
  lab.add_batch("Ash", ["N1", "N2", "N3", "N4", "N5"], :ordinary, false)
  lab.start_run(now)
  lab.record_readings(0, exact([70, 0, 20000, 20000, 9, 20000, none, none, 50]))
  expect lab.queue.samples.map(sample => sample.notes())
    == ["rerun rich", "rerun faint?", "rerun rich", "rerun rich?", "rerun rich? faint?"]
}

test "a rerun that read <N is faint" {
  var lab = Lab.new()
  lab.add_batch("Ash", ["N1"], :ordinary, false)
  lab.start_run(now)
  lab.record_readings(0, List.filled(5, some(Reading.less_than(0.01))))
  expect lab.queue.samples.map(sample => sample.notes()) == ["rerun faint"]
}

test "a rerun that was over range is rich, and the sample after it is faint?" {
  var lab = Lab.new()
  lab.rules.top_of_range = 60
  lab.add_batch("Ash", ["N1", "N2", "N3", "N4"], :ordinary, false)
  lab.start_run(now)
  var readings = exact([50, 0, 59, 61, 30, 61, 30, 50])
  if each(false, true) { (readings[3], readings[5]) = (:over, :over) }
  lab.record_readings(0, readings)
  expect lab.queue.samples.map(sample => sample.notes())
    == ["rerun rich? x10", "rerun faint?", "rerun rich x10", "rerun faint?"]
}

test "a new mark replaces what a rerun's last run showed" {
  var lab = Lab.new()
  lab.add_batch("Ash", ["heap"], :ordinary, false)
  lab.add_batch("Birch", ["pond"], :rich, false)
  lab.start_run(now)
  lab.record_readings(0, exact([50, 0, none, none, 1, 0, 50]))
  expect lab.queue.samples.map(sample => sample.notes()) == ["rerun rich?", "rerun rich faint?"]
  expect sketch(lab.next_run()) == "CBodBrBC"
  lab.queue.set_level(each(0, 1), :ordinary)
  expect not sketch(lab.next_run()).contains("dB")
}

// What the instrument reads in a cup, every time. These are at the default rules' limits.
table Strength | reading: Amount? {
  low          | 5
  middling     | 20
  high         | 100
  over_range   | none
}

data Soil { mark: Level, own: Strength, in_duplicate: Strength }

// Each sample's batch number is its place in `soils`. Blanks are clean.
fn readings_of(cups: [Cup], soils: [Soil], check: Amount) -> List<Amount?> {
  cups.map(cup => match cup {
    :check => some(check)
    :blank => some(Amount(0))
    :sample(sample) => soils[sample.batch - 1].own.reading
    :duplicate(sample) => soils[sample.batch - 1].in_duplicate.reading
  })
}

test "if soil reads as it did before, its trace reaches no faint rerun and no check" (
  first: Soil,
  rest: List<Soil>,
  limit: Small,
  every_nth: Small,
) {
  soils = [first].list() + rest
  var lab = Lab.new()
  (lab.rules.samples_between_checks, lab.rules.duplicate_every) = (limit, every_nth)
  for soil in soils { lab.add_batch("Ash", ["N1"], soil.mark, false) }

  // Every check fails the first time, so everything is rerun.
  for at, check in [Amount(70), Amount(50)] {
    lab.start_run(now)
    lab.record_readings(at, exact(readings_of(lab.runs[at].cups, soils, check)))
  }

  expect not lab.runs[1].verdicts().has(:rerun(:carry_over))
  measured = lab.runs[1].measured()
  for at in 1..measured.size {
    if measured[at].cup is :check {
      expect measured[at - 1].amount() is some(before) and before < 100
    }
  }
}

test "a rerun's dilution changes by its own run's step, even if its duplicate is past a check" {
  var lab = Lab.new()
  lab.rules = Rules { top_of_range: 500, dilution_step: 3, samples_between_checks: 1 }
  lab.add_batch("Ash", ["N1"], :ordinary, false)
  lab.start_run(now)
  lab.rules = Rules {}
  lab.record_readings(0, exact([50, 0, 499, 50, 0, 501, 50]))
  expect lab.queue.samples.map(sample => sample.dilution) == [3]
}

// A made-up instrument reads what's in the cup, but flattens out above 600 or says OVER.
fn read_cup(cup: Cup, strengths: [Int], says_over: Bool) -> Reading? {
  sample = cup.soil() else return :exactly(if cup is :check { 50 } else { 0 })
  in_cup = Number(strengths[sample.batch - 1]).div(sample.dilution, :half_even)
  if in_cup <= 600 { return :exactly(Amount(in_cup)) }
  if says_over { :over } else { :exactly(600) }
}

test "from any dilution and with any step, each sample gets one result, and it is true" (
  soils: List<(Digit, Zeros, Dilution)>,
  step: DilutionStep,
  says_over: Bool,
) {
  strengths = soils.first_items(6).map(((digit, zeros, _)) => digit * 10.pow(zeros))
  var lab = Lab.new(), reported = List<Int>()
  lab.rules = Rules { top_of_range: 501, dilution_step: step }
  for at in 0..strengths.size {
    lab.add_batch("Ash", ["N1"], :ordinary, false)
    lab.queue.dilute_sample(at, soils[at].2)
  }

  // Fourteen steps of 2 cross all the dilutions, and a neighbor's trace may cost as many runs
  // again.
  for at in 0..30 {
    if lab.queue.samples.is_empty() { break }
    lab.start_run(now)
    lab.record_readings(at, lab.runs[at].cups.map(cup => read_cup(cup, strengths, says_over)))
    for row in csv.rows(Report.results.contents(lab.runs[at]), ',') {
      if row[6] != "accepted" { continue }
      batch = row[2].to_int() else panic("a sample has a batch")
      result = Number.read(row[7]) else panic("a result is a number")
      reported.push(batch)

      // The instrument rounds to six decimals, and a dilution of 10,000 makes that two.
      expect (result - Number(strengths[batch - 1])).abs() <= 0.005
    }
  }

  expect reported.sorted() == List.filled_by(strengths.size, at => at + 1)
}
