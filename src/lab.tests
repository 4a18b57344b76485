const now = Moment.epoch()

fn Lab.order(self) -> Text { @queue.samples.map(sample => sample.name).join(" ") }

test "a run keeps the tray and the rules that it started with" {
  var lab = Lab.new()
  lab.add_batch("Ash", ["N1", "N2"], :ordinary, false)
  planned = lab.next_run()
  lab.start_run(now)
  lab.rules.samples_between_checks = 1
  expect lab.order() == "" and lab.runs[0].cups == planned and lab.runs[0].rules == Rules {}
}

test "a withdrawn run's samples wait only for rush jobs, and its number isn't used again" {
  var lab = Lab.new()
  lab.add_batch("Ash", ["N1", "N2"], :ordinary, false)
  lab.start_run(now)
  lab.add_batch("Birch", ["B1"], :ordinary, false)
  lab.add_batch("Cedar", ["C1"], :ordinary, true)
  lab.withdraw_run(0)
  expect lab.order() == "C1 N1 N2 B1"
  lab.start_run(now)
  expect lab.runs.map(run => run.number) == [1, 2]
}
