// Starting a run, and withdrawing it.
import system { FakeDisk }
import ./bench { Bench, left, report_names, right }

with Fs, Disk, FileInfo, FileControl = FakeDisk.new()

test "a run starts only after a yes, and undo can't bring its samples back" {
  var bench = Bench.new()
  expect bench.press("s").contains("There are no samples to run.")
  expect bench.press("aAsh\rN1..3\rJs").contains("Checks must read 50 ± 10%.")
  _ = bench.press("n")
  expect bench.order() == "N2 N1 N3"
  expect bench.press("sy").contains("Run 1 of 1: waiting for readings")
  expect bench.press("1u").contains("nothing to undo") and bench.order() == ""
}

test "a run can be withdrawn once, to make room for a rush job" {
  var bench = Bench.new()
  expect bench.press("aAsh\rN1..2\rsy1ABirch\rX\r2wy").contains("Withdrew run 1.")
  expect bench.order() == "X N1 N2"
  expect bench.press("sy{right}").contains("Run 2 of 2: waiting")
  expect bench.press("{left}{left}").contains("Run 1 of 2: withdrawn")
  expect bench.press("w").contains("This run isn't waiting")
}

test "the run that's shown is the one that's withdrawn, and undo can't lose its samples" {
  var bench = Bench.new()
  _ = bench.press("aAsh\rN1\rsy1aBirch\rX\rsy1aCedar\rY\r")
  expect bench.press("2{left}wy").contains("Withdrew run 1.")
  expect bench.state.lab.runs.map(run => run.status) == [:withdrawn, :waiting]
  expect bench.press("u").contains("nothing to undo") and bench.order() == "N1 Y"
}

test "a run has a tray map until it's withdrawn" {
  var bench = Bench.new()
  expect bench.press("aAsh\rN1\rsy").contains("The tray map is runs/run-001-tray.txt.")
  expect report_names() == "run-001-cups.csv run-001-tray.txt"
  _ = bench.press("wy")
  expect report_names() == "run-001-withdrawn.txt"
}
