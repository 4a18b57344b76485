// A disk that's full or failing, and what a crash leaves behind.
import io
import system { FakeDisk }
import ../folder
import ./bench { Bench, busy_bench, changes, escape, report_names }

with Fs, Disk, FileInfo, FileControl = FakeDisk.new()

test "a change that can't be saved isn't made" {
  var bench = Bench.new()
  _ = bench.press("aAsh\rN1..2\r")
  Fs.free_bytes = 0
  expect bench.press(each("J", "x", "u", "aBirch\rX\r")).contains("That change wasn't made")
  expect bench.order() == "N1 N2" and Bench.new().order() == "N1 N2"

  // Nor has it added to what can be undone, or taken from it.
  Fs.free_bytes = 1_000_000
  _ = bench.press(escape)
  expect bench.press("u").contains("Undone.") and bench.order() == ""
  expect bench.press("u").contains("nothing to undo")
}

test "whichever call to the disk fails, the screen shows the lab that's saved" {
  var bench = busy_bench()
  (question, answer) = each(changes)
  _ = bench.press(question)
  before = bench.state.lab
  calls_before_fault = each(0..=24)
  Fs.failing_calls = [calls_before_fault]
  is_refused = bench.press(answer).contains("That change wasn't made")
  expect calls_before_fault < 24 or not is_refused  // So the faults reach the end of the save.
  Fs.failing_calls = []
  expect (bench.state.lab == before) == is_refused
  expect folder.load("lab").1 == bench.state.lab
}

test "a failed change that can't be taken off the disk is reported, and the next save drops it" {
  var bench = Bench.new()
  _ = bench.press("aAsh\rN1..3\r")
  Fs.syncs_before_failure = 1
  expect bench.press("x").contains("may be back at the next start")
  Fs.syncs_before_failure = none
  expect bench.order() == "N1 N2 N3" and Bench.new().order() == "N2 N3"
  _ = bench.press("J")
  expect bench.order() == "N2 N1 N3" and Bench.new().order() == "N2 N1 N3"
}

test "a tray map that couldn't be written is reported, and written at the next start" {
  var bench = Bench.new()
  io.remove("lab/runs")
  expect bench.press("aAsh\rN1\rsy").contains("The run is saved, but not its files.")
  bench.restart()
  expect report_names() == "run-001-cups.csv run-001-tray.txt"
}

test "a withdrawn run's tray map that a crash left behind is removed at the next start" {
  var bench = Bench.new()
  _ = bench.press("aAsh\rN1\rsy")
  tray_map = io.read("lab/runs/run-001-tray.txt")
  _ = bench.press("wy")
  io.save("lab/runs/run-001-tray.txt", tray_map)
  bench.restart()
  expect report_names() == "run-001-withdrawn.txt"
}
