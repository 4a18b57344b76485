// Loading the instrument's file, and what's then shown and written.
import csv
import io
import system { FakeDisk }
import ../helpers { exact }
import ./bench {
  Bench, Cell, ash_farm, down, escape, left, report_names, reported, right, write_readings,
}

with Fs, Disk, FileInfo, FileControl = FakeDisk.new()

test "readings are previewed and recorded, and the reruns make the next run" {
  var bench = Bench.new()
  bench.set_rules([(:samples_between_checks, "3")])
  expect bench.press("1aAsh\rN1..6\rsyl").contains("Put the instrument's file in")
  bench.measure("50 0 20 21 30 51 0 12 13 14 58 0 15 50".words().map(cell => copy cell))
  preview = bench.press("l\r")
  expect preview.contains("14 of 14 cups have a reading.")
    and preview.contains("2 accepted, 4 to rerun.")
  expect bench.press("n").contains("waiting for readings")

  screen = bench.press("l\ry")
  for line in [
    "Not trusted: T1-A6 to T1-B4.",
    "T1-A5 N2 #1 Ash 30 accepted",
    "T1-A8 N3 #1 Ash 12 check failed",
    "T1-B1 Check 58 FAILED",
  ] {
    expect screen.contains(line)
  }

  rerun_list = bench.press("r")
  expect rerun_list.contains("N6") and not rerun_list.contains("N2")
  expect bench.press(each("l", "w")).contains("This run isn't waiting")
  expect Bench.new().order() == "N3 N4 N5 N6"

  // The last run's file is still there, and doesn't fit the new one.
  expect bench.press("1syl\r").contains(`this run has no cup "R1-T1-A1"`)
}

test "a clean run has nothing to rerun" {
  var bench = Bench.new()
  expect bench.press("aAsh\rN1\rsyr").contains("it has no rerun list")
  bench.measure(["50", "0", "20", "20", "50"])
  screen = bench.press("l\ryr")
  expect screen.contains("Every check passed.") and screen.contains("Nothing has to be rerun.")
  expect report_names() == "run-001-cups.csv run-001-rerun.csv run-001-results.csv run-001-tray.txt"
}

test "each untrusted stretch is named, until the names would crowd out the cups" {
  var bench = Bench.new()
  (samples, last_named) = each((200, "T5-A1 to T5-C5."), (2000, "T5-A1 to T5-C5,"))
  _ = bench.press("aAsh\rN1..{samples}\rsy")

  // Every twelfth cup is a check, and every fourth of those fails.
  bench.measure_shown(List.filled_by(bench.state.lab.runs[0].cups.size, at => if at % 48 == 12 {
    Cell.rich
  } else if at % 12 == 1 {
    :clean
  } else {
    :on_target
  }))

  screen = bench.press("l\ry").replace("\n", " ")
  expect screen.contains("Not trusted: T1-A1 to T1-C5,") and screen.contains(last_named)
  expect screen.contains("T1-A10 N7")
}

test "the newest file is offered first, and the one that's chosen is loaded" {
  var bench = Bench.new()
  _ = bench.press("aAsh\rN1\rsy")
  for name in ["b", "c", "a"] {
    Fs.time += 1_000_000_000
    io.save("lab/readings/{name}.csv", "id,reading\nfrom-{name},50\n")
  }

  expect bench.press("l\r").contains("from-a")
  expect bench.press("{down}\r").contains("from-c")
  expect bench.press("{down}\r").contains("from-b")
}

test "neither a hidden file nor a folder is offered" {
  var bench = ash_farm()
  bench.start()
  bench.measure(["50", "0", "20", "21", "30", "12", "50"])
  io.rename("lab/readings/out.csv", "lab/readings/.hidden.csv")
  io.make_folders("lab/readings/old")
  expect bench.press("l").contains("Put the instrument's file in the lab's readings/ folder.")
  expect bench.state.dialog is none
}

test "of two runs that look alike, readings go only to the one that their file names" {
  var bench = Bench.new()
  _ = bench.press("aAsh\rN1\rsy1aBirch\rN1\rsy")
  bench.measure(["50", "0", "20", "21", "50"])
  expect bench.press("{left}l\r").contains(`this run has no cup "R2-T1-A1"`)
  _ = bench.press(escape)
  expect bench.press("{right}l\r").contains("Record these readings for run 2?")

  // No key changes the run while the question is open, but it mustn't matter if one did.
  expect bench.press(left).contains("Run 2 of 2")
  bench.state.show_run(0)
  expect bench.press("y").contains("Run 2 of 2: 1 accepted")
  expect Bench.new().state.lab.runs.map(run => run.status)
    == [:waiting, :measured(exact([50, 0, 20, 21, 50]))]
  expect io.read_text("lab/runs/run-002-results.csv").contains("Birch,N1,20,accepted,20")
}

fn seven_ids(tray: Str) -> List<Text> { List.filled_by(7, at => "{tray}-A{at + 1}") }

test "a run takes readings only if their ids have the code that it started with" {
  var bench = ash_farm([(:folder_code, "zn")])
  bench.start()
  bench.set_rules([(:folder_code, "CU")])

  foreign = each("R1-T1", "CU-R1-T1")
  cells: List<Text> = ["50", "0", "21", "21", "30", "12", "50"]
  write_readings(seven_ids(foreign), cells)
  expect bench.press("2l\r").contains("this run has no cup \"{foreign}-A1\"")
  expect bench.press(escape).contains("waiting for readings")
  cup_list = io.read_text("lab/runs/run-001-cups.csv")
  expect cup_list.lines()[1..].map(line => copy line.cut(',').0) == seven_ids("ZN-R1-T1")

  write_readings(seven_ids(each("ZN-R1-T1", "zn-r1-t1")), cells)
  expect bench.press("l\ry").contains("3 accepted, 0 to rerun")
  bench.add_ash_farm()
  bench.start()
  expect io.read_text("lab/runs/run-002-cups.csv").contains("\nCU-R2-T1-A1,")
}

test "a sample that reads further below zero than the blank limit is rerun" {
  var bench = ash_farm()
  (second, outcome) =
    each(("-400", "below zero"), ("-0.51", "below zero"), ("-0.5", "accepted -0.5"))
  screen = bench.run("50 0 21 21 {second} 12 50")
  expect reported() == "accepted 21, {outcome}, accepted 12"
  expect screen.contains("{second} below zero") == (bench.order() == "N2")
}

test "a reading of <N is shown and written so, after a restart too" {
  var bench = ash_farm()
  bench.start()
  bench.measure(["50", "<0.01", "< 0.01", "0.3", "30", "12", "50"])
  if each(false, true) {
    file = io.read_text("lab/readings/out.csv")
    io.save("lab/readings/out.csv", file.replace(",", ";").replace(".", ","))
  }

  _ = bench.press("l\ry")
  if each(false, true) {
    io.remove("lab/runs/run-001-results.csv")
    bench.restart()
  }

  screen = bench.press("2")
  expect screen.contains("Blank <0.01 passed") and screen.contains("N1 #1 Ash Farm <0.01 accepted")
  expect reported() == "accepted <0.01, accepted 30, accepted 12"
  expect io.read_text("lab/runs/run-001-results.csv").contains(`"N1","<0.01","accepted","<0.01"`)
}

test "a blank that's only known to be under more than the limit fails" {
  var bench = ash_farm()
  _ = bench.run("50 <0.6 <0.01 0.3 30 12 50")
  expect reported() == "blank failed, blank failed, blank failed"
}

test "a name that looks like a formula is marked in the CSV files, and the folder opens again" {
  var bench = Bench.new()
  _ = bench.press("aAsh Farm\r+N, -N, 007\r")
  _ = bench.run("50 0 20 21 30 12 50")
  rows = csv.rows(io.read_text("lab/runs/run-001-{each("cups", "results")}.csv"), ',')
  expect rows.filter(row => row[1] == "sample").map(row => row[4]) == ["'+N", "'-N", "007"]

  tray_map = io.read_text("lab/runs/run-001-tray.txt").lines()
  expect tray_map.has("A  Check  Blank  #1 +N  #1 +N (dup)  #1 -N  #1 007  Check")
  for line in [
    "T1-A3  +N        #1 Ash Farm",
    "T1-A5  -N        #1 Ash Farm",
    "T1-A6  007       #1 Ash Farm",
  ] {
    expect tray_map.has(line)
  }

  bench.restart()
  expect bench.press("2").contains("Run 1 of 1: 3 accepted")
}
