// Opening the folders that earlier versions of the program wrote, the oldest first.
import io
import system { FakeDisk }
import ../folder
import ../helpers { exact, load_lab, put_lab, replace_in, sketch, write_missing_reports }
import ../report_match
import ../reports { Report }
import ../runs { Run }
import ./bench { Bench, ash_farm, left, report_means, reported }

with Fs, Disk, FileInfo, FileControl = FakeDisk.new()

// Fills the folder lab with the files of one that an earlier version wrote.
fn copy_to_lab(files: [(Str, [u8])]) {
  root: Path = "lab"
  _ = folder.lock(root)
  for (name, contents) in files {
    io.save(root.inside(name) else panic("it's inside the folder"), contents)
  }
}

// A rerun didn't yet keep what its last run had shown, as `rich?` or `faint?`.
const before_rerun_hints = embed "../../test/older-folders/before-rerun-hints/"

test "a lab.json from before reruns kept what they had shown is loaded" {
  copy_to_lab(before_rerun_hints)
  saved = load_lab()
  expect saved.queue.samples.map(sample => sample.notes()) == ["rerun faint", "rerun faint"]
  expect sketch(saved.runs[0].cups) == "CBodoC"
  expect saved.runs[0].status == :measured(exact([50, 0, 0.1, 500, 1, 70]))
}

// There were no codes and no carry-over rate. Run 2 is waiting, and run 1 was recorded as
// 50, 0, -400, -400, 20000, 9, 50.
const before_carry_over = embed "../../test/older-folders/before-carry-over/"

test "an older folder has a carry-over rate for its next run, and none for those it has started" {
  copy_to_lab(before_carry_over)
  var older = load_lab()
  older.add_batch("Cedar", ["N1"], :ordinary, false)
  older.start_run(Moment.epoch())
  put_lab(older)
  expect load_lab() == older
  expect older.runs.map(run => run.rules.carry_over) == [0, 0, 0.1]
  expect older.runs.map(run => run.cup_id(0)) == ["R1-T1-A1", "R2-T1-A1", "R3-T1-A1"]
}

test "an older folder's recorded run keeps its ids, verdicts and results" {
  copy_to_lab(before_carry_over)
  var older = load_lab()

  // The second time, it's read as this version of the program saves it.
  if each(false, true) {
    put_lab(older)
    older = load_lab()
  }

  expect older.runs[0].verdicts().count(verdict => verdict is :accepted) == 3
  expect older.queue.samples.is_empty()
  write_missing_reports()
  expect io.read_text("lab/runs/run-001-results.csv")
    == "\u{feff}"
      + [
        "id,kind,batch,customer,sample,reading,verdict,result,dilution",
        "R1-T1-A1,check,,,,50,passed,,",
        "R1-T1-A2,blank,,,,0,passed,,",
        `"R1-T1-A3","sample","1","Ash Farm","N1","-400","accepted","-400","1"`,
        `"R1-T1-A4","duplicate","1","Ash Farm","N1","-400","passed","","1"`,
        "R1-T1-A5,sample,1,Ash Farm,N2,20000,accepted,20000,1",
        "R1-T1-A6,sample,1,Ash Farm,N3,9,accepted,9,1",
        "R1-T1-A7,check,,,,50,passed,,",
        "",
      ].join("\r\n")
}

test "an older folder's waiting run reruns a sample that reads below zero, but not a trace" {
  copy_to_lab(before_carry_over)
  var older = load_lab()
  older.record_readings(1, exact([50, 0, -400, -400, 20000, 9, 50]))
  put_lab(older)
  expect load_lab().runs[1].verdicts()
    == [:passed, :passed, :rerun(:below_zero), :passed, :accepted, :accepted, :passed]
}

// A tray map's grids had no batch numbers, and the reports had no column for dilutions. Run 1 is
// recorded, with a rerun. Run 2 was withdrawn, and run 3 is waiting.
const before_numbered_grids = embed "../../test/older-folders/before-numbered-grids/"

test "an earlier version's reports are taken for their own runs, and for no diluted one" {
  copy_to_lab(before_numbered_grids)
  var older = load_lab()
  expect older.runs.size == 3

  older.withdraw_run(2)
  older.queue.dilute_sample(0, 10)
  diluted = Run.new(3, older.runs[2].started, older.runs[2].rules, older.queue.samples)
  report = each(Report.tray_map, Report.cup_list)
  expect not report_match.is_of(report, diluted, io.read("lab/runs/{report.file_name(diluted)}"))
}

// There was no top either. Run 1 was recorded as 50, 0, 21, 21, 20000, 200, 50, and run 2, of a new
// N1..N3, is waiting.
const before_dilutions = embed "../../test/older-folders/before-dilutions/"

test "an older folder has no top and no dilutions, and a new top doesn't reach its runs" {
  copy_to_lab(before_dilutions)
  var bench = Bench.new()
  expect bench.state.lab.rules.top_of_range is none and bench.state.lab.rules.dilution_step == 10
  bench.set_rules([(:top_of_range, "500")])
  expect io.read_text("lab/lab.json").starts_with(`{"stet_version":3,`)

  bench.restart()
  expect reported() == "accepted 21, accepted 20000, accepted 200"
  _ = bench.record("50 0 21 21 600 OVER 50")
  expect io.read_text("lab/runs/run-002-results.csv").lines()[5..7] == [
    "R2-T1-A5,sample,2,Ash Farm,N2,600,accepted,600,1",
    "R2-T1-A6,sample,2,Ash Farm,N3,,no reading,,1",
  ]
  expect bench.dilutions() == [1]
}

// Run 1 was recorded as 50, 0, 20, 24, 30, 12, 50, and run 2, of a new N1..N3, is waiting.
const before_means = embed "../../test/older-folders/before-means/"

test "an older folder opens with first, and a change to mean doesn't reach its runs" {
  copy_to_lab(before_means)
  var bench = Bench.new()
  expect bench.press("3").contains("Duplicate result first ")
  bench.set_rules([(:duplicate_result, "mean")])
  expect io.read_text("lab/lab.json").starts_with(`{"stet_version":3,`)

  bench.restart()
  expect reported() == "accepted 20, accepted 30, accepted 12"
  _ = bench.record("50 0 20 24 30 12 50")
  expect io.read_text("lab/runs/run-002-results.csv").contains(",N1,20,accepted,20,1\r")

  // A run that starts now has the mean, and keeps it when the rule is set back.
  bench.add_ash_farm()
  _ = bench.run("50 0 20 24 30 12 50")
  results = io.read_text("lab/runs/run-003-results.csv")
  expect results.contains(",N1,20,accepted,22,1\r")
  if each(false, true) { bench.set_rules([(:duplicate_result, "first")]) }
  io.remove("lab/runs/run-003-results.csv")
  bench.restart()
  expect io.read_text("lab/runs/run-003-results.csv") == results
}

// Only rich soil left a trace, and a mean took no account of blanks. Run 1 has the mean of N2 and a
// duplicate that follows a failed blank. Run 2 was recorded as 50, 0, 20, 21, 99, 1, 50 at a rate
// of 1%, and run 3 is waiting at that rate.
const before_traces_of_any_soil = embed "../../test/older-folders/before-traces-of-any-soil/"

test "an older folder's recorded runs keep their means and verdicts, and are written as they were" {
  copy_to_lab(before_traces_of_any_soil)
  var bench = Bench.new()
  if each(false, true) { bench.set_rules([(:carry_over, "2")]) }
  if each(false, true) { io.remove_tree("lab/runs") }
  bench.restart()
  expect bench.press("2{left}").contains("N3 #2 Ash Farm 1 accepted")
  expect bench.press(left).contains("N2 #1 Ash Farm 30 mean 33 accepted")
  for (name, contents) in before_traces_of_any_soil {
    if name.strip_prefix("runs/") is some(report) {
      expect io.read("lab/runs/{report}") == contents
    }
  }
}

test "an older folder's waiting run is judged by the share of any soil, after a restart too" {
  copy_to_lab(before_traces_of_any_soil)
  var bench = Bench.new()
  if each(false, true) {
    bench.set_rules([(:carry_over, "0")])
    bench = Bench.new()
  }

  expect bench.record("50 0 20 21 99 1 50").contains("N3 #3 Ash Farm 1 carry-over")
  bench = Bench.new()
  expect bench.press("2").contains("N3 #3 Ash Farm 1 carry-over") and bench.order() == "N3"
  expect bench.press(left).contains("N3 #2 Ash Farm 1 accepted")
}

test "an older folder's waiting run leaves out a duplicate that follows a failed blank" {
  var bench = ash_farm([report_means, (:samples_between_checks, "3"), (:duplicate_every, "1")])
  bench.start()
  replace_in("lab/lab.json", `"stet_version":3,"number"`, `"stet_version":2,"number"`)
  replace_in("lab/lab.json", `,"traces_only_rich":false,"averages_after_bad_blank":false`, "")
  expect io.read_text("lab/lab.json").contains(`"stet_version":2`)

  bench = Bench.new()
  _ = bench.record("50 0 20 24 30 50 6 36 12 12 50")
  expect reported() == "accepted 22, accepted 30, blank failed"
  expect Bench.new().state.lab == bench.state.lab
}
