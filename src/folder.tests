import csv
import system { FakeDisk }
import ./helpers { exact, load_lab, put_lab, replace_in, sketch, write_missing_reports }
import ./rules { Amount, FolderCode, Reading }

with Fs, Disk, FileInfo, FileControl = FakeDisk.new()

// Loads a lab.json whose one run has a cup for each letter, as in `helpers.sketch`, and allows two
// samples between checks. A d is the duplicate of a rich sample. The run is tried in each saved
// version.
fn load_tray(letters: Str) -> Text {
  cups = letters.bytes.map(letter => {
    level = match letter {
      'f' => "faint"
      'o' => "ordinary"
      else => "rich"
    }

    soil = `{"batch":1,"customer":"Ash","name":"N1","level":"` + level + `"}`
    match letter {
      'C' => copy `"check"`
      'B' => copy `"blank"`
      'd' => `{"duplicate":` + soil + "}"
      else => `{"sample":` + soil + "}"
    }
  })

  version = each("", `"stet_version":2,`, `"stet_version":3,`)
  run = version + `"number":1,"started":"2027-01-09T09:00:00Z","rules":{"samples_between_checks":2}`
  _ = lock("lab")
  io.save("lab/lab.json", `{"runs":[{` + run + `,"cups":[` + cups.join(",") + "]}]}")
  sketch(load_lab().runs[0].cups)
}

test "a saved run that keeps the rules is loaded, even if it would be laid out otherwise today" {
  letters = each("CBrdBCBfC", "CoBBoCfrBC", "CrBfC", "CroC")
  expect load_tray(letters) == letters
}

test "a saved run with too many samples between checks is refused" {
  expect load_tray(each("CoooC", "CoBoBoC", "CoCrdoC", "CoooCoC")) fails json.Error { .. }
}

test "a saved run with no blank after a rich sample that needs one is refused" {
  expect load_tray(each("CrfC", "CrBCdfC", "CorC")) fails json.Error { .. }
}

test "a saved run that doesn't begin and end with a check is refused" {
  expect load_tray(each("", "oC", "Co", "CoCB")) fails json.Error { .. }
}

type LabStep = add_batch | start | withdraw(run: u8) | record(run: u8)

// Does what the interface does: saves the change, and then writes the run's reports.
fn take_step(edit current: Lab, step: LabStep) {
  var changed_run: Size? = none
  match step {
    :add_batch | :start => {
      current.add_batch("Ash", ["N1"], :ordinary, false)
      if step is :start {
        changed_run = current.runs.size
        current.start_run(Moment.epoch())
      }
    }
    :withdraw(run) | :record(run) => {
      at = run % max(current.runs.size, 1)
      if current.runs.get(at)?.status != :waiting { return }
      changed_run = at
      if step is :withdraw(_) {
        current.withdraw_run(at)
      } else {
        current.record_readings(at, current.runs[at].cups.map(_ => some(Reading.exactly(50))))
      }
    }
  }

  (opened, earlier) = load("lab")
  var kept = opened
  kept.save(earlier, current)
  if changed_run is some(at) { kept.update_reports([current.runs[at]]) }
}

test "a backup of lab.json, or none, is loaded only if no run has changed since" (
  before_backup: List<LabStep>,
  since_backup: List<LabStep>,
) {
  _ = lock("lab")
  io.save("lab/runs/{each("notes.txt", "run-099-results.csv.bak", "run-99-tray.txt")}", "mine")
  var current = Lab.new()
  for step in before_backup.first_items(6) { take_step(edit current, step) }
  backup = copy current
  for step in since_backup.first_items(3) { take_step(edit current, step) }

  if backup == Lab.new() { io.remove("lab/lab.json") } else { put_lab(backup) }
  loaded = some(load_lab()) catch _ { none }
  expect loaded == if backup.runs == current.runs { some(backup) } else { none }
}

// These are alike in ways that a loose comparison would miss.
table LookAlike | text: Str {
  plain         | "N1"
  longer        | "N10"
  lower         | "n1"
  signed        | "+N1"
  listed        | `N1; "top", left`
  heading       | "Cup"
}

type Difference = nothing | code | customer | name | order | dilution | one_more | reading

// Returns a lab whose run 1 has this report. Both its checks fail, so even the rerun list has all
// of its samples. A difference is made at the sample or the cup that `at` picks.
fn lab_with(
  report: Report,
  names: [LookAlike],
  difference: Difference = :nothing,
  at: Size = 0,
) -> Lab {
  var made = Lab.new()
  made.rules.folder_code = if difference is :code { ["", "CU", "ZN1"][at % 3] } else { "ZN" }
  picked = at % names.size
  for place, name in names {
    other = LookAlike.all[(Int(name) + 1 + at % (LookAlike.all.size - 1)) % LookAlike.all.size]
    customer = if place == picked and difference is :customer { other } else { name }
    sample = if place == picked and difference is :name { other } else { name }
    made.add_batch(customer.text, [sample.text], :ordinary, false)
  }

  made.add_batch("Ash", if difference is :one_more { ["X", "Y"] } else { ["X"] }, :ordinary, false)
  if difference is :order { made.queue.move_sample(picked, :later) }
  if difference is :dilution { made.queue.dilute_sample(picked, 10) }
  made.start_run(Moment.epoch())

  var readings = made.runs[0].cups.map(_ => some(Reading.exactly(70)))
  if difference is :reading { readings[at % readings.size] = :exactly(70.000001) }
  match report {
    :tray_map | :cup_list => {}
    :results | :rerun_list => made.record_readings(0, readings)
    :withdrawal => made.withdraw_run(0)
  }

  made
}

fn opens() -> Bool {
  _ = load_lab() catch _ { return false }
  true
}

test "any one report keeps a folder from opening, if it shows that its run is another" (
  first: LookAlike,
  rest: List<LookAlike>,
  at: u8,
) {
  _ = lock("lab")
  names = [first].list() + rest.first_items(4)
  report = each(Report.all)
  saved = lab_with(report, names)
  put_lab(saved)
  for difference in Difference.all {
    run = lab_with(report, names, difference, at).runs[0]
    io.save("lab/runs/{report.file_name(run)}", report.contents(run))
    expect opens()
      == (difference is :nothing or (difference is :reading and report is not :results))
  }
}

// Returns a lab that has recorded these readings for Ash Farm's N1..N3, or is waiting for some.
fn ash_farm_lab(readings: [Amount?] = [], code: FolderCode = "") -> Lab {
  var made = Lab.new()
  made.rules.folder_code = code
  made.add_batch("Ash Farm", ["N1", "N2", "N3"], :ordinary, false)
  made.start_run(Moment.epoch())
  if not readings.is_empty() { made.record_readings(0, exact(readings)) }
  made
}

fn write_folder(saved: Lab) {
  _ = lock("lab")
  put_lab(saved)
  write_missing_reports()
}

test "another folder's lab.json is refused if it has other readings or another code" {
  (own, other, report) = each(
    (
      ash_farm_lab([50, 0, 20, 24, 30, 12, 50]),
      ash_farm_lab([50, 0, 40, 41, 42, 43, 50]),
      "results",
    ),
    (ash_farm_lab([50, 0, 20, 24, 30, 12, 50]), ash_farm_lab([50, 0, 20, 24, 30, 12, 70]), "rerun"),
    (ash_farm_lab(code: "ZN"), ash_farm_lab(code: "CU"), "cups"),
  )
  write_folder(own)
  put_lab(other)
  before = copy Fs.files
  expect load_lab() fails OtherRun { report: "run-001-{report}.csv", number: 1 }
  expect Fs.files == before
}

test "a folder opens with any of its reports missing, and writes that one again" {
  saved = ash_farm_lab([50, 0, 20, 24, 30, 12, 50])
  write_folder(saved)
  before = copy Fs.files
  io.remove("lab/runs/{each(io.list_names("lab/runs"))}")
  write_missing_reports()
  expect Fs.files == before
}

test "a folder opens with readings in its cup list, however a spreadsheet saved them" (
  name: LookAlike,
  typed: Text,
) {
  saved = lab_with(:cup_list, [name], each(:nothing, :dilution))
  write_folder(saved)
  var rows = csv.rows(io.read_text("lab/runs/run-001-cups.csv"), ',')
  for at in 1..rows.size {
    rows[at][5] = ["50.4", "0,02", "<0.01", "OVER", copy typed][at % 5]
  }

  rows.push(List.filled(7, Text()))

  (start, separator, ending): (Text, csv.Separator, csv.LineEnding) =
    each(("", ',', :lf), ("\u{feff}", ';', :crlf), ("", '\t', :crlf))
  var file = start
  for row in rows { csv.add_exact_row(edit file, row, separator, ending) }
  io.save("lab/runs/run-001-cups.csv", file)
  expect load_lab() == saved
}

test "a report that's been edited in any other way is refused" {
  write_folder(ash_farm_lab([50, 0, 20, 24, 30, 12, 50]))
  (report, from, to) = each(
    ("tray.txt", "T1-A7  Check", "T1-A7  Check  fresh"),
    ("cups.csv", "N3,,1", "N3,,1,wet"),
    ("cups.csv", "N3", `"N3`),
    ("results.csv", "accepted,12", "accepted,13"),
    ("rerun.csv", "id,kind,batch,customer,sample,reason,dilution", ""),
  )
  replace_in("lab/runs/run-001-{report}", from, to)
  expect load_lab() fails OtherRun { report: "run-001-{report}", number: 1 }
}
