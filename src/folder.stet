// The lab's folder on the disk. lab.json is the record, and the reports in runs/ are made from it
// after it has been saved.
import io
import json
import ./lab { Lab }
import ./reports { Report }
import ./runs { Run }

// Creates the folder if it's missing. Two copies of the program would overwrite each other's work,
// so this keeps others out for as long as the result is held.
pub fn open(root: Path) -> io.Lock {
  io.make_folders("{root}/runs")
  io.make_folders("{root}/readings")
  io.lock("{root}/", 0s)
}

// runs/ has this report, of something that lab.json doesn't know to have happened.
pub data OutOfDate { report: Text }

// runs/ has this report, which isn't of the run that has that number in lab.json.
pub data OtherRun { report: Text, number: Size }

// Carrying on from an old lab.json would remove later results, and use their runs' ids again. With
// one from elsewhere, a run would take the readings of another's soil.
pub fn load(root: Path) -> Lab {
  saved = read_lab(root)
  for name in io.list_names("{root}/runs") {
    (number, report) = reports.identify(name) else continue
    if not (saved.runs.get(number - 1) is some(run) and report.has_applied_to(run)) {
      fail OutOfDate { report: name }
    }

    file = io.read("{root}/runs/{name}")
    if not report.is_of(saved.runs[number - 1], file) { fail OtherRun { report: name, number } }
  }

  saved
}

fn read_lab(root: Path) -> Lab {
  saved = io.read("{root}/lab.json") catch io.Error { reason: :missing, .. } { return Lab.new() }
  json.decode_saved<Lab>(saved)
}

pub fn save(root: Path, current: Lab) {
  claim if succeeds {
    last io.save(_, contents, is_durable) returned _
      and is_durable
      and json.spells(contents, current)
  }

  io.save("{root}/lab.json", json.encode(current))
}

// A save that fails at its last sync has already replaced lab.json, so this puts the earlier lab
// back. Returns false if the file may still hold the change.
pub fn roll_back(root: Path, earlier: Lab) -> Bool {
  if is_on_disk(root, earlier) { return true }
  save(root, earlier) catch _ { return is_on_disk(root, earlier) }
  true
}

fn is_on_disk(root: Path, expected: Lab) -> Bool {
  found = read_lab(root) catch _ { return false }
  found == expected
}

// Returns the names of the instrument's files, the newest first.
pub fn readings_files(root: Path) -> List<Text> {
  files = io.list("{root}/readings")
    .filter(entry => entry.stat.kind is :file and not entry.name.starts_with("."))
  files.sorted_by(entry => entry.stat.modified).reversed().map(entry => entry.name)
}

pub fn read_readings(root: Path, name: Str) -> List<u8> { io.read("{root}/readings/{name}") }

// Replaces the run's reports with the ones that it should have now.
pub fn write_reports(root: Path, run: Run) {
  for report in Report.all { write_report(root, run, report) }
}

// Catches up after a crash or a full disk, and leaves alone the reports that are already there.
pub fn restore_reports(root: Path, current: Lab) {
  present = Set.of(io.list_names("{root}/runs"))
  for run in current.runs {
    for report in Report.all {
      if report.applies_to(run) != present.has(report.file_name(run)) {
        write_report(root, run, report)
      }
    }
  }
}

fn write_report(root: Path, run: Run, report: Report) {
  path: Path = "{root}/runs/{report.file_name(run)}"
  if report.applies_to(run) { io.save(path, report.contents(run)) } else { io.remove(path) }
}
