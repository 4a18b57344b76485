// The lab's folder on the disk. lab.json is the record, and the reports in runs/ are made from it
// after it has been saved.
import io
import json
import ./lab { Lab }
import ./report_match
import ./reports { Report }
import ./runs { Run }

// Creates the folder if it's missing. Two copies of the program would overwrite each other's work,
// so this keeps others out for as long as the result is held.
pub fn lock(root: Path) -> io.Lock {
  io.make_folders("{root}/runs")
  io.make_folders("{root}/readings")
  io.lock("{root}/", 0s)
}

// runs/ has this report, of something that lab.json doesn't know to have happened.
pub data OutOfDate { report: Text }

// runs/ has this report, which isn't of the run that has that number in lab.json.
pub data OtherRun { report: Text, number: Size }

// The folder has gone, or has work that this copy of the program hasn't read.
pub data Changed {}

// The disk failed a save. Unless that was undone, lab.json may hold the change all the same.
pub data NotSaved { cause: io.Error, is_undone: Bool }

// What lab.json holds. Copies of the interface's state share its bytes.
type LabFile = missing | holds(Frozen<List<u8>>)

// The folder as this copy knows it. The lock doesn't stop anyone from moving it or copying into it.
pub type Folder {
  pub readonly root: Path,
  // This tells it from another that's been given its name, and that the lock isn't on.
  opened: io.Stat,
  // What lab.json held when this copy last read or saved it.
  own_file: LabFile,
  // What a save that failed may have put there instead, until the next check finds out.
  unconfirmed: LabFile? = none,
  has_changed: Bool = false,
}

// Returns the folder, through which all else is done, and the lab that's saved in it.
pub fn load(root: Path) -> (Folder, Lab) {
  opened = io.stat(root) else fail io.error(root, :missing)
  file = read_lab_file(root)
  saved = decode(file)
  loaded = Folder { root, opened, own_file: file }
  loaded.check_reports(saved, _ => true)
  (loaded, saved)
}

// Carrying on from an old lab.json would remove later results, and use their runs' ids again. With
// one from elsewhere, a run would take the readings of another's soil. This goes by every report's
// name, and by the contents of those whose runs `should_read` picks.
fn Folder.check_reports(self, saved: Lab, should_read: fn(Run) -> Bool) {
  names = io.list_names("{@root}/runs") catch io.Error { reason: :missing | :not_folder, .. } { [] }
  for name in names {
    (number, report) = report_match.identify(name) else continue
    run = saved.runs.get(number - 1) else fail OutOfDate { report: name }
    if not report_match.has_applied_to(report, run) { fail OutOfDate { report: name } }
    if should_read(run) and not report_match.is_of(report, run, io.read("{@root}/runs/{name}")) {
      fail OtherRun { report: name, number }
    }
  }
}

// Fails with Changed, now and from then on, unless this is still the folder that was opened, and
// its lab.json is one that this copy read or wrote.
pub fn Folder.check(edit self) {
  claim if succeeds {
    not old @has_changed
      and last read_lab_file(@root) returned found
      and (found == old @own_file or found == old @unconfirmed)
  }

  if @has_changed or io.stat(@root)?.is_same_file(@opened) != true { fail @give_up() }
  found = read_lab_file(@root)
  if found != @own_file and found != @unconfirmed { fail @give_up() }
  if @unconfirmed is not none { @confirm(found) }
}

fn Folder.confirm(edit self, take file: LabFile) { (@own_file, @unconfirmed) = (file, none) }

fn Folder.give_up(edit self) -> Changed {
  @has_changed = true
  Changed {}
}

// Replaces the earlier lab with the current one, or fails with Changed or NotSaved.
pub fn Folder.save(edit self, earlier: Lab, current: Lab) {
  claim @root == old @root
  claim before io.save(_, _, _) { last Folder.check returned _ }
  claim if succeeds {
    last io.save(_, contents, is_durable) returned _
      and is_durable
      and json.spells(contents, current)
  }

  @write(earlier, current) catch io.Error(cause) {
    fail NotSaved { cause, is_undone: @roll_back(earlier) }
  }
}

fn Folder.write(edit self, earlier: Lab, current: Lab) {
  file = Frozen.of(json.encode(current).into_bytes())

  // Reading every report would be slow, and only those of a run that changes may be removed.
  @check_reports(earlier, run => current.runs[run.number - 1].status != run.status) catch e {
    match e {
      io.Error(problem) => fail problem
      OutOfDate(_) | OtherRun(_) => fail @give_up()
    }
  }

  @check()
  @unconfirmed = :holds(file)
  io.save("{@root}/lab.json", file.value)
  @confirm(:holds(file))
}

// A save that fails at its last sync has already replaced lab.json, so this puts the earlier lab
// back. Returns false if the file may still hold the change.
fn Folder.roll_back(edit self, earlier: Lab) -> Bool {
  if @is_on_disk(earlier) { return true }
  @write(earlier, earlier) catch io.Error(_) { return @is_on_disk(earlier) }
  true
}

fn Folder.is_on_disk(edit self, expected: Lab) -> Bool {
  @check() catch io.Error(_) { return false }
  found = decode(@own_file) catch _ { return false }
  found == expected
}

// Returns the names of the instrument's files, the newest first.
pub fn Folder.readings_files(self) -> List<Text> {
  files = io.list("{@root}/readings")
    .filter(entry => entry.stat.kind is :file and not entry.name.starts_with("."))
  files.sorted_by(entry => entry.stat.modified).reversed().map(entry => entry.name)
}

pub fn Folder.read_readings(self, name: Str) -> List<u8> { io.read("{@root}/readings/{name}") }

// Writes the reports that these runs lack, and removes those that they should no longer have. One
// that's there is left alone, since readings may have been typed into it.
pub fn Folder.update_reports(self, changed: [Frozen<Run>]) {
  present = Set.of(io.list_names("{@root}/runs"))
  for run in changed {
    for report in Report.all {
      name = report.file_name(run)
      if report.applies_to(run) == present.has(name) { continue }
      path: Path = "{@root}/runs/{name}"
      if report.applies_to(run) { io.save(path, report.contents(run)) } else { io.remove(path) }
    }
  }
}

fn read_lab_file(root: Path) -> LabFile {
  contents = io.read("{root}/lab.json") catch io.Error { reason: :missing, .. } { return :missing }
  :holds(Frozen.of(contents))
}

fn decode(file: LabFile) -> Lab {
  :holds(contents) = file else return Lab.new()
  json.decode_saved<Lab>(contents.value)
}
