import system { FakeDisk }
import ./helpers { sketch }
import ./rules { Amount }

with Fs, Disk, FileInfo, FileControl = FakeDisk.new()

// Loads a lab.json whose one run has a cup for each letter, as in `helpers.sketch`, and allows two
// samples between checks. A d is the duplicate of a rich sample.
fn load_tray(letters: Str) -> Text {
  cups = letters.bytes.map(letter => {
    level = match letter {
      'f' => "faint"
      'o' => "ordinary"
      else => "rich"
    }

    soil = `{"batch":1,"customer":"Ash","name":"N1","level":"` + level + `"}`
    match letter {
      'C' => copy `"check"`
      'B' => copy `"blank"`
      'd' => `{"duplicate":` + soil + "}"
      else => `{"sample":` + soil + "}"
    }
  })

  run = `"number":1,"started":"2027-01-09T09:00:00Z","rules":{"samples_between_checks":2}`
  _ = open("lab")
  io.save("lab/lab.json", `{"runs":[{` + run + `,"cups":[` + cups.join(",") + "]}]}")
  sketch(load("lab").runs[0].cups)
}

test "a saved run that keeps the rules is loaded, even if it would be laid out otherwise today" {
  letters = each("CBrdBCBfC", "CoBBoCfrBC", "CrBfC", "CroC")
  expect load_tray(letters) == letters
}

test "a saved run with too many samples between checks is refused" {
  expect load_tray(each("CoooC", "CoBoBoC", "CoCrdoC", "CoooCoC")) fails json.Error { .. }
}

test "a saved run with no blank after a rich sample that needs one is refused" {
  expect load_tray(each("CrfC", "CrBCdfC", "CorC")) fails json.Error { .. }
}

test "a saved run that doesn't begin and end with a check is refused" {
  expect load_tray(each("", "oC", "Co", "CoCB")) fails json.Error { .. }
}

const first_lab: [u8] = embed "../test/first-lab.json"

test "a lab.json from before reruns kept what they had shown is loaded" {
  _ = open("lab")
  io.save("lab/lab.json", first_lab)
  saved = load("lab")
  expect saved.queue.samples.map(sample => sample.notes()) == ["rerun faint", "rerun faint"]
  expect sketch(saved.runs[0].cups) == "CBodoC"
  expect saved.runs[0].status == :measured([50, 0, 0.1, 500, 1, 70])
}

type Step = add_batch | start | withdraw(run: u8) | record(run: u8)

// Does what the interface does: saves the change, and then writes the run's reports.
fn take_step(edit current: Lab, step: Step) {
  var changed_run: Size? = none
  match step {
    :add_batch | :start => {
      current.add_batch("Ash", ["N1"], :ordinary, false)
      if step is :start {
        changed_run = current.runs.size
        current.start_run(Moment.epoch())
      }
    }
    :withdraw(run) | :record(run) => {
      at = run % max(current.runs.size, 1)
      if current.runs.get(at)?.status != :waiting { return }
      changed_run = at
      if step is :withdraw(_) {
        current.withdraw_run(at)
      } else {
        current.record_readings(at, current.runs[at].cups.map(_ => some(Amount(50))))
      }
    }
  }

  save("lab", current)
  if changed_run is some(at) { write_reports("lab", current.runs[at]) }
}

test "a backup of lab.json, or none, is loaded only if no run has changed since" (
  before_backup: List<Step>,
  since_backup: List<Step>,
) {
  _ = open("lab")
  io.save("lab/runs/{each("notes.txt", "run-099-results.csv.bak", "run-99-tray.txt")}", "mine")
  var current = Lab.new()
  for step in before_backup.first_items(6) { take_step(edit current, step) }
  backup = copy current
  for step in since_backup.first_items(3) { take_step(edit current, step) }

  if backup == Lab.new() { io.remove("lab/lab.json") } else { save("lab", backup) }
  loaded = some(load("lab")) catch _ { none }
  expect loaded == if backup.runs == current.runs { some(backup) } else { none }
}
