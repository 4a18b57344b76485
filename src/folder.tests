import system { FakeDisk }
import ./helpers { sketch }

with Fs, Disk, FileInfo, FileControl = FakeDisk.new()

// Loads a lab.json whose one run has a cup for each letter, as in `helpers.sketch`, and allows two
// samples between checks. A d is the duplicate of a rich sample.
fn load_tray(letters: Str) -> Text {
  cups = letters.bytes.map(letter => {
    level = match letter {
      'f' => "faint"
      'o' => "ordinary"
      else => "rich"
    }

    soil = `{"batch":1,"customer":"Ash","name":"N1","level":"` + level + `"}`
    match letter {
      'C' => copy `"check"`
      'B' => copy `"blank"`
      'd' => `{"duplicate":` + soil + "}"
      else => `{"sample":` + soil + "}"
    }
  })

  run = `"number":1,"started":"2027-01-09T09:00:00Z","rules":{"samples_between_checks":2}`
  _ = open("lab")
  io.save("lab/lab.json", `{"runs":[{` + run + `,"cups":[` + cups.join(",") + "]}]}")
  sketch(load("lab").runs[0].cups)
}

test "a saved run that keeps the rules is loaded, even if it would be laid out otherwise today" {
  letters = each("CBrdBCBfC", "CoBBoCfrBC", "CrBfC", "CroC")
  expect load_tray(letters) == letters
}

test "a saved run with too many samples between checks is refused" {
  expect load_tray(each("CoooC", "CoBoBoC", "CoCrdoC", "CoooCoC")) fails json.Error { .. }
}

test "a saved run with no blank after a rich sample that needs one is refused" {
  expect load_tray(each("CrfC", "CrBCdfC", "CorC")) fails json.Error { .. }
}

test "a saved run that doesn't begin and end with a check is refused" {
  expect load_tray(each("", "oC", "Co", "CoCB")) fails json.Error { .. }
}

const first_lab: [u8] = embed "../test/first-lab.json"

test "a lab.json from before reruns kept what they had shown is loaded" {
  _ = open("lab")
  io.save("lab/lab.json", first_lab)
  saved = load("lab")
  expect saved.queue.samples.map(sample => sample.notes()) == ["rerun faint", "rerun faint"]
  expect sketch(saved.runs[0].cups) == "CBodoC"
  expect saved.runs[0].status == :measured([50, 0, 0.1, 500, 1, 70])
}
