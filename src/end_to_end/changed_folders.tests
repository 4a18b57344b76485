// A folder that's moved, replaced or written to while the program has it open.
import io
import system { FakeDisk }
import ../folder
import ../helpers { replace_in }
import ./bench { Bench, ash_farm, busy_bench, changes, down, escape, reported }

with Fs, Disk, FileInfo, FileControl = FakeDisk.new()

// Types the keys, which have to be refused with nothing changed, and closes any dialog.
fn Bench.expect_folder_changed(edit self, keys: Str) {
  (files, shown) = (copy Fs.files, copy @state.lab)
  expect @press(keys).contains("The folder has changed. Quit and open it again")
  expect Fs.files == files and @state.lab == shown
  _ = @press(escape)
}

fn copy_folder(from: Path, to: Path) {
  _ = folder.lock(to)
  io.copy_file("{from}/lab.json", "{to}/lab.json")
  for name in io.list_names("{from}/runs") {
    io.copy_file("{from}/runs/{name}", "{to}/runs/{name}")
  }
}

// Records run 1 and adds Birch Farm's B1..B3 in a copy of the folder, which is left in `newer`.
fn work_in_a_copy() {
  io.rename("lab", "original")
  copy_folder("original", "lab")
  var other = Bench.new()
  _ = other.record("50 0 20 24 30 12 50")
  _ = other.press("1aBirch Farm\rB1..B3\r")
  io.rename("lab", "newer")
  io.rename("original", "lab")
}

// What may be done to a folder while it's open, and whether it then has the same saved work.
table Meddling     | is_harmless: Bool {
  moved            | false
  swapped_for_copy | false
  lab_removed      | false
  lab_altered      | false
  lab_damaged      | false
  results_arrive   | false
  tray_map_arrives | false
  lab_copied_back  | true
  report_removed   | true
  readings_typed   | true
  notes_left       | true
}

fn meddle(meddling: Meddling) {
  match meddling {
    :moved => io.rename("lab", "elsewhere")
    :swapped_for_copy => {
      io.rename("lab", "original")
      copy_folder("original", "lab")
    }
    :lab_removed => io.remove("lab/lab.json")
    // This keeps the file's size and its time.
    :lab_altered => replace_in("lab/lab.json", "Birch", "Beech")
    :lab_damaged => io.save("lab/lab.json", "shopping list")
    :results_arrive => io.save("lab/runs/run-001-results.csv", "newer")
    :tray_map_arrives => io.save("lab/runs/run-002-tray.txt", "newer")
    :lab_copied_back => io.save("lab/lab.json", io.read("lab/lab.json"))
    :report_removed => io.remove("lab/runs/run-001-tray.txt")
    :readings_typed => replace_in("lab/runs/run-001-cups.csv", "check,,,,", "check,,,,50")
    :notes_left => io.save("lab/runs/notes.txt", "mine")
  }
}

test "a copy whose folder has been moved writes nothing, there or in a new one of that name" {
  var first = ash_farm()
  io.rename("lab", "lab-2026")
  first.expect_folder_changed("aOld Farm\rO1\r")

  var second = Bench.new()
  _ = second.press("aNew Farm\rN1..N3\r")
  _ = second.run("50 0 40 41 42 43 50")
  _ = second.press("1aNew Farm\rN4..N6\r")
  for keys in ["aOld Farm\rO1\r", "3\r2\r", "1u", "sy"] { first.expect_folder_changed(keys) }
  expect Bench.new().state.lab == second.state.lab and second.order() == "N4 N5 N6"
  expect reported() == "accepted 40, accepted 42, accepted 43"
}

test "newer files that are copied into an open folder are kept" {
  var bench = ash_farm()
  bench.start()
  work_in_a_copy()
  copy_folder("newer", "lab")
  bench.expect_folder_changed(each("1aCedar\rC1\r", "2wy"))
  expect Bench.new().order() == "B1 B2 B3"
  expect reported() == "accepted 20, accepted 30, accepted 12"
}

test "whatever is done to an open folder, a change is made only if it has the same saved work" {
  var bench = busy_bench()
  ((question, answer), meddling) = (each(changes), each(Meddling.all))
  _ = bench.press(question)
  meddle(meddling)
  if not meddling.is_harmless { return bench.expect_folder_changed(answer) }

  before = bench.state.lab
  _ = bench.press(answer)
  expect bench.state.lab != before and Bench.new().state.lab == bench.state.lab
}

test "of two copies that come to share a folder, neither saves over what the other has saved" (
  turns: List<(Bool, Bool)>,
) {
  // The lock doesn't reach another machine, so these two don't hold it.
  var copies = [Bench.new(), Bench.new()], added = List<Text>()
  for turn, (is_second, reopens) in turns.first_items(8) {
    edit bench = copies[if is_second { 1 } else { 0 }]
    if reopens { bench = Bench.new() }
    is_up_to_date = bench.order() == added.join(" ")
    screen = bench.press("aAsh\rN{turn}\r")
    _ = bench.press(escape)
    if screen.contains("Added 1 sample") { added.push("N{turn}") }
    expect Bench.new().order() == added.join(" ")
    expect screen.contains("The folder has changed.") == not is_up_to_date
  }
}

test "once the folder has gone, no readings are looked for, and moving it back isn't enough" {
  var bench = busy_bench()
  (question, answer) = each(("2", "l"), ("2l", "\r"))
  _ = bench.press(question)
  meddle(:moved)
  bench.expect_folder_changed(answer)
  io.rename("elsewhere", "lab")
  bench.expect_folder_changed("1J")
  bench = Bench.new()
  expect bench.press("1{down}{down}x").contains("Removed X.")
}

test "another run's report that's copied in is kept, when the run with its number changes" {
  var bench = busy_bench()
  replace_in("lab/runs/run-001-{each("tray.txt", "cups.csv")}", "Ash", "Elm")
  bench.expect_folder_changed(each("2wy", "2l\ry"))
}

test "readings that are typed into a cup list stay there when the run is recorded" {
  var bench = busy_bench()
  meddle(:readings_typed)
  typed = io.read("lab/runs/run-001-cups.csv")
  io.save("lab/readings/out.csv", typed)
  expect bench.press("2l\ry").contains("Recorded")
  expect io.read("lab/runs/run-001-cups.csv") == typed
}

test "a change whose save failed isn't taken for this copy's own, if another copy then makes it" {
  var bench = busy_bench()
  Fs.free_bytes = 0
  expect bench.press("J").contains("That change wasn't made")
  Fs.free_bytes = 1_000_000
  var other = Bench.new()
  _ = other.press("{down}{down}J")
  expect other.order() == "Y X"
  bench.expect_folder_changed("x")
}

test "a folder that has changed is reported as that, whichever call to the disk fails too" {
  var bench = busy_bench()
  meddle(:lab_altered)
  Fs.failing_calls = [each(0..=3)]
  bench.expect_folder_changed("J")
}
