// Adding batches and rush jobs, rearranging them, and undo.
import io
import system { FakeDisk }
import extra/term_ui as ui
import ../helpers { sketch }
import ./bench { Bench, ash_farm, escape, home, pasted, right, up }

with Fs, Disk, FileInfo, FileControl = FakeDisk.new()

test "a batch is listed with its checks and blanks" {
  var bench = Bench.new()
  _ = bench.press("aAsh Farm\rheap\t{right}\r")
  screen = bench.press("aBirch\rN1..2\r")
  expect screen.contains("Added 2 samples for Birch.")
  for line in ["Check", "Blank", "heap #1 Ash Farm rich", "heap (dup)", "N2 #2 Birch"] {
    expect screen.contains(line)
  }

  expect ui.highlighted_text(bench.frame()).contains("N1")
}

test "a pasted column or row is a sample for each cell, and the grid tells them all apart" {
  var bench = Bench.new()
  gap = each("\n", "\r", "\r\n", "\t")
  screen = bench.press("aAsh Farm\r{pasted("N1{gap}Blank{gap}")}")
  expect screen.contains("Add a batch")
  expect bench.press("\r").contains("Added 2 samples for Ash Farm.")
  _ = bench.press("aBirch\rN1\rsy")
  tray_map = io.read_text("lab/runs/run-001-tray.txt")
  expect tray_map.lines().has("A  Check  Blank  #1 N1  #1 N1 (dup)  #1 Blank  #2 N1  Check")
}

test "pastes go in at the cursor, and a long one leaves the form in sight" {
  var bench = Bench.new()
  column = List.filled_by(40, at => "M{at}\n").join("")
  screen = bench.press("a{pasted("Ash\nFarm\n")}\rlast{home}{pasted("first\n")}{pasted(column)}")
  expect screen.contains("Customer Ash Farm") and screen.contains("Enter add")
  expect bench.press("\r").contains("Added 42 samples for Ash Farm.")
  expect bench.order().starts_with("first M0 M1 ") and bench.order().ends_with(" M39 last")
}

test "a rush job goes first" {
  var bench = Bench.new()
  expect bench.press("aAsh\rN1\rABirch\rX\r").contains("X #2 Birch rush")
  expect bench.order() == "X N1"
  expect bench.press("ACedar\rY\t{right}\r").contains("Y #3 Cedar rush rich")
}

test "a mistake keeps the form open, and Escape adds nothing" {
  var bench = Bench.new()
  expect bench.press("a\rN1\r").contains("Name the customer.")
  _ = bench.press(escape)
  expect bench.press("aAsh\rN1,N1\r").contains("N1 is listed twice.")
  expect bench.press(escape).contains("Nothing is waiting.")
}

test "the cursor follows a sample, and the blank follows the need for it" {
  var bench = Bench.new()
  _ = bench.press("aAsh\rN1..3\rr")
  _ = bench.press("aBirch\rX\rf")
  expect sketch(bench.state.lab.next_run()) == "CBrdoofC"
  _ = bench.press("KK")
  expect bench.order() == "N1 X N2 N3" and sketch(bench.state.lab.next_run()) == "CBrdBfooC"
  _ = bench.press("]")
  expect bench.order() == "N1 N2 N3 X" and sketch(bench.state.lab.next_run()) == "CBrdoofC"
  _ = bench.press("!")
  expect bench.order() == "X N1 N2 N3"
  expect bench.press("J").contains("Rush jobs go first.")
}

test "a duplicate stands for its sample, and a check can't be edited" {
  var bench = Bench.new()
  expect bench.press("aAsh\rN1\raBirch\rX\r{up}x").contains("Removed N1.")
  expect bench.press("{home}x").contains("Select a sample.") and bench.order() == "X"
}

test "only the selected sample or its batch is removed" {
  var bench = Bench.new()
  _ = bench.press("aAsh\rN1..2\raBirch\rN1..3\raCedar\rC1\r{up}{up}x")
  expect bench.order() == "N1 N2 N1 N3 C1"
  expect bench.press("X").contains("Removed batch #2.") and bench.order() == "N1 N2 C1"
}

test "the picture shows the tray that the cursor is on" {
  var bench = Bench.new()
  screen = bench.press("aAsh\rN1..60\rr")
  expect screen.contains("60 samples, 8 checks, 7 blanks, 6 duplicates")
  expect screen.contains("Tray 1 of 2") and screen.contains("A C B r d o o o o o o")
  expect bench.press("\x1b[F").contains("Tray 2 of 2")
}

test "changes are undone one at a time" {
  var bench = Bench.new()
  _ = bench.press("aAsh\rN1..3\rJoX")
  expect bench.order() == ""
  for expected in ["N2 N1 N3", "N1 N2 N3", ""] {
    expect bench.press("u").contains("Undone.") and bench.order() == expected
  }

  expect bench.press("u").contains("nothing to undo")
}

test "undo passes over a change of rule, and takes back the queue's last change" {
  var bench = ash_farm()
  bench.set_rules([(:samples_between_checks, "5")])
  expect bench.press("1u").contains("Undone.") and bench.order() == ""
  expect bench.state.lab.rules.samples_between_checks == 5
}

test "a move past the end of the queue is refused, and leaves nothing to undo" {
  var bench = ash_farm()
  for key in ["K", "]"] {
    _ = bench.press("1")  // This clears the last notice.
    expect bench.press(key).contains("It can't go any further.") and bench.order() == "N1 N2 N3"
  }

  expect bench.press("u").contains("Undone.") and bench.order() == ""
}
