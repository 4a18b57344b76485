// The top of the instrument's range, and diluting the samples that are over it.
import csv
import io
import system { FakeDisk }
import ./bench {
  Bench, ash_farm, down, escape, home, left, listed_reruns, reported, right, top_of_500, up,
}

with Fs, Disk, FileInfo, FileControl = FakeDisk.new()

test "a run won't start with a top that's too low, and the refusal says why" {
  var bench = Bench.new()
  bench.set_rules([(:top_of_range, "500"), (:dilution_step, "100")])
  screen = bench.press("3")
  expect screen.contains("Top of range 500 ") and screen.contains("Dilution step 100 ")
  expect bench.press("1aAsh Farm\rN1..N3\rsy")
    .contains(`must be above "Faint up to" times the dilution step, 5 x 100.`)
  bench.set_rules([(:top_of_range, "50"), (:dilution_step, "2")])
  expect bench.press("1sy").contains("The top of range must be above the check value, 50.")
  expect bench.state.lab.runs.is_empty()
  bench.set_rules([(:top_of_range, each("500", "-")), (:dilution_step, "99")])
  expect bench.press("1sy").contains("Run 1 of 1: waiting for readings")
}

test "with the top cleared, OVER is no reading" {
  var bench = ash_farm([top_of_500])
  bench.set_rules([(:top_of_range, "-")])
  _ = bench.run("50 0 21 21 30 OVER 50")
  expect reported() == "accepted 21, accepted 30, no reading"
  expect bench.queued_notes() == ["rerun rich?"]
}

test "a sample at the top is accepted, and one above it spoils the next too" {
  var bench = ash_farm([top_of_500])
  (second, outcome) =
    each(("500", "accepted 500, accepted 30"), ("500.1", "over range, carry-over"))
  _ = bench.run("50 0 21 21 {second} 30 50")
  expect reported() == "accepted 21, {outcome}"
}

test "a cell that says it's over range is shown and written as OVER, after a restart too" {
  var bench = ash_farm([top_of_500])
  _ = bench.run("50 0 21 21 30 {each("over", ">500")} 50")
  expect reported() == "accepted 21, accepted 30, over range"
  expect io.read_text("lab/runs/run-001-results.csv").contains(",N3,OVER,over range,")
  bench = Bench.new()
  expect bench.press("2").contains("N3 #1 Ash Farm OVER over range")
}

test "a sample that's over range comes back diluted, and its result is multiplied back" {
  var bench = ash_farm([top_of_500])
  _ = bench.run("50 0 21 21 500.1 30 50")
  expect listed_reruns() == "N2 over range 10, N3 carry-over 1" and bench.dilutions() == [10, 1]
  expect bench.queued_notes() == ["rerun rich x10", "rerun faint?"]
  expect bench.next_cups() == "Check, Blank, N2, N2 (dup), Blank, N3, Check"
  _ = bench.run("50 0 123.4567 125 0 30 50")
  results = io.read_text("lab/runs/run-002-results.csv")
  expect results.contains(",N2,123.4567,accepted,1234.567,10\r")
  expect results.contains(",N3,30,accepted,30,1\r")
}

test "a sample comes back diluted if it or its duplicate was over range, whatever its reason" {
  var bench = ash_farm([top_of_500])
  (cells, reruns) = each(
    ("21 21 30 5001", "N1 check failed 1, N2 check failed 1, N3 check failed 10"),
    ("499 501 30 12", "N1 duplicate failed 10, N2 carry-over 1"),
  )
  _ = bench.run("50 0 {cells} 50")
  expect listed_reruns() == reruns
}

test "a diluted sample has a result, or comes back less diluted only if it was too dilute" {
  var bench = ash_farm([top_of_500])
  _ = bench.press("{down}{down}d25\r")
  (second, check, outcome, reruns) = each(
    ("5.1", "50", "accepted 127.5", ""),
    ("5", "50", "too dilute", "N2 too dilute 3"),
    ("<0.01", "50", "too dilute", "N2 too dilute 3"),
    ("5", "60", "check failed", "N1 check failed 1, N2 check failed 25, N3 check failed 1"),
  )
  _ = bench.run("50 0 21 21 {second} 12 {check}")
  expect reported().split_text(", ").list()[1] == outcome and listed_reruns() == reruns
}

test "a dilution goes no higher than 10,000" {
  var bench = ash_farm([top_of_500])
  _ = bench.press("{down.repeat(3)}d2000\r")
  _ = bench.run("50 0 21 21 30 OVER 50")
  expect bench.queued_notes() == ["rerun rich x10000"]
  _ = bench.run("50 0 OVER OVER 0 50")
  expect bench.queued_notes() == ["rerun rich x10000"]
}

test "the largest reading at the largest dilution has an exact result" {
  var bench = ash_farm()
  _ = bench.press("d10000\r")
  _ = bench.run("50 0 999999999.999999 999999999.999999 30 12 50")
  expect reported() == "accepted 9999999999999.99, carry-over, accepted 12"
}

test "d sets the selected sample's dilution, to a whole number from 1 to 10,000" {
  var bench = ash_farm([top_of_500])
  expect bench.press("{down}{down}d").contains("For N2 of #1 Ash Farm. It's now 1.")
  expect bench.press("{each("0", "10001", "2.5", "")}\r").contains("Type a whole number from 1 to")
  expect bench.dilutions() == [1, 1, 1]
  expect bench.press("\x15{down}25\r").contains("N2 #1 Ash Farm x25")
  expect bench.press("d3{escape}").contains("N2 #1 Ash Farm x25")
  expect Bench.new().dilutions() == [1, 25, 1]
  expect bench.press("{home}{each("d", "D")}").contains("Select a sample.")
  expect bench.press("u").contains("Undone.") and bench.dilutions() == [1, 1, 1]
}

test "D sets the dilution of a batch's queued samples, and one u takes that back" {
  var bench = ash_farm([top_of_500])
  _ = bench.press("aBirch\rN1\rK{up}D4\r")
  expect bench.dilutions() == [4, 4, 1, 4]
  _ = bench.press("u")
  expect bench.dilutions() == [1, 1, 1, 1]
}

test "moving, marking and withdrawing keep a dilution" {
  var bench = ash_farm([top_of_500])
  _ = bench.press("D4\rd6\rJr!sywy")
  expect Bench.new().queued_notes() == ["rush x4", "rush rich x6", "rush x4"]
}

test "the question before a run counts the samples that need diluting" {
  var bench = ash_farm([top_of_500])
  expect not bench.press("s").contains("diluting")
  expect bench.press("nd4\rs").contains("1 sample needs diluting.")
  expect bench.press("nD4\rs").contains("3 samples need diluting.")
}

test "each diluted cup is marked on the screen, in the tray map and in the cup list" {
  var bench = ash_farm([top_of_500])
  for keys in ["rD4\r", "sy"] {
    screen = bench.press(keys)
    expect screen.contains("N1 #1 Ash Farm rich x4") and screen.contains("N1 (dup) x4")
  }

  tray_map = io.read_text("lab/runs/run-001-tray.txt").lines()
  expect tray_map.has("A  Check  Blank  #1 N1 x4  #1 N1 (dup) x4  #1 N2 x4  #1 N3 x4  Check")
  expect tray_map.has("T1-A3  N1        #1 Ash Farm  rich x4")
  expect tray_map.has("T1-A4  N1 (dup)               x4")
  expect csv.rows(io.read_text("lab/runs/run-001-cups.csv"), ',').map(row => row[6])
    == ["dilution", "", "", "4", "4", "4", "4", ""]
  _ = bench.press("wy")
  expect Bench.new().dilutions() == [4, 4, 4]
}

test "a recorded run shows each dilution, and the result if it's accepted, in 80 columns" {
  var bench = ash_farm()
  _ = bench.press("d10000\r{down}{down}d25\r")
  lines =
    bench.run("50 0 999999999.999999 999999999.999999 30 12 50").lines().map(line => copy line)
  for line in [
    "T1-A3 N1 #1 Ash Farm 999999999.999999 x10000 = 9999999999999.99 accepted",
    "T1-A4 N1 (dup) 999999999.999999 x10000 passed",
    "T1-A5 N2 #1 Ash Farm 30 x25 carry-over",
    "T1-A6 N3 #1 Ash Farm 12 accepted",
  ] {
    expect lines.has(line)
  }

  // The next run has fewer columns, and the table goes from one to the other.
  _ = bench.press("1{home}{down}{down}d1\r")
  expect bench.run("50 0 30 30 50").contains("T1-A3 N2 #1 Ash Farm 30 accepted")
  expect bench.press(left).contains("x10000 = 9999999999999.99 accepted")
  expect bench.press(right).contains("T1-A3 N2 #1 Ash Farm 30 accepted")

  bench.session.resize((120, 24))
  expect bench.press(left).contains("Tray 1 of 1")
}
