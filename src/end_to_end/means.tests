// Reporting the mean of a sample and its duplicate.
import io
import system { FakeDisk }
import extra/term_ui as ui
import ./bench { Bench, ash_farm, down, left, report_means, reported }

with Fs, Disk, FileInfo, FileControl = FakeDisk.new()

test "the mean is the result in the sample's row, and both rows keep their readings" {
  var bench = ash_farm([report_means])
  (rule, result) = each(("mean", "22"), ("first", "20"))
  bench.set_rules([(:duplicate_result, rule)])
  _ = bench.run("50 0 20 24 30 12 50")
  lines = io.read_text("lab/runs/run-001-results.csv").lines()
  expect lines[0] == "id,kind,batch,customer,sample,reading,verdict,result,dilution"
  expect lines[3..7] == [
    "R1-T1-A3,sample,1,Ash Farm,N1,20,accepted,{result},1",
    "R1-T1-A4,duplicate,1,Ash Farm,N1,24,passed,,1",
    "R1-T1-A5,sample,1,Ash Farm,N2,30,accepted,30,1",
    "R1-T1-A6,sample,1,Ash Farm,N3,12,accepted,12,1",
  ]
}

test "a pair that disagrees has no mean, and is rerun" {
  var bench = ash_farm([report_means])
  _ = bench.run("50 0 20 25 30 12 50")
  expect reported() == "duplicate failed, accepted 30, accepted 12" and bench.order() == "N1"
}

test "a mean is exact at any dilution, even if that takes a seventh decimal" {
  var bench = ash_farm([report_means])
  (dilution, pair, outcome) = each(
    (1, "20.000001 20.000002", "20.0000015, accepted 30"),
    (10, "20.000001 20.000002", "200.000015, accepted 30"),
    (10_000, "999999999.999999 999999999.999998", "9999999999999.985, carry-over"),
    (9999, "999999999.999999 999999999.999998", "9998999999999.9850015, carry-over"),
  )
  _ = bench.press("d{dilution}\r")
  _ = bench.run("50 0 {pair} 30 12 50")
  expect reported() == "accepted {outcome}, accepted 12"
}

test "each sample's mean is with its own duplicate" {
  var bench = ash_farm([report_means, (:duplicate_every, "1")])
  _ = bench.run("50 0 20 24 30 33 12 11 50")
  expect reported() == "accepted 22, accepted 31.5, accepted 11.5"
}

test "a sample keeps its own reading if either cell is <N or below 0" {
  var bench = ash_farm([report_means])
  (pair, result) = each(
    ("0 0.3", "0.15"),
    ("0.3 0", "0.15"),
    ("0.2 <0.1", "0.2"),
    ("<0.1 0.2", "<0.1"),
    ("0.2 -0.1", "0.2"),
    ("-0.1 0.2", "-0.1"),
  )
  _ = bench.run("50 0 {pair} 30 12 50")
  expect reported() == "accepted {result}, accepted 30, accepted 12"
}

test "a diluted duplicate that read faint stays in the mean" {
  var bench = Bench.new()
  bench.set_rules([report_means])
  _ = bench.press("1aAsh Farm\rN1\rd100\r")
  screen = bench.run("50 0 5.1 4.2 50")
  expect reported() == "accepted 465"
  expect screen.lines().has("T1-A3 N1 #1 Ash Farm 5.1 x100 mean 465 accepted")
}

test "a duplicate in the next stretch is in the mean only if that stretch's controls passed" {
  var bench = ash_farm([report_means, (:samples_between_checks, "1")])
  (blank, check, outcome) = each(
    ("0", "50", "accepted 22, accepted 30"),
    ("0", "60", "accepted 20, check failed"),
    ("0", "unread", "accepted 20, check failed"),
    ("3", "50", "accepted 20, accepted 30"),
  )
  _ = bench.run("50 0 20 50 {blank} 24 {check} 0 30 50 0 12 50")
  expect reported() == "{outcome}, accepted 12"
}

test "a duplicate that follows a failed blank is left out of the result" {
  var bench = ash_farm([report_means, (:samples_between_checks, "3"), (:duplicate_every, "1")])
  (blank, outcome, means) = each(
    ("6", "accepted 30, blank failed", 1),
    ("unread", "accepted 30, blank failed", 1),
    ("0.5", "accepted 33, accepted 12", 3),
  )
  screen = bench.run("50 0 20 24 30 50 {blank} 36 12 12 50")
  expect reported() == "accepted 22, {outcome}" and screen.count("mean") == means
  expect screen.contains("N2 (dup) 36 passed")
}

test "a duplicate that the carry-over rate puts in doubt is left out of the result" {
  var bench = ash_farm([report_means])
  (rate, result) = each(("11", "210"), ("11.001", "200"))
  bench.set_rules([(:carry_over, rate)])
  _ = bench.run("50 0 200 220 30 12 50")
  expect reported() == "accepted {result}, carry-over, carry-over"
}

test "a duplicate is left out of the result for the share of a sample that reads below rich" {
  var bench = ash_farm([report_means])
  (rate, result) = each(("11", "21"), ("11.001", "20"))
  bench.set_rules([(:carry_over, rate)])
  _ = bench.run("50 0 20 22 30 40 50")
  expect reported() == "accepted {result}, accepted 30, accepted 40"
}

test "a recorded run shows a mean on its sample's line, in 80 columns" {
  var bench = ash_farm([report_means])
  (dilution, first, second, notes) = each(
    (1, "20", "24", "mean 22"),
    (1, "20.000001", "20.000002", "mean 20.0000015"),
    (10, "20.000001", "20.000002", "x10 mean 200.000015"),
    (10_000, "999999999.999999", "999999999.999998", "x10000 mean 9999999999999.985"),
  )
  _ = bench.press("d{dilution}\r")
  screen = bench.run("50 0 {first} {second} 30 12 50")
  expect screen.lines().has("T1-A3 N1 #1 Ash Farm {first} {notes} accepted")
  expect screen.count("mean") == 1

  bench.session.resize((120, 24))
  wider = bench.press("2")
  expect wider.contains("{notes} accepted") and wider.contains("Tray 1 of 1")
}

test "a run with no mean is shown just as it is with first" {
  cells = "50 0 {each("20 25", "0.2 <0.1", "0.2 -0.1")} 30 12 50"
  keys = each("", "D10\r")
  var screens = List<Text>()
  for rule in ["mean", "first"] {
    io.remove_tree("lab")
    var bench = ash_farm([report_means])
    _ = bench.press(keys)
    bench.set_rules([(:duplicate_result, rule)])
    screens.push(bench.run(cells))
  }

  expect screens[0] == screens[1]
}

test "the widest mean is shown whole, and takes no room from another run" {
  var bench = ash_farm([report_means])
  _ = bench.run("50 0 20 24 30 12 50")
  bench.set_rules([(:duplicate_every, "1"), (:carry_over, "0")])
  bench.add_ash_farm()
  _ = bench.press("D9999\r")
  lines = bench.run("50 0 999999999.999999 999999999.999998 30 33 12 20 50")
    .lines()
    .map(line => copy line)
  for line in [
    "T1-A3 N1 #2… 999999999.999999 x9999 mean 9998999999999.9850015 accepted",
    "T1-A5 N2 #2… 30 x9999 mean 314968.5 accepted",
    "T1-A6 N2 (d… 33 x9999 passed",
    "T1-A7 N3 #2… 12 x9999 duplicate failed",
  ] {
    expect lines.has(line)
  }

  expect bench.press(left).contains("T1-A3 N1 #1 Ash Farm 20 mean 22 accepted")
  _ = bench.press("{down}{down}")
  expect ui.highlighted_text(bench.frame()).contains("T1-A3")
}
