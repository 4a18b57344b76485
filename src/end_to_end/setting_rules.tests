// The Rules screen, and which runs a rule reaches.
import io
import system { FakeDisk }
import ../helpers { sketch }
import ../rule_form { Rule }
import ./bench { Bench, ash_farm, end, escape, listed_reruns, top_of_500 }

with Fs, Disk, FileInfo, FileControl = FakeDisk.new()

test "the rules are listed in their order" {
  var bench = Bench.new()
  rows = bench.press("3").lines()[4..19].map(line => copy line)
  for at, start in [
    "Samples between checks 10 ",
    "Duplicate every 10 ",
    "Check value 50 ",
    "Check tolerance % 10 ",
    "Blank limit 0.5 ",
    "Duplicate tolerance % 20 ",
    "Rich from 100 ",
    "Faint up to 5 ",
    "Tray rows 6 ",
    "Tray columns 10 ",
    "Folder code ",
    "Carry-over % 0.1 ",
    "Top of range ",
    "Dilution step 10 ",
    "Duplicate result first ",
  ] {
    expect rows[at].contains(start)
  }
}

test "a new rule is checked, saved and applied to the next run" {
  var bench = Bench.new()
  expect bench.press("aAsh\rN1..3\r3\r0\r").contains("Type a whole number")
  expect bench.press("\x7f2\r").contains("Samples between checks 2 ")
  expect sketch(Bench.new().state.lab.next_run()) == "CBodCBooC"
}

test "a folder has no code until one is set, and says so before a run starts" {
  var bench = Bench.new()
  expect bench.press("aAsh\rN1\rs").contains("No folder code is set.")
  _ = bench.press("n")
  expect bench.open_rule(:folder_code).contains("It's now empty.")
  expect bench.press("{each("Z-N", "ZINCTOT")}\r").contains("Type up to six letters")
  expect bench.press("\x15zn\r").contains("Folder code ZN ")
  expect Bench.new().state.lab.rules.folder_code == "ZN"
  question = bench.press("1s")
  expect question.contains("Start run 1?") and not question.contains("No folder code")
}

test "pressing Enter twice leaves the top and the code as they were, and a dash clears them" {
  var bench = ash_farm([top_of_500, (:folder_code, "ZN")])
  for (rule, shown, refusal) in [
    (Rule.top_of_range, "Top of range 500 ", "Type a number above 0"),
    (Rule.folder_code, "Folder code ZN ", "Type up to six letters"),
  ] {
    form = bench.open_rule(rule)
    expect bench.press("\r").contains(refusal)
    expect bench.press(escape).contains(shown) and form.contains("Type - to clear it.")
  }

  _ = bench.run("50 0 20 21 30 620 50")
  expect listed_reruns() == "N3 over range 10"
  bench.set_rules([(:top_of_range, "-"), (:folder_code, "-")])
  for rules in [bench.state.lab.rules, Bench.new().state.lab.rules] {
    expect rules.top_of_range is none and rules.folder_code == ""
  }

  _ = bench.open_rule(:check_value)
  form = bench.press("-\r")
  expect form.contains("Type a number above 0") and not form.contains("clear")
  expect bench.press(escape).contains("Check value 50 ")
}

test "the last rule is the duplicate result, which is checked and saved" {
  var bench = Bench.new()
  expect bench.press("3")
    .contains("Duplicate result first Whether a pair gives its first or its mean")
  expect bench.press("{end}\r{each("median", "")}\r").contains("Type first or mean.")
  expect bench.press("\x15MEAN\r").contains("Duplicate result mean ")
  expect Bench.new().state.lab.rules.duplicate_result is :mean
}

test "a run is shown, judged and reported by the rules that it started with" {
  var bench = Bench.new()

  // A check reads 8, a blank up to 2, and a tray has 2 columns. None of those is the default.
  bench.set_rules([(:check_value, "8"), (:blank_limit, "2"), (:tray_columns, "2")])
  _ = bench.press("1aAsh\rN1..2\rsy")
  bench.set_rules([(:check_value, "900"), (:blank_limit, "0.1"), (:tray_columns, "4")])
  expect bench.press("2").contains("T1-C1 N2 #1 Ash")

  bench.measure(["8", "1.5", "20", "21", "OVER", "8.1"])
  screen = bench.press("l\ry")
  expect screen.contains("Every check passed.") and screen.contains("T1-B1 N1 #1 Ash 20 accepted")
  expect bench.press("r").contains("T1-C1 N2 #1 Ash no reading")
  expect io.read_text("lab/runs/run-001-tray.txt").contains("Checks must read 8 ± 10%.")
  expect io.read_text("lab/runs/run-001-results.csv")
    .contains("R1-T1-B1,sample,1,Ash,N1,20,accepted")
}
