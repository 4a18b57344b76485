// The columns of a recorded run's screen, and the picture beside them.
import system { FakeDisk }
import ./bench { ash_farm, top_of_500 }

with Fs, Disk, FileInfo, FileControl = FakeDisk.new()

test "a diluted run has a column for dilutions, or for notes if it has a mean, and no picture" {
  (rule, heading, notes) =
    each(("first", "Dilution", "x10 = 200"), ("mean", "Notes", "x10 mean 220"))
  headings = "Cup Contents Reading {heading} Verdict"
  var bench = ash_farm([top_of_500, (:duplicate_result, rule)])
  _ = bench.press("d10\r")
  screen = bench.run("50 0 20 24 30 620 50")
  expect screen.lines().has(headings) and not screen.contains("Tray 1")
  expect screen.lines().has("T1-A3 N1 #1 Ash Farm 20 {notes} accepted")

  reruns = bench.press("r")
  expect reruns.lines().has(headings) and not reruns.contains("Tray 1")
  expect reruns.lines().has("T1-A6 N3 #1 Ash Farm 620 over range") and reruns.count("T1-") == 1
}

test "a run with no dilution and no mean has four columns, and the picture" {
  var bench = ash_farm([top_of_500])
  screen = bench.run("50 0 20 24 30 620 50")
  expect screen.contains("Cup Contents Reading Verdict") and screen.contains("Tray 1 of 1")
}

test "the picture comes back once the screen has room for the widest notes beside it" {
  (rule, dilution, least_width): (Text, Int, Int) =
    each(("first", 1, 78), ("first", 10, 107), ("mean", 1, 111))
  var bench = ash_farm([(:duplicate_result, rule)])
  _ = bench.press("d{dilution}\r")
  _ = bench.run("50 0 20 24 30 12 50")
  for width in [least_width - 1, least_width] {
    bench.session.resize((width, 24))
    expect bench.press("2").contains("Tray 1 of 1") == (width == least_width)
  }
}
