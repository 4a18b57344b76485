// The trace that soil leaves in the next cup.
import system { FakeDisk }
import ./bench { ash_farm, reported }

with Fs, Disk, FileInfo, FileControl = FakeDisk.new()

test "a sample that may be mostly a trace is rerun, and comes back as faint?" {
  var bench = ash_farm()
  (last, outcome, notes): (Text, Text, List<Text>) = each(
    ("9", "carry-over", ["rerun faint?"]),
    ("199.9", "carry-over", ["rerun rich faint?"]),
    ("200", "accepted 200", []),
  )
  _ = bench.run("50 0 21 21 20000 {last} 50")
  expect reported() == "accepted 21, accepted 20000, {outcome}" and bench.queued_notes() == notes
}

test "soil that reads below rich leaves its share in a sample, though not in a check" {
  var bench = ash_farm([(:carry_over, "1")])
  (cells, outcome, notes): (Text, Text, List<Text>) = each(
    ("20 21 99 1 50", "accepted 20, accepted 99, carry-over", ["rerun faint"]),
    ("20 21 99 9.8 50", "accepted 20, accepted 99, carry-over", ["rerun faint?"]),
    ("20 21 99 9.9 50", "accepted 20, accepted 99, accepted 9.9", []),
    ("20 21 50 1 50", "accepted 20, accepted 50, accepted 1", []),
    ("20 21 30 99 45", "accepted 20, accepted 30, accepted 99", []),
    ("80 80 6 30 50", "accepted 80, carry-over, accepted 30", ["rerun faint?"]),
  )
  _ = bench.run("50 0 {cells}")
  expect reported() == outcome and bench.queued_notes() == notes
}

test "at the starting rate, the share of soil that reads below rich is within the blank limit" {
  var bench = ash_farm()
  _ = bench.run("50 0 20 21 99 1 50")
  expect reported() == "accepted 20, accepted 99, accepted 1"
}

test "a run that started with a rate of 0 takes no account of it" {
  var bench = ash_farm([(:carry_over, "0")])
  bench.start()
  bench.set_rules([(:carry_over, "0.1")])
  _ = bench.record("50 0 21 21 20000 9 50")
  expect reported() == "accepted 21, accepted 20000, accepted 9"
}

test "a sample after soil that wasn't read is rerun, with a blank between them" {
  var bench = ash_farm()
  _ = bench.run("50 0 21 21 OVER 30 50")
  expect reported() == "accepted 21, no reading, carry-over"
  expect bench.next_cups() == "Check, Blank, N2, N2 (dup), Blank, N3, Check"
}

test "a check has to pass without its trace too" {
  var bench = ash_farm()
  (last, outcome) = each(
    ("5001", "check failed, check failed, check failed"),
    ("5000", "accepted 21, accepted 30, accepted 5000"),
  )
  _ = bench.run("50 0 21 21 30 {last} 50")
  expect reported() == outcome
}

test "if the faint limit is above the rich one, a rerun may count as both" {
  var bench = ash_farm([(:faint_up_to, "200")])
  _ = bench.run("60 0 150 150 30 300 50")
  expect bench.queued_notes() == ["rerun rich faint?", "rerun faint", "rerun rich"]
  expect bench.next_cups() == "Check, Blank, N1, Blank, N1 (dup), Blank, N2, N3, Blank, Check"
}
