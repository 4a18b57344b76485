// These tests type into the whole interface, with no terminal.
import io
import system { FakeDisk }
import ./end_to_end/bench {
  Bench, Cell, ash_farm, report_means, top_of_500, write_readings, busy_bench, changes, down, end,
  escape, home, left, listed_reruns, pasted, report_names, reported, right, up,
}
import ./folder
import ./helpers { copy_to_lab, replace_in, exact, sketch }
import ./sequence

with Fs, Disk, FileInfo, FileControl = FakeDisk.new()

// The program saved this before it had a top or dilutions. Run 1 was recorded as 50, 0, 21, 21,
// 20000, 200, 50, and run 2, of a new N1..N3, is waiting.
const third_lab: [u8] = embed "../test/third-lab.json"

test "an older folder has no top and no dilutions, and a new top doesn't reach its runs" {
  _ = folder.open("lab")
  io.save("lab/lab.json", third_lab)
  var bench = Bench.new()
  expect bench.state.lab.rules.top_of_range is none and bench.state.lab.rules.dilution_step == 10
  bench.set_rules([(:top_of_range, "500")])
  expect io.read_text("lab/lab.json").starts_with(`{"stet_version":3,`)

  bench.restart()
  expect reported() == "accepted 21, accepted 20000, accepted 200"
  _ = bench.record("50 0 21 21 600 OVER 50")
  expect io.read_text("lab/runs/run-002-results.csv").lines()[5..7] == [
    "R2-T1-A5,sample,2,Ash Farm,N2,600,accepted,600,1",
    "R2-T1-A6,sample,2,Ash Farm,N3,,no reading,,1",
  ]
  expect bench.dilutions() == [1]
}

// The program saved this before it had means. Run 1 was recorded as 50, 0, 20, 24, 30, 12, 50, and
// run 2, of a new N1..N3, is waiting.
const fourth_lab: [u8] = embed "../test/fourth-lab.json"

test "an older folder opens with first, and a change to mean doesn't reach its runs" {
  _ = folder.open("lab")
  io.save("lab/lab.json", fourth_lab)
  var bench = Bench.new()
  expect bench.press("3").contains("Duplicate result first ")
  bench.set_rules([(:duplicate_result, "mean")])
  expect io.read_text("lab/lab.json").starts_with(`{"stet_version":3,`)

  bench.restart()
  expect reported() == "accepted 20, accepted 30, accepted 12"
  _ = bench.record("50 0 20 24 30 12 50")
  expect io.read_text("lab/runs/run-002-results.csv").contains(",N1,20,accepted,20,1\r")

  // A run that starts now has the mean, and keeps it when the rule is set back.
  bench.add_ash_farm()
  _ = bench.run("50 0 20 24 30 12 50")
  results = io.read_text("lab/runs/run-003-results.csv")
  expect results.contains(",N1,20,accepted,22,1\r")
  if each(false, true) { bench.set_rules([(:duplicate_result, "first")]) }
  io.remove("lab/runs/run-003-results.csv")
  bench.restart()
  expect io.read_text("lab/runs/run-003-results.csv") == results
}

// The program wrote this while only rich soil left a trace, and a mean took no account of blanks.
// Run 1 has the mean of N2 and a duplicate that follows a failed blank. Run 2 was recorded as 50,
// 0, 20, 21, 99, 1, 50 at a rate of 1%, and run 3 is waiting at that rate.
const fifth_folder = embed "../test/fifth-folder/"

test "an older folder's recorded runs keep their means and verdicts, and are written as they were" {
  copy_to_lab(fifth_folder)
  var bench = Bench.new()
  if each(false, true) { bench.set_rules([(:carry_over, "2")]) }
  if each(false, true) { io.remove_tree("lab/runs") }
  bench.restart()
  expect bench.press("2{left}").contains("N3 #2 Ash Farm 1 accepted")
  expect bench.press(left).contains("N2 #1 Ash Farm 30 mean 33 accepted")
  for (name, contents) in fifth_folder {
    if name.strip_prefix("runs/") is some(report) {
      expect io.read("lab/runs/{report}") == contents
    }
  }
}

test "an older folder's waiting run is judged by the share of any soil, after a restart too" {
  copy_to_lab(fifth_folder)
  var bench = Bench.new()
  if each(false, true) {
    bench.set_rules([(:carry_over, "0")])
    bench = Bench.new()
  }

  expect bench.record("50 0 20 21 99 1 50").contains("N3 #3 Ash Farm 1 carry-over")
  bench = Bench.new()
  expect bench.press("2").contains("N3 #3 Ash Farm 1 carry-over") and bench.order() == "N3"
  expect bench.press(left).contains("N3 #2 Ash Farm 1 accepted")
}

test "an older folder's waiting run leaves out a duplicate that follows a failed blank" {
  var bench = ash_farm([report_means, (:samples_between_checks, "3"), (:duplicate_every, "1")])
  bench.start()
  replace_in("lab/lab.json", `"stet_version":3,"number"`, `"stet_version":2,"number"`)
  replace_in("lab/lab.json", `,"traces_only_rich":false,"averages_after_bad_blank":false`, "")
  expect io.read_text("lab/lab.json").contains(`"stet_version":2`)

  bench = Bench.new()
  _ = bench.record("50 0 20 24 30 50 6 36 12 12 50")
  expect reported() == "accepted 22, accepted 30, blank failed"
  expect Bench.new().state.lab == bench.state.lab
}

// Where there's no sample to dilute, 7 and Enter do nothing.
const rearranging_keys: List<Text> = ["K", "J", "[", "]", "!", "f", "o", "r", "d7\r", "D7\r"]

type Step =
  | add(is_rush: Bool)
  | rearrange(key: u8, row: u8)
  | remove(is_whole_batch: Bool, row: u8)
  | undo
  | reopen
  | start
  | withdraw(run: u8)
  | load(run: u8, cells: List<Cell>)

// Returns a name for each sample that's queued, is on a tray, or has an accepted result.
fn Bench.accounted_for(self) -> List<Text> {
  var found = copy @state.lab.queue.samples
  for run in @state.lab.runs {
    if run.status is :waiting { found.append(sequence.samples_in(run.cups)) }
    for at, verdict in run.verdicts() {
      if verdict is :accepted and run.cups[at] is :sample(sample) { found.push(sample) }
    }
  }

  found.map(sample => "{sample.batch}/{sample.name}").sorted()
}

test "whatever the technician does, each sample is in exactly one place" (steps: List<Step>) {
  set_time_limit(120s)
  run_as_written()
  var bench = Bench.new(), expected = List<Text>(), before_changes = List<List<Text>>()
  bench.set_rules([(:samples_between_checks, "3")])
  for step in steps.first_items(25) {
    queue_before = bench.state.lab.queue
    run_count = max(bench.state.lab.runs.size, 1)
    match step {
      :add(is_rush) => {
        before_changes.push(expected)
        _ = bench.press("1{if is_rush { "A" } else { "a" }}Ash\rN1..3\r")
        for name in ["N1", "N2", "N3"] { expected.push("{bench.state.lab.last_batch}/{name}") }
      }
      :rearrange(key, row) => {
        bench.state.cursor = row % max(bench.state.lab.next_run().size, 1)
        _ = bench.press("1{rearranging_keys[key % rearranging_keys.size]}")
        if bench.state.lab.queue != queue_before { before_changes.push(expected) }
      }
      :remove(is_whole_batch, row) => {
        cups = bench.state.lab.next_run()
        bench.state.cursor = row % max(cups.size, 1)
        if cups.get(bench.state.cursor)?.soil() is some(selected) {
          before_changes.push(expected)
          for sample in queue_before.samples {
            if sample.batch == selected.batch and (is_whole_batch or sample.name == selected.name) {
              expected.retain(name => name != "{sample.batch}/{sample.name}")
            }
          }
        }

        _ = bench.press(if is_whole_batch { "1X" } else { "1x" })
      }
      :reopen => bench = Bench.new()
      :undo => if bench.press("1u").contains("Undone.") {
        expected = before_changes.pop() else panic("nothing was done")
      }
      :start => bench.start()
      :withdraw(run) => {
        bench.state.show_run(run % run_count)
        _ = bench.press("wy")
      }
      :load(run, cells) => {
        bench.state.show_run(run % run_count)
        bench.measure_shown(cells)
        _ = bench.press("l\ry")
        _ = bench.press(escape)
      }
    }

    expect bench.accounted_for() == expected.sorted()
  }

  expect Bench.new().state.lab == bench.state.lab
}

test "no keys or clicks cause a panic, on a screen of any size" (
  columns: u8,
  rows: u8,
  choices: List<u8>,
) {
  set_time_limit(120s)
  run_as_written()
  var bench = Bench.new()
  _ = bench.press("aAsh\rN1..3\rsy1aBirch\rN1..3\r")
  bench.measure_shown([:rich])
  bench.session.resize((Int(columns), Int(rows)))
  _ = bench.frame()
  for choice in choices.first_items(60) {
    events = bench.session.active_events()
    bench.session.send_event(events[choice % events.size])
    _ = bench.frame()
  }
}
