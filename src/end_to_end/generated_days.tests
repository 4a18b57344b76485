// Generated days of work, and generated keys and clicks.
import system { FakeDisk }
import ../sequence
import ./bench { Bench, Cell, escape }

with Fs, Disk, FileInfo, FileControl = FakeDisk.new()

// Where there's no sample to dilute, 7 and Enter do nothing.
const rearranging_keys: List<Text> = ["K", "J", "[", "]", "!", "f", "o", "r", "d7\r", "D7\r"]

type Step =
  | add(is_rush: Bool)
  | rearrange(key: u8, row: u8)
  | remove(is_whole_batch: Bool, row: u8)
  | undo
  | reopen
  | start
  | withdraw(run: u8)
  | load(run: u8, cells: List<Cell>)

// Returns a name for each sample that's queued, is on a tray, or has an accepted result.
fn Bench.accounted_for(self) -> List<Text> {
  var found = copy @state.lab.queue.samples
  for run in @state.lab.runs {
    if run.status is :waiting { found.append(sequence.samples_in(run.cups)) }
    for at, verdict in run.verdicts() {
      if verdict is :accepted and run.cups[at] is :sample(sample) { found.push(sample) }
    }
  }

  found.map(sample => "{sample.batch}/{sample.name}").sorted()
}

test "whatever the technician does, each sample is in exactly one place" (steps: List<Step>) {
  set_time_limit(120s)
  run_as_written()
  var bench = Bench.new(), expected = List<Text>(), before_changes = List<List<Text>>()
  bench.set_rules([(:samples_between_checks, "3")])
  for step in steps.first_items(25) {
    queue_before = bench.state.lab.queue
    run_count = max(bench.state.lab.runs.size, 1)
    match step {
      :add(is_rush) => {
        before_changes.push(expected)
        _ = bench.press("1{if is_rush { "A" } else { "a" }}Ash\rN1..3\r")
        for name in ["N1", "N2", "N3"] { expected.push("{bench.state.lab.last_batch}/{name}") }
      }
      :rearrange(key, row) => {
        bench.state.cursor = row % max(bench.state.lab.next_run().size, 1)
        _ = bench.press("1{rearranging_keys[key % rearranging_keys.size]}")
        if bench.state.lab.queue != queue_before { before_changes.push(expected) }
      }
      :remove(is_whole_batch, row) => {
        cups = bench.state.lab.next_run()
        bench.state.cursor = row % max(cups.size, 1)
        if cups.get(bench.state.cursor)?.soil() is some(selected) {
          before_changes.push(expected)
          for sample in queue_before.samples {
            if sample.batch == selected.batch and (is_whole_batch or sample.name == selected.name) {
              expected.retain(name => name != "{sample.batch}/{sample.name}")
            }
          }
        }

        _ = bench.press(if is_whole_batch { "1X" } else { "1x" })
      }
      :reopen => bench = Bench.new()
      :undo => if bench.press("1u").contains("Undone.") {
        expected = before_changes.pop() else panic("nothing was done")
      }
      :start => bench.start()
      :withdraw(run) => {
        bench.state.show_run(run % run_count)
        _ = bench.press("wy")
      }
      :load(run, cells) => {
        bench.state.show_run(run % run_count)
        bench.measure_shown(cells)
        _ = bench.press("l\ry")
        _ = bench.press(escape)
      }
    }

    expect bench.accounted_for() == expected.sorted()
  }

  expect Bench.new().state.lab == bench.state.lab
}

test "no keys or clicks cause a panic, on a screen of any size" (
  columns: u8,
  rows: u8,
  choices: List<u8>,
) {
  set_time_limit(120s)
  run_as_written()
  var bench = Bench.new()
  _ = bench.press("aAsh\rN1..3\rsy1aBirch\rN1..3\r")
  bench.measure_shown([:rich])
  bench.session.resize((Int(columns), Int(rows)))
  _ = bench.frame()
  for choice in choices.first_items(60) {
    events = bench.session.active_events()
    bench.session.send_event(events[choice % events.size])
    _ = bench.frame()
  }
}
