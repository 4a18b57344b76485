// Runs the whole interface with no terminal, on the folder lab, for the tests beside this file.
import csv
import io
import extra/term_ui as ui
import extra/tui { Frame }
import ../app { App }
import ../folder
import ../helpers { order_of }
import ../rule_form { Rule }
import ../view

pub const escape = "\x1b"
pub const up = "\x1b[A"
pub const down = "\x1b[B"
pub const home = "\x1b[H"
pub const end = "\x1b[F"
pub const left = "\x1b[D"
pub const right = "\x1b[C"

pub fn pasted(text: Str) -> Text { "{escape}[200~{text}{escape}[201~" }

pub data Bench { state: App, session: ui.Session }

pub fn Bench.new() -> Bench {
  _ = folder.lock("lab")
  (opened, saved) = folder.load("lab")
  Bench { state: App.new(opened, saved), session: ui.Session.new((80, 24)) }
}

// Opens the folder again, and catches up with its reports as `main` does.
pub fn Bench.restart(edit self) {
  self = Bench.new()
  @state.restore_reports()
}

pub fn Bench.frame(edit self) -> Frame {
  @session.render((edit provider) => with ui.View = edit provider { view.show(edit @state) })
}

// Types the keys, and returns the screen with single spaces between its words.
pub fn Bench.press(edit self, keys: Str) -> Text {
  @session.send_keys(keys)
  @frame().text().lines().map(line => line.words().list().join(" ")).join("\n")
}

// Opens a rule's form on the Rules screen.
pub fn Bench.open_rule(edit self, rule: Rule) -> Text {
  @press("3{home}{down.repeat(Int(rule))}\r")
}

pub fn Bench.set_rules(edit self, entries: [(Rule, Text)]) {
  for (rule, typed) in entries {
    _ = @open_rule(rule)
    _ = @press("{typed}\r")
  }
}

// With the starting rules, this batch's cups are a check, a blank, N1, its duplicate, N2, N3 and a
// check. The cursor is left on N1.
pub fn Bench.add_ash_farm(edit self) { _ = @press("1aAsh Farm\rN1..N3\r") }

pub const top_of_500: (Rule, Text) = (:top_of_range, "500")
pub const report_means: (Rule, Text) = (:duplicate_result, "MEAN")

// A new folder with these changes to its rules, and that batch in its queue.
pub fn ash_farm(entries: [(Rule, Text)] = []) -> Bench {
  var bench = Bench.new()
  bench.set_rules(entries)
  bench.add_ash_farm()
  bench
}

pub fn Bench.start(edit self) { _ = @press("1sy") }

// Writes the instrument's file, with a row for each cell.
pub fn write_readings(ids: [Text], cells: [Text]) {
  var file = "id,reading\n"
  for at, cell in cells { file.add("{ids[at]},{cell}\n") }
  io.save("lab/readings/out.csv", file)
}

// Writes that file for the run that's shown.
pub fn Bench.measure(self, cells: [Text]) {
  if @state.shown_run() is some(run) { write_readings(run.cup_ids(), cells) }
}

pub table Cell | text: Str {
  on_target    | "50"
  clean        | "0"
  rich         | "300"
  unread       | ""
}

// Cups past the end of `cells` read as they should, so that some results are accepted.
pub fn Bench.measure_shown(self, cells: [Cell]) {
  run = @state.shown_run() else return
  @measure(List.filled_by(run.cups.size, at => {
    usual: Cell = if run.cups[at] is :blank { :clean } else { :on_target }
    copy (cells.get(at) else usual).text
  }))
}

// Records a reading for each word, in the run that's shown.
pub fn Bench.record(edit self, cells: Str) -> Text {
  @measure(cells.words().map(cell => copy cell))
  @press("2l\ry")
}

// Starts the next run, and records a reading for each word.
pub fn Bench.run(edit self, cells: Str) -> Text {
  @start()
  @record(cells)
}

// A folder with a run that's waiting, a file of its readings, and a batch in the queue.
pub fn busy_bench() -> Bench {
  var bench = Bench.new()
  _ = bench.press("aAsh\rN1\rsy1aBirch\rX,Y\r")
  bench.measure(["70"])
  bench
}

// Each kind of change to that folder: the keys that lead up to it, and the one that makes it.
pub const changes: List<(Text, Text)> = [
  ("", "J"),
  ("", "u"),
  ("d4", "\r"),
  ("aCedar\rZ", "\r"),
  ("3\r2", "\r"),
  ("s", "y"),
  ("2w", "y"),
  ("2l\r", "y"),
]

pub fn Bench.order(self) -> Text { order_of(@state.lab.queue) }

pub fn Bench.next_cups(self) -> Text { @state.lab.next_run().map(cup => cup.title()).join(", ") }

pub fn Bench.queued_notes(self) -> List<Text> {
  @state.lab.queue.samples.map(sample => sample.notes())
}

pub fn Bench.dilutions(self) -> List<Int> {
  @state.lab.queue.samples.map(sample => Int(sample.dilution))
}

pub fn report_names() -> Text { io.list_names("lab/runs").join(" ") }

// Returns each sample's verdict and result, from the results file of run 1.
pub fn reported() -> Text {
  rows = csv.rows(io.read_text("lab/runs/run-001-results.csv"), ',')
  rows.filter(row => row[1] == "sample").map(row => copy "{row[6]} {row[7]}".trim()).join(", ")
}

// Returns each sample's name, reason and dilution, from the rerun list of run 1.
pub fn listed_reruns() -> Text {
  rows = csv.rows(io.read_text("lab/runs/run-001-rerun.csv"), ',')
  rows[1..].map(row => row[4..].join(" ")).join(", ")
}
