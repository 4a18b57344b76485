// The screen that shows a run that has been started.
import extra/term_ui as ui
import extra/tui { Style }
import ./app { App }
import ./look
import ./outcome { SampleResult }
import ./queue_view
import ./runs { Run }
import ./sequence
import ./tray
import ./tray_view
import ./verdicts { Verdict }

const columns = [
  ui.TableColumn { title: "Cup", width: :fit },
  ui.TableColumn { title: "Contents" },
  ui.TableColumn { title: "Reading", width: :fit, align: :right },
  ui.TableColumn { title: "Verdict", width: :fixed(16) },
]

// A run that has a diluted sample has one more column. At its widest, that holds
// "x9999 = 9998999999999.990001".
const diluted_columns = [
  columns[0],
  columns[1],
  columns[2],
  ui.TableColumn { title: "Dilution", width: :fit },
  ui.TableColumn { title: "Verdict", width: :fit },
]

const dilution_width = 29

// In a run that has a mean, that column holds up to "x9999 mean 9998999999999.9850015".
const mean_columns = [
  columns[0],
  columns[1],
  columns[2],
  ui.TableColumn { title: "Notes", width: :fit },
  diluted_columns[4],
]

const mean_width = 33

pub const key_hints: List<Text> = [
  "←/→ other runs  l load readings  r rerun list/all cups  w withdraw",
]

pub fn show(edit state: App) {
  run = state.shown_run() else {
    ui.text("No run has been started. Arrange one on the first screen, and press s.")
    return ui.spacer()
  }

  title = "Run {run.number} of {state.lab.runs.size}"
  match run.status {
    :waiting => unmeasured(edit state, run, "{title}: waiting for readings")
    :withdrawn => unmeasured(edit state, run, "{title}: withdrawn")
    :measured(_) => recorded(edit state, run, title)
  }

  if ui.is_pressed(:left) and state.run_at > 0 { state.show_run(state.run_at - 1) }
  if ui.is_pressed(:right) and state.run_at + 1 < state.lab.runs.size {
    state.show_run(state.run_at + 1)
  }

  if ui.is_pressed(:char('l')) { state.ask_for_readings() }
  if ui.is_pressed(:char('r')) { state.toggle_rerun_list() }
  if ui.is_pressed(:char('w')) { state.ask_to_withdraw() }
}

fn unmeasured(edit state: App, run: Run, title: Str) {
  ui.label(title, style: look.heading)
  ui.label(sequence.summary(run.cups))
  state.run_cursor = queue_view.cup_list(run.cups, run.rules, state.run_cursor)
}

fn recorded(edit state: App, run: Run, title: Str) {
  measured = run.measured()
  judged = run.verdicts()
  ui.label("{title}: {outcome.tally(judged)}", style: look.heading)
  ui.column(height: :at_most(4), () => ui.text(outcome.untrusted(run)))

  var listed = List<Size>()
  for at, verdict in judged {
    if verdict is :rerun(_) or not state.lists_only_reruns { listed.push(at) }
  }

  selected = listed.get(state.run_cursor) else {
    ui.text("Nothing has to be rerun.")
    return ui.spacer()
  }

  results =
    List.filled_by(judged.size, at => outcome.result_of(measured, at, judged[at], run.rules))
  (shown_columns, extra_width) = if results.any(one => one?.basis is some(:mean(_))) {
    (mean_columns[..], mean_width)
  } else if sequence.count_diluted(run.cups) > 0 {
    (diluted_columns[..], dilution_width)
  } else {
    (columns[..], 0)
  }

  tray_view.beside(
    run.cups,
    run.rules,
    selected,
    at => verdict_style(judged[at]),
    () => {
      state.run_cursor = ui.table_list(
        // A table keeps its widest columns, so one run's long results would crowd another's names.
        "results {run.number}",
        shown_columns,
        listed.size,
        state.run_cursor,
        (row, column) => {
          at = listed[row]
          style = verdict_style(judged[at])
          match column {
            0 => ui.label(tray.label(at, run.rules), style: style)
            1 => ui.label(contents(run.cups[at]), style: style)
            2 => ui.label(outcome.reading_text(measured[at].reading), style: style, align: :right)
            3 if shown_columns.size > columns.size =>
              ui.label(notes(run.cups[at], results[at]), style: style)
            else => ui.label(outcome.verdict_text(judged[at]), style: style)
          }
        },
      )
    },
    extra_width: extra_width,
  )
}

fn contents(cup: sequence.Cup) -> Text {
  if cup is :sample(sample) { "{sample.name} {sample.batch_title()}" } else { cup.title() }
}

// Returns the dilution, and a result that isn't simply the reading, as in "x10 mean 220".
fn notes(cup: sequence.Cup, given: SampleResult?) -> Text {
  mark = cup.soil()?.dilution_mark()
  accepted = given else return mark else ""
  match (mark, accepted.basis) {
    (none, :own(_)) => ""
    (none, :mean(_)) => "mean {accepted.text()}"
    (some(times), :own(_)) => "{times} = {accepted.text()}"
    (some(times), :mean(_)) => "{times} mean {accepted.text()}"
  }
}

fn verdict_style(verdict: Verdict) -> Style {
  match verdict {
    :passed => look.muted
    :failed => look.bad
    :accepted => look.good
    :rerun(_) => Style { color: :yellow }
  }
}

pub fn file_dialog(edit state: App, files: [Text], cursor: Size) {
  var selected = cursor, is_chosen = false, is_canceled = false
  ui.dialog("files", "Load from readings/", width: :fixed(60), () => {
    height: ui.Length = :fixed(min(files.size, 10))
    selected = ui.list("files", files.size, cursor, height: height, at => ui.label(files[at]))
    look.notice_line(state.notice)
    look.key_hint("Enter load  Esc cancel")
    is_chosen = ui.is_pressed(:enter)
    is_canceled = ui.is_pressed(:escape)
  })

  state.dialog = :choose_file(files, selected)
  if is_chosen { state.preview_readings(files[selected]) }
  if is_canceled { state.close_dialog() }
}

// Recording is final, so this first shows what would come of it.
pub fn record_dialog(edit state: App, preview: Run) {
  read_count = preview.measured().count(one => one.reading is not none)
  question = """
    {read_count} of {preview.cups.size} cups have a reading.
    {outcome.tally(preview.verdicts())}.
    Readings can't be changed once they're recorded.
    """
  match look.confirm("Record these readings for run {preview.number}?", question, state.notice) {
    some(true) => state.record_readings(preview)
    some(false) => state.close_dialog()
    none => {}
  }
}

pub fn withdraw_dialog(edit state: App) {
  question = "Its samples go back in the queue, and its readings can never be loaded."
  match look.confirm("Withdraw this run?", question, state.notice) {
    some(true) => state.withdraw_run()
    some(false) => state.close_dialog()
    none => {}
  }
}
