// The screen that shows a run that has been started.
import extra/term_ui as ui
import extra/tui { Style }
import ./app { App }
import ./look
import ./outcome { Basis, SampleResult }
import ./queue_view
import ./rules { max_dilution }
import ./runs { Run }
import ./samples { Sample }
import ./sequence { Cup }
import ./tray
import ./tray_view
import ./verdicts { Verdict }

// The columns that a recorded run's list may have.
table Column    | title: Str | width: ui.Length | align: ui.Align {
  cup           | "Cup"      | :fit             | :left
  contents      | "Contents" | :fill            | :left
  reading       | "Reading"  | :fit             | :right
  dilution      | "Dilution" | :fit             | :left
  notes         | "Notes"    | :fit             | :left
  verdict       | "Verdict"  | :fixed(16)       | :left
  tight_verdict | "Verdict"  | :fit             | :left
}

// A dilution or a mean takes one more column, and the tray's picture has to leave room for it.
table Layout | columns: [Column]                                      | extra_width: Size {
  plain      | [:cup, :contents, :reading, :verdict]                  | 0
  diluted    | [:cup, :contents, :reading, :dilution, :tight_verdict] | room_for(longest_reading)
  averaged   | [:cup, :contents, :reading, :notes, :tight_verdict]    | room_for(longest_mean)
}

const longest_reading = Basis.own(:exactly(999_999_999.999999))
const longest_mean = Basis.mean(999_999_999.9999995)

// Returns the width of this result's notes at their longest, and of the gap beside them. The very
// largest dilution gives shorter ones, since it takes away four decimals.
fn room_for(basis: Basis) -> Size {
  dilution = max_dilution - 1
  cup = Cup.sample(Sample { batch: 1, customer: "", name: "", dilution })
  notes(cup, SampleResult { basis, dilution }).size + 1
}

pub const key_hints: List<Text> = [
  "←/→ other runs  l load readings  r rerun list/all cups  w withdraw",
]

pub fn show(edit state: App) {
  run = state.shown_run() else {
    ui.text("No run has been started. Arrange one on the first screen, and press s.")
    return ui.spacer()
  }

  title = "Run {run.number} of {state.lab.runs.size}"
  match run.status {
    :waiting => unmeasured(edit state, run, "{title}: waiting for readings")
    :withdrawn => unmeasured(edit state, run, "{title}: withdrawn")
    :measured(_) => recorded(edit state, run, title)
  }

  if ui.is_pressed(:left) and state.run_at > 0 { state.show_run(state.run_at - 1) }
  if ui.is_pressed(:right) and state.run_at + 1 < state.lab.runs.size {
    state.show_run(state.run_at + 1)
  }

  if ui.is_pressed(:char('l')) { state.ask_for_readings() }
  if ui.is_pressed(:char('r')) { state.toggle_rerun_list() }
  if ui.is_pressed(:char('w')) { state.ask_to_withdraw() }
}

fn unmeasured(edit state: App, run: Run, title: Str) {
  ui.label(title, style: look.heading)
  ui.label(sequence.summary(run.cups))
  state.run_cursor = queue_view.cup_list(run.cups, run.rules, state.run_cursor)
}

fn recorded(edit state: App, run: Run, title: Str) {
  measured = run.measured()
  judged = run.verdicts()
  ui.label("{title}: {outcome.tally(judged)}", style: look.heading)
  ui.column(height: :at_most(4), () => ui.text(outcome.untrusted(run)))

  var listed = List<Size>()
  for at, verdict in judged {
    if verdict is :rerun(_) or not state.lists_only_reruns { listed.push(at) }
  }

  selected = listed.get(state.run_cursor) else {
    ui.text("Nothing has to be rerun.")
    return ui.spacer()
  }

  results =
    List.filled_by(judged.size, at => outcome.result_of(measured, at, judged[at], run.rules))
  layout = layout_for(run.cups, results)
  headings = layout.columns.map(column => ui.TableColumn {
    title: column.title,
    width: column.width,
    align: column.align,
  })

  tray_view.beside(
    run.cups,
    run.rules,
    selected,
    at => verdict_style(judged[at]),
    () => {
      // A table keeps its widest columns, so one run's long results would crowd another's names.
      name = "results {run.number}"
      state.run_cursor = ui.table_list(
        name,
        headings,
        listed.size,
        state.run_cursor,
        (row, place) => {
          (at, column) = (listed[row], layout.columns[place])
          text = match column {
            :cup => tray.label(at, run.rules)
            :contents => contents(run.cups[at])
            :reading => outcome.reading_text(measured[at].reading)
            :dilution | :notes => notes(run.cups[at], results[at])
            :verdict | :tight_verdict => outcome.verdict_text(judged[at])
          }

          ui.label(text, style: verdict_style(judged[at]), align: column.align)
        },
      )
    },
    extra_width: layout.extra_width,
  )
}

fn layout_for(cups: [Cup], results: [SampleResult?]) -> Layout {
  if results.any(one => one?.basis is some(:mean(_))) { return :averaged }
  if sequence.count_diluted(cups) > 0 { :diluted } else { :plain }
}

fn contents(cup: Cup) -> Text {
  if cup is :sample(sample) { "{sample.name} {sample.batch_title()}" } else { cup.title() }
}

// Returns the dilution, and a result that isn't simply the reading, as in "x10 mean 220".
fn notes(cup: Cup, given: SampleResult?) -> Text {
  mark = cup.soil()?.dilution_mark()
  accepted = given else return mark else ""
  match (mark, accepted.basis) {
    (none, :own(_)) => ""
    (none, :mean(_)) => "mean {accepted.text()}"
    (some(times), :own(_)) => "{times} = {accepted.text()}"
    (some(times), :mean(_)) => "{times} mean {accepted.text()}"
  }
}

fn verdict_style(verdict: Verdict) -> Style {
  match verdict {
    :passed => look.muted
    :failed => look.bad
    :accepted => look.good
    :rerun(_) => Style { color: :yellow }
  }
}

pub fn file_dialog(edit state: App, files: [Text], cursor: Size) {
  var selected = cursor, is_chosen = false, is_canceled = false
  ui.dialog("files", "Load from readings/", width: :fixed(60), () => {
    height: ui.Length = :fixed(min(files.size, 10))
    selected = ui.list("files", files.size, cursor, height: height, at => ui.label(files[at]))
    look.notice_line(state.notice)
    look.key_hint("Enter load  Esc cancel")
    is_chosen = ui.is_pressed(:enter)
    is_canceled = ui.is_pressed(:escape)
  })

  state.dialog = :choose_file(files, selected)
  if is_chosen { state.preview_readings(files[selected]) }
  if is_canceled { state.close_dialog() }
}

// Recording is final, so this first shows what would come of it.
pub fn record_dialog(edit state: App, preview: Run) {
  read_count = preview.measured().count(one => one.reading is not none)
  question = """
    {read_count} of {preview.cups.size} cups have a reading.
    {outcome.tally(preview.verdicts())}.
    Readings can't be changed once they're recorded.
    """
  match look.confirm("Record these readings for run {preview.number}?", question, state.notice) {
    some(true) => state.record_readings(preview)
    some(false) => state.close_dialog()
    none => {}
  }
}

pub fn withdraw_dialog(edit state: App) {
  question = "Its samples go back in the queue, and its readings can never be loaded."
  match look.confirm("Withdraw this run?", question, state.notice) {
    some(true) => state.withdraw_run()
    some(false) => state.close_dialog()
    none => {}
  }
}
