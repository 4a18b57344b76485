// The screen that shows a run that has been started.
import extra/term_ui as ui
import ./app { App }
import ./look
import ./queue_view
import ./sequence

pub const key_hints: List<Text> = ["←/→ other runs  w withdraw"]

pub fn show(edit state: App) {
  run = state.shown_run() else {
    ui.text("No run has been started. Arrange one on the first screen, and press s.")
    return ui.spacer()
  }

  status = match run.status {
    :waiting => "waiting for readings"
    :withdrawn => "withdrawn"
    :measured(_) => "measured"
  }

  ui.label("Run {run.number} of {state.lab.runs.size}: {status}", style: look.heading)
  ui.label(sequence.summary(run.cups))
  state.run_cursor = queue_view.cup_list(run.cups, run.rules, state.run_cursor)

  if ui.is_pressed(:left) and state.run_at > 0 { state.show_run(state.run_at - 1) }
  if ui.is_pressed(:right) and state.run_at + 1 < state.lab.runs.size {
    state.show_run(state.run_at + 1)
  }

  if ui.is_pressed(:char('w')) { state.ask_to_withdraw() }
}

pub fn withdraw_dialog(edit state: App) {
  question = "Its samples go back in the queue, and its readings can never be loaded."
  match look.confirm("Withdraw this run?", question, state.notice) {
    some(true) => state.withdraw_run()
    some(false) => state.close_dialog()
    none => {}
  }
}
