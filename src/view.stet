// The frame around the screens. This runs again after every key, so the state may only change in a
// handler.
import extra/term_ui as ui
import extra/tui { Style }
import ./app { App, Screen }
import ./look
import ./queue_view
import ./rules_view
import ./run_view

pub fn show(edit state: App) {
  title_bar(edit state)
  ui.separator()
  match state.screen {
    :next_run => queue_view.show(edit state)
    :runs => run_view.show(edit state)
    :rules => rules_view.show(edit state)
  }

  look.notice_line(if state.dialog is none { state.notice } else { none })
  hints = match state.screen {
    :next_run => queue_view.key_hints
    :runs => run_view.key_hints
    :rules => rules_view.key_hints
  }

  for line in hints { look.key_hint(line) }

  match copy state.dialog {
    some(:new_batch(form)) => queue_view.batch_dialog(edit state, form)
    some(:set_rule(rule, typed)) => rules_view.rule_dialog(edit state, rule, typed)
    some(:set_dilution(form)) => queue_view.dilution_dialog(edit state, form)
    some(:start_run) => queue_view.start_dialog(edit state)
    some(:withdraw_run) => run_view.withdraw_dialog(edit state)
    some(:choose_file(files, cursor)) => run_view.file_dialog(edit state, files, cursor)
    some(:record_readings(preview)) => run_view.record_dialog(edit state, preview)
    none => {}
  }
}

fn title_bar(edit state: App) {
  ui.row(gap: 1, () => {
    for screen in Screen.all {
      is_shown = screen == state.screen
      style = Style { color: :cyan, bold: true, underline: true }
      ui.label("{screen.key} {screen.title} ", style: if is_shown { style } else { look.muted })
      if ui.is_pressed(:char(screen.key)) { state.go_to(screen) }
    }

    ui.spacer()
    ui.label("q quit", style: look.muted)
    if ui.is_pressed(:char('q')) { ui.quit() }
  })
}
