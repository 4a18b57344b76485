// The frame around the screens. This runs again after every key, so the state may only change in a
// handler.
import extra/term_ui as ui
import ./app { App }
import ./look
import ./queue_view

pub fn show(edit state: App) {
  queue_view.show(edit state)
  look.notice_line(if state.dialog is none { state.notice } else { none })
  if ui.is_pressed(:char('q')) { ui.quit() }
  for line in queue_view.key_hints { look.key_hint(line) }

  match copy state.dialog {
    some(:new_batch(form)) => queue_view.batch_dialog(edit state, form)
    none => {}
  }
}
