// What the screen shows, and what each key does.
import extra/term_ui as ui
import ./app { App }

const columns = [
  ui.TableColumn { title: "Cup", width: :fixed(6) },
  ui.TableColumn { title: "Contents" },
]

pub fn show(edit app: App) {
  cups = app.next_run()
  if cups.is_empty() {
    ui.text("Nothing is waiting.")
    ui.spacer()
  } else {
    app.cursor = ui.table_list("queue", columns, cups.size, app.cursor, (row, column) => {
      ui.label(if column == 0 { "{row + 1}" } else { cups[row].title() })
    })
  }

  if ui.is_pressed(:char('q'), help: "quit") { ui.quit() }
  ui.key_help()
}
