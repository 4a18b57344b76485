// The screen on which the next run is arranged.
import extra/term_ui as ui
import ./app { App, BatchForm }
import ./look
import ./samples { Level }
import ./sequence { Cup }

const columns = [
  ui.TableColumn { title: "Cup", width: :fixed(6) },
  ui.TableColumn { title: "Contents" },
  ui.TableColumn { title: "Batch" },
  ui.TableColumn { title: "Notes", width: :fixed(16) },
]

pub fn show(edit state: App) {
  cups = state.lab.next_run()
  if cups.is_empty() {
    ui.text("Nothing is waiting. Press a to add a customer's batch.")
    ui.spacer()
  } else {
    state.cursor = ui.table_list("queue", columns, cups.size, state.cursor, (row, column) => {
      cup = cups[row]
      text = if column == 0 { "{row + 1}" } else { cell(cup, column) }
      ui.label(text, style: look.cup_style(cup))
    })
  }

  if ui.is_pressed(:char('a'), help: "add") { state.open(:new_batch(BatchForm { is_rush: false })) }
  if ui.is_pressed(:char('A'), help: "add rush") {
    state.open(:new_batch(BatchForm { is_rush: true }))
  }
}

fn cell(cup: Cup, column: Size) -> Text {
  if column == 1 { return cup.title() }
  :sample(sample) = cup else return ""
  if column == 2 { "#{sample.batch} {sample.customer}" } else { sample.notes() }
}

pub fn batch_dialog(edit state: App, take form: BatchForm) {
  var is_submitted = false, is_canceled = false
  title = if form.is_rush { "Add a rush job" } else { "Add a batch" }
  ui.dialog("batch", title, width: :fixed(60), () => {
    if look.field("Customer", edit form.customer) { ui.focus("Samples") }
    is_submitted = look.field("Samples", edit form.names, "N1..N12, pond, top field")
    ui.row(() => {
      var chosen: Size = Int(form.level)
      ui.label("Expected", width: :fixed(10))
      ui.tabs("level", Level.all.map(level => level.name), edit chosen)
      form.level = Level.all[chosen]
    })

    look.notice_line(state.notice)
    ui.label("Tab next field  Enter add  Esc cancel", style: look.muted)
    if ui.is_pressed(:enter) { is_submitted = true }
    is_canceled = ui.is_pressed(:escape)
  })

  state.dialog = :new_batch(form)
  if is_submitted { state.add_batch(form) }
  if is_canceled { state.close_dialog() }
}
