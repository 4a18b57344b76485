// The screen on which the next run is arranged.
import extra/term_ui as ui
import ./app { App, BatchForm, DilutionForm, Edit }
import ./look
import ./rules { Rules }
import ./samples { Level }
import ./sequence { Cup }
import ./tray
import ./tray_view

const columns = [
  ui.TableColumn { title: "Cup", width: :fit },
  ui.TableColumn { title: "Contents" },
  ui.TableColumn { title: "Batch" },
  ui.TableColumn { title: "Notes", width: :fit },
]

const edit_keys: List<(Char, Edit)> = [
  ('K', :move_sample(:earlier)),
  ('J', :move_sample(:later)),
  ('[', :move_batch(:earlier)),
  (']', :move_batch(:later)),
  ('!', :toggle_rush),
  ('f', :set_level(:faint)),
  ('o', :set_level(:ordinary)),
  ('r', :set_level(:rich)),
  ('x', :remove_sample),
  ('X', :remove_batch),
]

pub const key_hints: List<Text> = [
  "a add  A add rush  K/J move sample  [/] move batch  ! rush on/off  u undo",
  "f/o/r faint/ordinary/rich  d/D dilute  x/X remove sample/batch  s start the run",
]

pub fn show(edit state: App) {
  cups = state.lab.next_run()
  if cups.is_empty() {
    ui.text("Nothing is waiting. Press a to add a customer's batch.")
    ui.spacer()
  } else {
    ui.label(sequence.summary(cups))
    state.cursor = cup_list(cups, state.lab.rules, state.cursor)
  }

  if ui.is_pressed(:char('a')) { state.open(:new_batch(BatchForm { is_rush: false })) }
  if ui.is_pressed(:char('A')) { state.open(:new_batch(BatchForm { is_rush: true })) }
  if ui.is_pressed(:char('d')) { state.ask_for_dilution(is_for_batch: false) }
  if ui.is_pressed(:char('D')) { state.ask_for_dilution(is_for_batch: true) }
  if ui.is_pressed(:char('s')) { state.ask_to_start() }
  if ui.is_pressed(:char('u')) { state.undo() }
  for (key, change) in edit_keys {
    if ui.is_pressed(:char(key)) { state.edit_selected(change) }
  }
}

// Shows cups that have no readings, and returns the one that's now selected.
pub fn cup_list(cups: [Cup], rules: Rules, cursor: Size) -> Size {
  var selected = cursor
  tray_view.beside(
    cups,
    rules,
    cursor,
    at => look.cup_style(cups[at]),
    () => {
      selected = ui.table_list("cups", columns, cups.size, cursor, (row, column) => {
        cup = cups[row]
        text = if column == 0 { tray.label(row, rules) } else { cell(cup, column) }
        ui.label(text, style: look.cup_style(cup))
      })
    },
  )
  selected
}

fn cell(cup: Cup, column: Size) -> Text {
  if column == 1 { return cup.title() }
  if column == 3 { return cup.notes() }
  if cup is :sample(sample) { sample.batch_title() } else { "" }
}

pub fn batch_dialog(edit state: App, take form: BatchForm) {
  var is_submitted = false, is_canceled = false
  title = if form.is_rush { "Add a rush job" } else { "Add a batch" }
  ui.dialog("batch", title, width: :fixed(60), () => {
    if look.field("Customer", edit form.customer) { ui.focus("Samples") }

    // A field of one row would turn a paste's line breaks into spaces.
    is_submitted = look.field("Samples", edit form.names, "N1..N12, pond, top field", max_rows: 4)
    ui.row(() => {
      var chosen: Size = Int(form.level)
      ui.label("Expected", width: :fixed(10))
      ui.tabs("level", Level.all.map(level => level.name), edit chosen)
      form.level = Level.all[chosen]
    })

    look.notice_line(state.notice)
    look.key_hint("Tab next field  Enter add  Esc cancel")
    if ui.is_pressed(:enter) { is_submitted = true }
    is_canceled = ui.is_pressed(:escape)
  })

  state.dialog = :new_batch(form)
  if is_submitted { state.add_batch(form) }
  if is_canceled { state.close_dialog() }
}

pub fn dilution_dialog(edit state: App, take form: DilutionForm) {
  explanation = if form.is_for_batch {
    "For all the queued samples of {form.sample.batch_title()}."
  } else {
    "For {form.sample.name} of {form.sample.batch_title()}. It's now {form.sample.dilution}."
  }

  answer = look.ask_for_value("Dilution", [explanation], edit form.typed, state.notice)
  state.dialog = :set_dilution(form)
  if answer == true { state.set_dilution(form) }
  if answer == false { state.close_dialog() }
}

pub fn start_dialog(edit state: App) {
  warning = if state.lab.rules.folder_code.is_empty() { "\nNo folder code is set." } else { "" }
  cups = state.lab.next_run()
  diluting = match sequence.count_diluted(cups) {
    0 => ""
    count => "\n{count.with_noun("sample needs", "samples need")} diluting."
  }

  question = """
    {sequence.summary(cups)}.{diluting}
    {state.lab.rules.check_summary()}{warning}
    The tray and the rules can't change once it has started.
    """
  match look.confirm("Start run {state.lab.runs.size + 1}?", question, state.notice) {
    some(true) => state.start_run(Clock.now())
    some(false) => state.close_dialog()
    none => {}
  }
}
