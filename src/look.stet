// The colors and small widgets that the screens share.
import extra/term_ui as ui
import extra/tui { Run, Style }
import ./app { Notice }
import ./sequence { Cup }

pub const heading = Style { bold: true }
pub const muted = Style { dim: true }
pub const good = Style { color: :green }
pub const bad = Style { color: :red, bold: true }

pub fn cup_style(cup: Cup) -> Style {
  match cup {
    :check => Style { color: :cyan, bold: true }
    :blank | :duplicate(_) => muted
    :sample(sample) => match sample.level {
      :faint => Style { color: :blue }
      :ordinary => Style {}
      :rich => Style { color: :yellow }
    }
  }
}

pub fn notice_line(notice: Notice?) {
  match notice {
    some(:done(message)) => ui.text(message, style: good)
    some(:refused(message)) => ui.text(message, style: bad)
    none => ui.label("")
  }
}

// Two spaces separate the hints, and the first word of each is its key.
pub fn key_hint(line: Str) {
  var runs = List<Run>()
  for hint in line.split_text("  ") {
    (key, action) = hint.cut(' ')
    runs.push(Run { text: key, style: Style { bold: true } })
    runs.push(Run { text: " {action else ""}  ", style: muted })
  }

  ui.styled_text(runs, wraps: false)
}

// A titled text input, which returns true at Enter.
pub fn field(title: Str, edit value: Text, placeholder: Str = "", max_rows: Size = 1) -> Bool {
  var is_entered = false
  ui.row(() => {
    ui.label(title, width: :fixed(10))
    is_entered = ui.text_input(title, edit value, placeholder: placeholder, max_rows: max_rows)
  })

  is_entered
}

// Asks for a new value in a dialog. Returns true at Enter, false at Escape, and none until then.
pub fn ask_for_value(title: Str, explanation: [Text], edit typed: Text, notice: Notice?) -> Bool? {
  var answer: Bool? = none
  ui.dialog(title, title, width: :fixed(60), () => {
    for paragraph in explanation { ui.text(paragraph) }
    if field("New value", edit typed) { answer = true }
    notice_line(notice)
    key_hint("Enter set  Esc cancel")
    if ui.is_pressed(:escape) { answer = false }
  })

  answer
}

// Asks a question in a dialog. Returns none until it has been answered.
pub fn confirm(title: Str, question: Str, notice: Notice?) -> Bool? {
  var answer: Bool? = none
  ui.dialog(title, title, width: :fixed(60), () => {
    ui.text(question)
    notice_line(notice)
    key_hint("y yes  n no")
    if ui.is_pressed(:char('y')) { answer = true }
    if ui.is_pressed(:char('n')) or ui.is_pressed(:escape) { answer = false }
  })

  answer
}
