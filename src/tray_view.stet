// A small picture of the tray that holds the selected cup.
import extra/term_ui as ui
import extra/tui { Run, Style }
import ./look
import ./rules { Rules }
import ./sequence { Cup }
import ./tray

// The list of cups matters more, so the picture is left out if it would leave less than this.
const least_list_width = 54

// Draws `list`, with the picture beside it. `extra_width` is for a list that needs more than most.
pub fn beside(
  cups: [Cup],
  rules: Rules,
  cursor: Size,
  style_of: fn(Size) -> Style,
  list: fn(),
  extra_width: Size = 0,
) {
  width = max(2 * rules.tray_columns + 4, 24)
  ui.with_size((columns, _) => ui.row(height: :fill, () => {
    list()
    if columns - width >= least_list_width + extra_width {
      picture(cups, rules, cursor, width, style_of)
    }
  }))
}

fn picture(cups: [Cup], rules: Rules, cursor: Size, width: Size, style_of: fn(Size) -> Style) {
  shown = tray.place_of(cursor, rules).tray
  title = "Tray {shown + 1} of {cups.size.ceil_div(tray.cups_per_tray(rules))}"
  ui.panel(title, width: :fixed(width), height: :fill, () => {
    digits = List.filled_by(rules.tray_columns, column => " {(column + 1) % 10}")
    ui.label(" {digits.join("")}", style: look.muted)
    for row in 0..rules.tray_rows {
      var runs: List<Run> = [Run { text: "{tray.row_letter(row)}", style: look.muted }]
      for column in 0..rules.tray_columns {
        at = shown * tray.cups_per_tray(rules) + row * rules.tray_columns + column
        runs.push(Run { text: " " })
        runs.push(match cups.get(at) {
          some(cup) => Run {
            text: symbol(cup),
            style: Style { ..style_of(at), reverse: at == cursor },
          }
          none => Run { text: "·", style: look.muted }
        })
      }

      ui.styled_text(runs, wraps: false)
    }

    ui.label("")
    for line in ["C check  o ordinary", "B blank  f faint", "d dup    r rich"] {
      ui.label(line, style: look.muted)
    }
  })
}

fn symbol(cup: Cup) -> Str {
  match cup {
    :check => "C"
    :blank => "B"
    :duplicate(_) => "d"
    :sample(sample) => match sample.level {
      :faint => "f"
      :ordinary => "o"
      :rich => "r"
    }
  }
}
