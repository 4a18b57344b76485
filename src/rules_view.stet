// The screen on which the lab's rules are set.
import extra/term_ui as ui
import ./app { App }
import ./look
import ./rule_form { Rule }

const columns = [
  ui.TableColumn { title: "Rule", width: :fixed(22) },
  ui.TableColumn { title: "Value", width: :fixed(9) },
  ui.TableColumn { title: "" },
]

pub const key_hints: List<Text> = ["Enter change"]

pub fn show(edit state: App) {
  ui.label("These are for the next run. A run that has started keeps the rules that it had.")
  state.rule_cursor = ui.table_list(
    "rules",
    columns,
    Rule.all.size,
    state.rule_cursor,
    (row, column) => {
      rule = Rule.all[row]
      match column {
        0 => ui.label(rule.title)
        1 => ui.label(rule_form.value(state.lab.rules, rule))
        else => ui.label(rule.meaning, style: look.muted)
      }
    },
  )

  if ui.is_pressed(:enter) { state.open(:set_rule(Rule.all[state.rule_cursor], "")) }
}

pub fn rule_dialog(edit state: App, rule: Rule, take typed: Text) {
  value = rule_form.value(state.lab.rules, rule)
  var explanation: List<Text> = [
    "{rule.meaning}. It's now {if value.is_empty() { "empty" } else { value }}.",
  ]
  if rule.can_be_cleared() {
    explanation.push("Type {rule_form.clearing_entry} to clear it.")
  }

  answer = look.ask_for_value(rule.title, explanation, edit typed, state.notice)
  state.dialog = :set_rule(rule, typed)
  if answer == true { state.set_rule(rule, typed) }
  if answer == false { state.close_dialog() }
}
