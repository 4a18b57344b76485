// A page to print: a grid for each tray, and then the cups in the order that they're measured.
import time
import unicode
import ./runs { Run }
import ./sequence { Cup }
import ./tray

// `without_grids` finds the grids by these words. The maps that labs already have use them too, so
// if either changes, it has to go on knowing the old one.
const grid_title = "Tray"
const first_list_heading = "Cup"

pub fn page(run: Run) -> Text {
  code = run.rules.folder_code
  heading = if code.is_empty() {
    "Run {run.number}"
  } else {
    "Run {run.number}, folder code {code}"
  }

  var text = """
    {heading}, started {time.date(run.started)} (UTC)
    {sequence.summary(run.cups)}
    {run.rules.check_summary()}

    """
  for number, cups in run.cups.chunks(tray.cups_per_tray(run.rules)).list() {
    text.add("\n{grid_title} {number + 1}\n{grid(cups, run.rules.tray_columns)}")
  }

  var rows: List<List<Text>> = [[first_list_heading, "Contents", "Batch", "Notes"]]
  for at, cup in run.cups {
    batch = if cup is :sample(sample) { sample.batch_title() } else { "" }
    rows.push([tray.label(at, run.rules), cup.title(), batch, cup.notes()])
  }

  "{text}\n{unicode.format_table(rows, [])}"
}

// Returns a map's lines, apart from blank ones and its grids.
pub fn without_grids(text: Str) -> List<Text> {
  var lines = List<Text>(), is_grid = false
  for line in text.lines() {
    if line.cut(' ') is (first_word, some(_)) {
      if first_word == grid_title { is_grid = true }
      if first_word == first_list_heading { is_grid = false }
    }

    if not is_grid and not line.is_blank() { lines.push(line) }
  }

  lines
}

fn grid(cups: [Cup], columns: Size) -> Text {
  var rows =
    [List.filled_by(columns + 1, column => if column == 0 { Text() } else { "{column}" })].list()
  for row, line in cups.chunks(columns).list() {
    var cells: List<Text> = ["{tray.row_letter(row)}"]
    cells.append(line.map(cup => grid_cell(cup)))
    rows.push(cells)
  }

  unicode.format_table(rows, [])
}

// The number tells two customers' N1 apart, and a sample called Blank from a blank.
fn grid_cell(cup: Cup) -> Text {
  sample = cup.soil() else return cup.title()
  name = "#{sample.batch} {cup.title()}"
  if sample.dilution_mark() is some(mark) { "{name} {mark}" } else { name }
}
