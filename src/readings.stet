// Reads the instrument's file, and matches its rows to a run's cups.
import csv
import ./rules { Amount, Number }
import ./runs { Run }

pub type Problem =
  | not_csv(Text)
  | missing_column(Text)
  | unknown_id(line: Size, id: Text)
  | out_of_order(line: Size, id: Text)
  | out_of_range(line: Size)
  | no_readings

pub fn Problem.message(self) -> Text {
  match self {
    :not_csv(reason) => "That isn't a CSV file: {reason}"
    :missing_column(name) => "The first row has no column called {name}."
    :unknown_id(line, id) => "Line {line}: this run has no cup \"{id}\"."
    :out_of_order(line, id) => "Line {line}: {id} is repeated or out of order."
    :out_of_range(line) => "Line {line}: the reading is beyond a billion."
    :no_readings => "That file has no readings."
  }
}

// Returns a reading for each cup, which is none if the file has no number for it.
//
// The checks only vouch for what was measured between them, so the rows have to be in the tray's
// order. That also rules out a second try at a check that failed.
pub fn parse(file: [u8], run: Run) -> List<Amount?> {
  // Only the ids and the numbers are used, so other columns may be in any 8-bit encoding.
  text = file.utf8_lossy()
  readings = read_rows(text, run) catch csv.ParseError(e) { fail Problem.not_csv("{e}") }
  if readings.all(reading => reading is none) { fail Problem.no_readings }
  readings
}

fn read_rows(text: Str, run: Run) -> List<Amount?> {
  separator = csv.guess_separator(text)
  var rows = csv.named_reader(text, separator)
  rows.rename_columns(name => name.trim().lower_ascii())
  id_column = column_named(rows.names, "id")
  reading_column = column_named(rows.names, "reading")

  positions = Map.of_pairs(List.filled_by(run.cups.size, at => (run.cup_id(at), at)))
  var readings = List<Amount?>()
  while rows.next() {
    if rows.row.all(cell => cell.is_blank()) { continue }
    id = rows.row[id_column].trim()
    at = positions.get(id.upper_ascii()) else fail Problem.unknown_id(rows.line, id)
    if at < readings.size { fail Problem.out_of_order(rows.line, id) }

    // Where commas are decimal marks, spreadsheets separate their cells by semicolons.
    cell = rows.row[reading_column].trim()
    number = if separator == ';' { cell.replace(",", ".") } else { copy cell }
    readings.grow_to(at, none)
    readings.push(parse_reading(number, rows.line))
  }

  readings.grow_to(run.cups.size, none)
  readings
}

fn column_named(names: [Text], name: Str) -> Size {
  names.find_where(other => other == name) else fail Problem.missing_column(name)
}

fn parse_reading(cell: Str, line: Size) -> Amount? {
  float = try cell.to_float()
  number =
    Number.read(cell) else Number.from_float(float, :half_even) else fail Problem.out_of_range(line)
  Amount.of(number) else fail Problem.out_of_range(line)
}
