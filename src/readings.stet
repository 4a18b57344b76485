// Reads the instrument's file, and matches its rows to a run's cups.
import csv
import ./rules { Amount, Limit, Number, Reading, Rules }
import ./runs { Run }

pub type Problem =
  | not_csv(Text)
  | missing_column(Text)
  | unknown_id(line: Size, id: Text)
  | out_of_order(line: Size, id: Text)
  | out_of_range(line: Size)
  | mixed_marks(line: Size)
  | no_readings

pub fn Problem.message(self) -> Text {
  match self {
    :not_csv(reason) => "That isn't a CSV file: {reason}"
    :missing_column(name) => "The first row has no column called {name}."
    :unknown_id(line, id) => "Line {line}: this run has no cup \"{id}\"."
    :out_of_order(line, id) => "Line {line}: {id} is repeated or out of order."
    :out_of_range(line) => "Line {line}: the reading is beyond a billion."
    :mixed_marks(line) =>
      "Line {line}: the readings have both points and commas. Export them with no thousands marks."
    :no_readings => "That file has no readings."
  }
}

data Row { line: Size, id: Text, reading: Reading? }

spec fn names_cup(row: Row, ids: [Text], at: Int) -> Bool { ids.get(at) == row.id.upper_ascii() }

// Each row names one of the cups, and a later row names a later cup.
spec fn follows_tray(rows: [Row], ids: [Text]) -> Bool {
  (every row in rows { ids.has(row.id.upper_ascii()) }) and every i in 1..rows.size {
    (ids.find(rows[i - 1].id.upper_ascii()) else 0) < (ids.find(rows[i].id.upper_ascii()) else 0)
  }
}

// A cup has the reading of the row that names it, or none if no row does.
spec fn is_matched(readings: [Reading?], rows: [Row], ids: [Text]) -> Bool {
  readings.size == ids.size and every at, reading in readings {
    (every row in rows {
      if names_cup(row, ids, at) { reading == row.reading }
    }) and (reading is none or any row in rows { names_cup(row, ids, at) })
  }
}

// Returns a reading for each cup, which is none if the file gives none for it.
//
// The checks only vouch for what was measured between them, so the rows have to be in the tray's
// order. That also rules out a second try at a check that failed.
pub fn parse(file: [u8], run: Run) -> List<Reading?> {
  claim if succeeds {
    read_rows(file, run.rules) returns rows
      and follows_tray(rows, run.cup_ids())
      and is_matched(result, rows, run.cup_ids())
  }

  rows = read_rows(file, run.rules) catch csv.ParseError(e) { fail Problem.not_csv("{e}") }

  readings = match_rows(rows, run.cup_ids())
  if readings.all(reading => reading is none | some(:over)) { fail Problem.no_readings }
  readings
}

fn match_rows(rows: [Row], ids: [Text]) -> List<Reading?> {
  proved require every j in 0..ids.size {
    every i in 0..j { ids[i] != ids[j] }
  }

  claim succeeds == follows_tray(rows, ids)
  claim if succeeds { is_matched(result, rows, ids) }

  positions = Map.of_pairs(List.filled_by(ids.size, at => (ids[at], at)))
  var readings = List<Reading?>()
  prove every at, id in ids { positions.get(id) == at and ids.find(id) == at }
  for done, row in rows {
    invariant readings.size <= ids.size and follows_tray(rows[..done], ids)
    invariant if done == 0 {
      readings.is_empty()
    } else {
      readings.size > 0 and names_cup(rows[done - 1], ids, readings.size - 1)
    }

    invariant every earlier in rows[..done] {
      (ids.find(earlier.id.upper_ascii()) else 0) < readings.size
    }

    invariant is_matched(readings, rows[..done], ids[..readings.size])

    at = positions.get(row.id.upper_ascii()) else fail Problem.unknown_id(row.line, row.id)
    if at < readings.size { fail Problem.out_of_order(row.line, row.id) }
    readings.grow_to(at, none)
    readings.push(row.reading)
  }

  readings.grow_to(ids.size, none)
  readings
}

fn read_rows(file: [u8], rules: Rules) -> List<Row> {
  // Only the ids and the numbers are used, so other columns may be in any 8-bit encoding.
  text = file.utf8_lossy()
  separator = csv.guess_separator(text)
  var reader = csv.named_reader(text, separator)
  reader.rename_columns(name => name.trim().lower_ascii())
  id_column = column_named(reader.names, "id")
  reading_column = column_named(reader.names, "reading")

  var rows = List<Row>(), has_point = false, has_comma = false
  while reader.next() {
    if reader.row.all(cell => cell.is_blank()) { continue }

    // Where commas are decimal marks, spreadsheets separate their cells by semicolons.
    cell = reader.row[reading_column].trim()
    number = if separator == ';' { cell.replace(",", ".") } else { copy cell }
    less_than = parse_less_than(number, rules.blank_limit)

    // With both marks in a file, one may be for thousands, and 1.500 can't be told from 1,500.
    if less_than is not none or cell.replace(".", "").replace(",", "").to_float() is not none {
      (has_point, has_comma) = (has_point or cell.has('.'), has_comma or cell.has(','))
      if has_point and has_comma { fail Problem.mixed_marks(reader.line) }
    }

    reading = less_than else parse_over(cell, rules) else parse_exact(number, reader.line)
    rows.push(Row { line: reader.line, id: reader.row[id_column].trim(), reading })
  }

  rows
}

fn column_named(names: [Text], name: Str) -> Size {
  names.find_where(other => other == name) else fail Problem.missing_column(name)
}

fn parse_exact(cell: Str, line: Size) -> Reading? {
  if cell.to_float() is none { return none }
  number = parse_number(cell) else fail Problem.out_of_range(line)
  :exactly(Amount.of(number) else fail Problem.out_of_range(line))
}

// With N above the blank limit, <N doesn't show that the cup was clean, so it's no reading.
fn parse_less_than(cell: Str, blank_limit: Limit) -> Reading? {
  number = try parse_number((try cell.strip_prefix("<")).trim_start())
  limit = try Limit.of(number)
  if limit <= blank_limit { :less_than(limit) } else { none }
}

fn parse_over(cell: Str, rules: Rules) -> Reading? {
  is_over = cell.equals_no_case_ascii("OVER") or cell.starts_with(">")
  if is_over and rules.top_of_range is not none { :over } else { none }
}

fn parse_number(text: Str) -> Number? {
  Number.read(text) else Number.from_float(try text.to_float(), :half_even)
}
