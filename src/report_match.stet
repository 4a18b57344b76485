// Decides which run a file in runs/ is a report of, by its name and by what it says.
import csv
import ./reports { Report }
import ./runs { Run }
import ./tray_map

// Returns the run's number and the report that a file is named for, if it is.
pub fn identify(file_name: Str) -> (Size, Report)? {
  number = try Size.of(try (try file_name.split('-').get(1)).to_int())
  (number, try Report.all.first_where(report => report.name_for(number) == file_name))
}

// The run has this report now, or had it while it was waiting.
pub fn has_applied_to(report: Report, run: Run) -> Bool {
  report is :tray_map | :cup_list or report.applies_to(run)
}

// The file says what this report of the run would. An earlier version may have written it, and a
// spreadsheet may have saved it since.
pub fn is_of(report: Report, run: Run, file: [u8]) -> Bool {
  (found, own) = (file.utf8_lossy(), report.contents(run))
  if found == own { return true }
  match report {
    // The grids only repeat the list below them, and once had no batch numbers.
    :tray_map | :withdrawal => tray_map.without_grids(found) == tray_map.without_grids(own)
    :cup_list | :results | :rerun_list => {
      own_rows = csv.rows(own, ',') catch _ { panic("a report is written as CSV") }
      separator = csv.guess_separator(found.cut('\n').0)  // Names could mislead it.
      found_rows = csv.rows(found, separator) catch _ { return false }
      telling_cells(report, found_rows, own_rows[0]) == telling_cells(report, own_rows, own_rows[0])
    }
  }
}

// Returns the cells that tell one run from another, each with its column, row by row. Readings may
// be typed into a cup list, and before there was a column for dilutions, they were all 1.
fn telling_cells(report: Report, rows: [List<Text>], columns: [Text]) -> List<List<(Size, Text)>> {
  var telling = List<List<(Size, Text)>>()
  for row in rows {
    var cells = List<(Size, Text)>()
    for at, cell in row {
      if cell.is_empty() or (report is :cup_list and columns.get(at) == "reading") { continue }
      if columns.get(at) == "dilution" and cell is "dilution" | "1" { continue }
      cells.push((at, csv.unescape_formula(cell)))
    }

    if not cells.is_empty() { telling.push(cells) }
  }

  telling
}
