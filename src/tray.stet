// Where each cup stands. A run fills a tray row by row, and goes on to as many trays as it needs.
import ./rules { Rules }

// These all count from 0.
pub data Place { tray: Size, row: Size, column: Size }

pub fn cups_per_tray(rules: Rules) -> Size { rules.tray_rows * rules.tray_columns }

pub fn place_of(at: Size, rules: Rules) -> Place {
  // Each cup has a place of its own, which is on the tray.
  claim result.row < rules.tray_rows and result.column < rules.tray_columns
  claim (result.tray * rules.tray_rows + result.row) * rules.tray_columns + result.column == at

  line = at / rules.tray_columns
  Place {
    tray: line / rules.tray_rows,
    row: line % rules.tray_rows,
    column: at % rules.tray_columns,
  }
}

pub fn row_letter(row: Size) -> Char { Char(u8('A' + row)) }

// Returns a name such as T1-B7.
pub fn label(at: Size, rules: Rules) -> Text {
  place = place_of(at, rules)
  "T{place.tray + 1}-{row_letter(place.row)}{place.column + 1}"
}

test "cups fill each row, and then each tray" {
  expect [0, 9, 10, 59, 60].map(at => label(Size(at), Rules {}))
    == ["T1-A1", "T1-A10", "T1-B1", "T1-F10", "T2-A1"]
  expect label(25, Rules { tray_rows: 26, tray_columns: 1 }) == "T1-Z1"
}
