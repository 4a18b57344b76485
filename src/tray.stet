// Where each cup stands. A run fills a tray row by row, and goes on to as many trays as it needs.
import ./rules { Rules }

// These all count from 0.
pub data Place { tray: Size, row: Size, column: Size }

pub fn cups_per_tray(rules: Rules) -> Size { rules.tray_rows * rules.tray_columns }

pub fn place_of(at: Size, rules: Rules) -> Place {
  // Each cup has a place of its own, which is on the tray.
  claim result.row < rules.tray_rows and result.column < rules.tray_columns
  claim (result.tray * rules.tray_rows + result.row) * rules.tray_columns + result.column == at

  line = at / rules.tray_columns
  Place {
    tray: line / rules.tray_rows,
    row: line % rules.tray_rows,
    column: at % rules.tray_columns,
  }
}

pub fn row_letter(row: Size) -> Char { Char(u8('A' + row)) }

// Returns a name such as T1-B7.
pub fn label(at: Size, rules: Rules) -> Text {
  place = place_of(at, rules)
  "T{place.tray + 1}-{row_letter(place.row)}{place.column + 1}"
}

pub proof fn labels_differ(at: Size, other: Size, rules: Rules) {
  claim if label(at, rules) == label(other, rules) { at == other }
}

// A text such as 12-B7 can be split into its number and its rest in only one way.
pub proof fn dash_ends_number(a: Int, after_a: [u8], b: Int, after_b: [u8]) {
  require a >= 0, b >= 0
  claim if decimal(a) + "-" + after_a == decimal(b) + "-" + after_b {
    a == b and after_a == after_b
  }
}

test "cups fill each row, and then each tray" {
  expect [0, 9, 10, 59, 60].map(at => label(Size(at), Rules {}))
    == ["T1-A1", "T1-A10", "T1-B1", "T1-F10", "T2-A1"]
  expect label(25, Rules { tray_rows: 26, tray_columns: 1 }) == "T1-Z1"
}
