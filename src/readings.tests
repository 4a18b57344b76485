import ./helpers { exact, soils }
import ./reports { Report }
import ./rules { Rules }

// Its cups are a check, a blank, a sample, its duplicate and a check.
fn run_three() -> Run { Run.new(3, Moment.epoch(), Rules {}, soils("o")) }

fn parsed(file: Str) -> List<Reading?> { parse(file, run_three()) }

test "readings go to their cups, and a cup that's left out has none" {
  expect parsed("id,reading\nR3-T1-A1,50\nR3-T1-A4,-0.25\n") == exact([50, none, none, -0.25, none])
}

test "what spreadsheets and instruments write is understood" {
  file = each(
    "\u{feff}Time, Reading ,ID\r\n9:00, 1.5 ,r3-t1-a1\r\n,,\r\n",
    "id;reading\nR3-T1-A1;1,5\n",
    "id\treading\nR3-T1-A1\t1.5E+0\n",
    "id,reading\nR3-T1-A1,1.50000004\n",
  )
  expect parsed(file)[0] == :exactly(1.5)
  expect parse(concat(["id,reading,unit\nR3-T1-A1,1.5,", [0xb5], "g"]), run_three())[0]
    == :exactly(1.5)
}

test "a cell that isn't a number is no reading" {
  cell = each("", "OVER", "NaN", "inf", "5 mg", `"1,500"`)
  expect parsed("id,reading\nR3-T1-A1,50\nR3-T1-A2,{cell}")[1] is none
}

fn ranged_run() -> Run {
  Run.new(3, Moment.epoch(), Rules { top_of_range: 500 }, soils("o"))
}

test "OVER, or a cell that begins with >, is a reading only in a run that has a top" {
  cell = each("OVER", "over", " oVeR ", ">", ">500", " > 1e30", `">1,000"`, ">top")
  file = "id,reading\nR3-T1-A1,50.4\nR3-T1-A2,{cell}"
  expect parse(file, ranged_run())[1] == :over and parsed(file)[1] is none
}

test "a top leaves the other cells as they were, and a file still needs a number" {
  file = "id,reading\nR3-T1-A1,501\nR3-T1-A2,{each("OVERFLOW", "500>", "")}"
  expect parse(file, ranged_run())[..2] == exact([501, none])
  expect parse("id,reading\nR3-T1-A1,OVER\nR3-T1-A2,>500", ranged_run()) fails :no_readings
}

test "<N is a reading if N is above 0 and within the blank limit" {
  cell = each("<0.5", "< 0.5", " <   .50 ", "<5E-1", "<0.5000004")
  expect parsed("id,reading\nR3-T1-A2,{cell}")[1] == :less_than(0.5)
  expect parsed("id;reading\nR3-T1-A1;50,4\nR3-T1-A2;<0,01")[1] == :less_than(0.01)

  lenient = Run.new(3, Moment.epoch(), Rules { blank_limit: 2 }, soils("o"))
  expect parse("id,reading\nR3-T1-A2,<2", lenient)[1] == :less_than(2)
}

test "any other cell with < is no reading, and doesn't spoil its file" {
  cell = each(
    each("<0.500001", "<0", "<0.0000001", "<-0.01", "<1e30", `"<1,000"`, `"<0,01"`),
    each("<", "<LOD", "<NaN", "<<0.01", "<=0.01", "0.01<", "<0.01 mg", ">0.01"),
  )
  expect parsed("id,reading\nR3-T1-A1,50.4\nR3-T1-A2,{cell}")[..2] == exact([50.4, none])
}

test "the mark in a reading of <N counts among the file's marks" {
  (first, second) = each(("<0,01", "1.500"), ("1.500", "<0,01"), ("0,3", "<0.01"))
  expect parsed("id;reading\nR3-T1-A2;{first}\nR3-T1-A3;{second}\n") fails :mixed_marks(3)
}

test "1.500 is one and a half if it has its file's only mark" {
  expect parsed("id;reading\nR3-T1-A1;50\nR3-T1-A2;1.500\n")[1] == :exactly(1.5)
}

test "1.500 isn't taken for one and a half in a file with decimal commas" {
  expect parsed("id;reading\nR3-T1-A1;50,4\nR3-T1-A3;1.500\n") fails :mixed_marks(3)
  expect parsed("id;reading\nR3-T1-A1;50,4\nR3-T1-A2;n.d.\n")[..2] == exact([50.4, none])
}

type Whole = Int where -2_000_000 <= it <= 2_000_000

test "however a spreadsheet writes its numbers, none is read as another" (values: [Whole; 4]) {
  separator = each(",", ";", "\t", "|")
  (decimal_mark, thousands_mark) = each((".", ""), (",", ""), (".", ","), (",", "."), (",", " "))
  var file = "id{separator}reading\nR3-T1-A1{separator}\"50{decimal_mark}4\"\n"
  var expected: List<Amount?> = [50.4]
  for at, value in values {
    file.add("R3-T1-A{at + 2}{separator}\"{value.with_commas().replace(",", thousands_mark)}\"\n")
    expected.push(Amount(Number(value)))
  }

  if thousands_mark == "" and (decimal_mark == "." or separator == ";") {
    expect parsed(file) == exact(expected)
  }

  readings = parsed(file) catch _ { return }
  for at, reading in readings { expect reading is none or reading == exact(expected)[at] }
}

test "a file for another run, or in another order, is refused" {
  expect parsed("id,reading\nR2-T1-A1,50") fails :unknown_id(2, "R2-T1-A1")
  expect parsed("id,reading\nR3-T1-A6,50") fails :unknown_id(2, "R3-T1-A6")
  expect parsed("id,reading\nR3-T1-A2,0\nR3-T1-A1,50") fails :out_of_order(3, "R3-T1-A1")
  expect parsed("id,reading\nR3-T1-A1,\nR3-T1-A1,50") fails :out_of_order(3, "R3-T1-A1")
}

test "a damaged or empty file is refused" {
  expect parsed("id,value\nR3-T1-A1,50") fails :missing_column("reading")
  expect parsed("id,reading\nR3-T1-A1,50,1") fails :not_csv(_)
  expect parsed("id,reading\nR3-T1-A1,{each("1000000001", "-1e30")}") fails :out_of_range(2)
  expect parsed(Report.cup_list.contents(run_three())) fails :no_readings
  expect parsed("") fails :missing_column("id")
}

test "two columns of readings are refused" {
  expect parsed("id,reading,Reading\nR3-T1-A1,50,60") fails :not_csv(_)
}

test "the cup list reads back once it has been filled in" (first: Amount, rest: [Amount?; 4]) {
  var readings: List<Amount?> = [first]
  var lines = Report.cup_list.contents(run_three()).lines().map(line => copy line)
  readings.extend(rest)
  for at, reading in readings {
    var cells = lines[at + 1].split(',').map(cell => copy cell)
    if reading is some(amount) { cells[5] = amount.text() }
    lines[at + 1] = cells.join(",")
  }

  expect parsed(lines.join("\n")) == exact(readings)
}

test "no bytes cause a panic" (tail: List<u8>) {
  readings = parse(concat([each("", "id,reading\nR3-T1-A1,"), tail]), run_three()) catch _ {
    return
  }

  expect readings.size == 5
}

// Run 1's ids begin as run 11's do, and tray 1's and column 1's as the 11th's.
type RunNumber = Int where it == 1 or it == 11 or it == 111
type Side = Int where 1 <= it <= 12
type SampleCount = Int where 1 <= it <= 40

data Shape { number: RunNumber, rows: Side, columns: Side, samples: SampleCount }

fn Shape.run(self) -> Run {
  rules = Rules { tray_rows: @rows, tray_columns: @columns }
  Run.new(@number, Moment.epoch(), rules, soils("o".repeat(@samples)))
}

// Lists the ids by walking the trays, without the program's own arithmetic.
fn Shape.ids(self) -> List<Text> {
  count = @run().cups.size
  var ids = List<Text>(), tray = 0
  while ids.size < count {
    tray += 1
    for letter in "ABCDEFGHIJKL"[..@rows].chars {
      for column in 1..=@columns { ids.push("R{@number}-T{tray}-{letter}{column}") }
    }
  }

  ids.truncate(count)
  ids
}

// Each cup's reading is its position, so one that's misplaced shows.
fn file_of(ids: [Text], positions: [Int]) -> Text {
  "reading,id\n" + positions.map(at => "{at},{ids[at]}\n").join("")
}

test "on trays of any shape, each reading goes to the cup that its row names" (
  shape: Shape,
  left_out: List<u8>,
) {
  ids = shape.ids()
  kept = List
    .filled_by(ids.size, at => at)
    .filter(at => at == 2 or not left_out.any(gap => gap % ids.size == at))
  readings = parse(file_of(ids, kept), shape.run())
  expect readings == exact(List.filled_by(ids.size, at => if kept.has(at) {
    some(Amount(Number(at)))
  } else {
    none
  }))
}

test "one row that's repeated, out of order or from another run spoils the file" (
  shape: Shape,
  choice: u8,
) {
  var ids = shape.ids()
  all = List.filled_by(ids.size, at => at)
  at = choice % (ids.size - 1)
  expect parse(file_of(ids, all[..=at] + all[at..]), shape.run()) fails :out_of_order(_, _)

  var swapped = copy all
  swapped.swap(at, at + 1)
  expect parse(file_of(ids, swapped), shape.run()) fails :out_of_order(_, _)

  ids[at] = Shape { ..shape, number: if shape.number == 11 { 1 } else { 11 } }.ids()[at]
  expect parse(file_of(ids, all), shape.run()) fails :unknown_id(_, _)
}

test "of two runs that differ only in their codes, neither takes any of the other's rows" {
  codes: List<Text> = ["", "ZN", "Z", "ZN1", "CU", "R", "R3", "T1", "3"]
  own = Run.new(3, Moment.epoch(), Rules { folder_code: each(codes) }, soils("o"))
  other = Run.new(3, Moment.epoch(), Rules { folder_code: each(codes) }, soils("o"))
  var ids = own.cup_ids()
  at = each(0, 4)
  ids[at] = other.cup_id(at)
  file = file_of(ids, [0, 1, 2, 3, 4])
  if own.rules == other.rules {
    expect parse(file, own) == exact([0, 1, 2, 3, 4])
  } else {
    expect parse(file, own) fails :unknown_id(_, _)
  }
}
