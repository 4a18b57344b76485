import ./helpers { soils }
import ./reports { Report }
import ./rules { Rules }

// Its cups are a check, a blank, a sample, its duplicate and a check.
fn run_three() -> Run { Run.new(3, Moment.epoch(), Rules {}, soils("o")) }

fn parsed(file: Str) -> List<Amount?> { parse(file, run_three()) }

test "readings go to their cups, and a cup that's left out has none" {
  expect parsed("id,reading\nR3-T1-A1,50\nR3-T1-A4,-0.25\n") == [50, none, none, -0.25, none]
}

test "what spreadsheets and instruments write is understood" {
  file = each(
    "\u{feff}Time, Reading ,ID\r\n9:00, 1.5 ,r3-t1-a1\r\n,,\r\n",
    "id;reading\nR3-T1-A1;1,5\n",
    "id\treading\nR3-T1-A1\t1.5E+0\n",
    "id,reading\nR3-T1-A1,1.50000004\n",
  )
  expect parsed(file)[0] == 1.5
  expect parse(concat(["id,reading,unit\nR3-T1-A1,1.5,", [0xb5], "g"]), run_three())[0] == 1.5
}

test "a cell that isn't a number is no reading" {
  cell = each("", "OVER", "<0.01", "NaN", "inf", "5 mg", `"1,500"`)
  expect parsed("id,reading\nR3-T1-A1,50\nR3-T1-A2,{cell}")[1] is none
}

test "a file for another run, or in another order, is refused" {
  expect parsed("id,reading\nR2-T1-A1,50") fails :unknown_id(2, "R2-T1-A1")
  expect parsed("id,reading\nR3-T1-A6,50") fails :unknown_id(2, "R3-T1-A6")
  expect parsed("id,reading\nR3-T1-A2,0\nR3-T1-A1,50") fails :out_of_order(3, "R3-T1-A1")
  expect parsed("id,reading\nR3-T1-A1,\nR3-T1-A1,50") fails :out_of_order(3, "R3-T1-A1")
}

test "a damaged or empty file is refused" {
  expect parsed("id,value\nR3-T1-A1,50") fails :missing_column("reading")
  expect parsed("id,reading\nR3-T1-A1,50,1") fails :not_csv(_)
  expect parsed("id,reading\nR3-T1-A1,{each("1000000001", "-1e30")}") fails :out_of_range(2)
  expect parsed(Report.cup_list.contents(run_three())) fails :no_readings
  expect parsed("") fails :missing_column("id")
}

test "two columns of readings are refused" {
  expect parsed("id,reading,Reading\nR3-T1-A1,50,60") fails :not_csv(_)
}

test "the cup list reads back once it has been filled in" (first: Amount, rest: [Amount?; 4]) {
  var readings: List<Amount?> = [first]
  var lines = Report.cup_list.contents(run_three()).lines().map(line => copy line)
  readings.extend(rest)
  for at, reading in readings {
    if reading is some(amount) { lines[at + 1].add(amount.text()) }
  }

  expect parsed(lines.join("\n")) == readings
}

test "no bytes cause a panic" (tail: List<u8>) {
  readings = parse(concat([each("", "id,reading\nR3-T1-A1,"), tail]), run_three()) catch _ {
    return
  }

  expect readings.size == 5
}
