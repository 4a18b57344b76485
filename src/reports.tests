import ./helpers { Small, exact, soils }
import ./rules { Amount, DuplicateResult, Mean, Number, Reading, Rules }
import ./samples { Sample }

fn small_run() -> Run {
  rules = Rules { tray_rows: 2, tray_columns: 3 }
  Run.new(7, Moment.epoch(), rules, soils("rf"))
}

test "the tray map has a grid for each tray, and a list of the cups" {
  expect Report.tray_map.contents(small_run()) == """
    Run 7, started 1970-01-01 (UTC)
    2 samples, 2 checks, 2 blanks, 1 duplicate
    Checks must read 50 ± 10%.

    Tray 1
       1            2      3
    A  Check        Blank  #1 S1
    B  #1 S1 (dup)  Blank  #1 S2

    Tray 2
       1      2  3
    A  Check

    Cup    Contents  Batch        Notes
    T1-A1  Check
    T1-A2  Blank
    T1-A3  S1        #1 Ash Farm  rich
    T1-B1  S1 (dup)
    T1-B2  Blank
    T1-B3  S2        #1 Ash Farm  faint
    T2-A1  Check

    """
}

test "the tray map's heading gives the folder's code" {
  run = Run.new(7, Moment.epoch(), Rules { folder_code: "ZN" }, soils("o"))
  expect Report.tray_map.contents(run).lines()[0]
    == "Run 7, folder code ZN, started 1970-01-01 (UTC)"
}

test "the cup list gives each cup an id that names its run" {
  expect Report.cup_list.contents(small_run()).lines()[..5] == [
    "id,kind,batch,customer,sample,reading,dilution",
    "R7-T1-A1,check,,,,,",
    "R7-T1-A2,blank,,,,,",
    "R7-T1-A3,sample,1,Ash Farm,S1,,1",
    "R7-T1-B1,duplicate,1,Ash Farm,S1,,1",
  ]
}

test "only an accepted reading is given as a result, and the rest are on the rerun list" {
  var run = small_run()
  run.record(exact([50, -0.1, 200, 210, 3, 1.25, 50]))
  expect each(Report.results, Report.rerun_list).contents(run).starts_with("\u{feff}")
  expect Report.results.contents(run).lines() == [
    "id,kind,batch,customer,sample,reading,verdict,result,dilution",
    "R7-T1-A1,check,,,,50,passed,,",
    `"R7-T1-A2","blank","","","","-0.1","passed","",""`,
    "R7-T1-A3,sample,1,Ash Farm,S1,200,accepted,200,1",
    "R7-T1-B1,duplicate,1,Ash Farm,S1,210,passed,,1",
    "R7-T1-B2,blank,,,,3,FAILED,,",
    "R7-T1-B3,sample,1,Ash Farm,S2,1.25,blank failed,,1",
    "R7-T2-A1,check,,,,50,passed,,",
  ]
  expect Report.rerun_list.contents(run).lines() == [
    "id,kind,batch,customer,sample,reason,dilution",
    "R7-T1-B3,sample,1,Ash Farm,S2,blank failed,1",
  ]
}

test "a result is the reading times the dilution, and the reading is written as read" {
  var queue = soils("oo")
  queue[0].dilution = 25
  var run = Run.new(7, Moment.epoch(), Rules {}, queue)
  run.record(exact([50, 0, 5.1, 5.2, 12, 50]))
  expect Report.results.contents(run).lines()[3..6] == [
    "R7-T1-A3,sample,1,Ash Farm,S1,5.1,accepted,127.5,25",
    "R7-T1-A4,duplicate,1,Ash Farm,S1,5.2,passed,,25",
    "R7-T1-A5,sample,1,Ash Farm,S2,12,accepted,12,1",
  ]
}

table AwkwardName | text: Str {
  plain           | "N1"
  comma           | "top, left"
  quoted          | `the "pond"`
  formula         | "=1+2"
  accented        | "é;\t-"
}

// Returns the rows below the header, as the customer's software would read them.
fn rows_of(report: Report, run: Run) -> List<List<Text>> {
  csv.rows(report.contents(run), ',')[1..].map(row => row.map(cell => csv.unescape_formula(cell)))
}

test "each sample is in the files once, as a result or a rerun, whatever it's called" (
  first: (AwkwardName, Amount?),
  rest: List<(AwkwardName, Amount?)>,
) {
  entries = [first].list() + rest
  rules = Rules { samples_between_checks: 3, rich_from: 1_000_000_000, faint_up_to: 0.000001 }
  queue = List.filled_by(entries.size, at => {
    Sample { batch: at + 1, customer: entries[at].0.text, name: "{entries[at].0.text} {at}" }
  })

  var run = Run.new(7, Moment.epoch(), rules, queue)
  run.record(exact(run.cups.map(cup => match cup {
    :check => some(Amount(50))
    :blank => some(Amount(0))
    :sample(sample) | :duplicate(sample) => entries[sample.batch - 1].1
  })))

  rows = rows_of(:results, run).filter(row => row[1] == "sample")
  expect rows.map(row => (row[3], row[4])) == queue.map(sample => (sample.customer, sample.name))
  for at, row in rows {
    if row[6] == "accepted" {
      expect Number.read(row[7]) is some(number) and entries[at].1?.units == number.units
    } else {
      expect row[7] == ""
    }
  }

  unreported = rows.filter(row => row[7] == "")
  expect rows_of(:rerun_list, run) == unreported.map(row => row[..5] + [row[6], "1"])
  expect run.reruns().map(sample => sample.name) == unreported.map(row => row[4])
}

// The first two agree as a pair, and so do any two of the next four.
table PairCell | reading: Reading? {
  low          | :exactly(20.000001)
  high         | :exactly(24)
  zero         | :exactly(0)
  slight       | :exactly(0.3)
  negative     | :exactly(-0.1)
  bounded      | :less_than(0.1)
  unread       | none
}

test "mean changes nothing in a run's files but results, each to half of its own pair's sum" (
  pairs: List<(PairCell, PairCell, Small)>,
  limit: Small,
  every_nth: Small,
  bad_check: u8,
) {
  bad_blank: Int? = each(none, 1, 2)
  entries = [(PairCell.low, PairCell.high, Small(1))].list() + pairs
  queue = List.filled_by(entries.size, at => {
    Sample { batch: at + 1, customer: "Ash", name: "N1", dilution: entries[at].2 }
  })

  runs = DuplicateResult.all.map(duplicate_result => {
    rules = Rules { samples_between_checks: limit, duplicate_every: every_nth, duplicate_result }
    var run = Run.new(7, Moment.epoch(), rules, queue)
    run.record(List.filled_by(run.cups.size, at => match run.cups[at] {
      :check => some(Reading.exactly(if at / 4 == bad_check % 8 { 70 } else { 50 }))
      :blank => some(Reading.exactly(if at / 4 == bad_blank { 6 } else { 0 }))
      :sample(sample) => entries[sample.batch - 1].0.reading
      :duplicate(sample) => entries[sample.batch - 1].1.reading
    }))

    run
  })

  for report in [Report.tray_map, Report.cup_list, Report.rerun_list] {
    expect report.contents(runs[0]) == report.contents(runs[1])
  }

  expect runs[0].reruns() == runs[1].reruns()
  var expected = rows_of(:results, runs[0])
  for at, twin in rows_of(:results, runs[0]) {
    if twin[1] != "duplicate" { continue }
    edit own = expected.first_where(row => row[2] == twin[2]) else panic("it has a sample")
    controls = [
      runs[0].cups[..at].find_last_where(cup => cup is :blank) else panic("a blank is before it"),
      runs[0].cups[..at].find_last_where(cup => cup is :check) else panic("a check opens it"),
      at + (runs[0].cups[at..].find(:check) else panic("a check closes it")),
    ]
    if own[6] == "accepted"
        and controls.all(control => runs[0].verdicts()[control] is :passed)
        and Mean.read(own[5]) is some(first)
        and Mean.read(twin[5]) is some(second)
        and min(first, second) >= 0 {
      dilution = own[8].to_int() else panic("a sample has a dilution")
      own[7] = ((first + second) * dilution).div(2, :down).text().without_trailing_zeros()
    }
  }

  expect rows_of(:results, runs[1]) == expected
}
