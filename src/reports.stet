// The files that are written for each run. A folder opens only if its reports say what these would,
// so report_match.stet has to allow for any change to them.
import csv
import ./judging_spec
import ./means
import ./outcome
import ./runs { Run }
import ./sequence { Cup }
import ./tray_map

const cup_columns: List<Text> = ["id", "kind", "batch", "customer", "sample"]

// Excel needs this to show letters outside ASCII. The instrument's list goes without it.
const byte_order_mark = "\u{feff}"

pub table Report | suffix: Str {
  tray_map       | "tray.txt"
  cup_list       | "cups.csv"
  results        | "results.csv"
  rerun_list     | "rerun.csv"
  withdrawal     | "withdrawn.txt"
}

pub fn Report.file_name(self, run: Run) -> Text { @name_for(run.number) }

pub fn Report.name_for(self, number: Size) -> Text { "run-{number.zero_pad(3)}-{@suffix}" }

// A withdrawn run has no tray map, so that nobody fills a tray from it.
pub fn Report.applies_to(self, run: Run) -> Bool {
  match self {
    :tray_map | :cup_list => run.status is not :withdrawn
    :results | :rerun_list => run.status is :measured(_)
    :withdrawal => run.status is :withdrawn
  }
}

pub fn Report.contents(self, run: Run) -> Text {
  match self {
    :tray_map => tray_map.page(run)
    :cup_list => cup_list(run)
    :results => results(run)
    :rerun_list => rerun_list(run)
    :withdrawal => "Run {run.number} was withdrawn. Don't use this tray.\n\n{tray_map.page(run)}"
  }
}

// The list for the instrument. With its empty column filled in, it's a file of readings.
fn cup_list(run: Run) -> Text {
  var sheet = csv.Writer.for_people(',')
  sheet.write_row(cup_columns + ["reading", "dilution"])
  for at in 0..run.cups.size {
    sheet.write_row(cup_cells(run, at) + ["", dilution_cell(run.cups[at])])
  }

  sheet.take_text()
}

// The row names this cup and its sample. If the sample can be trusted, its result is its dilution
// times the pair's mean, or with no mean, times the cup's own reading. Otherwise it's empty.
spec fn is_result_row(row: [Text], run: Run, at: Size) -> Bool {
  measured = run.measured()
  row.size == 9
    and at < measured.size
    and row[0] == run.cup_id(at)
    and (if run.cups[at] is :sample(sample) {
      row[2] == signed_decimal(sample.batch)
        and row[3] == sample.customer
        and row[4] == sample.name
        and row[8] == decimal(sample.dilution)
    })
    and if judging_spec.is_trustworthy(measured, at, run.rules) {
      run.cups[at] is :sample(sample)
        and if means.mean_of_pair(measured, at, run.rules) is some(mean) {
          row[7] == outcome.ten_millionths_text(mean.units * sample.dilution)
        } else if measured[at].reading is some(:exactly(amount)) {
          row[7] == outcome.ten_millionths_text(amount.units * 10 * sample.dilution)
        } else {
          sample.dilution == 1 and row[7] == outcome.reading_text(measured[at].reading)
        }
    } else {
      row[7] == ""
    }
}

// Every reading is on record here, but only an accepted one is given a result.
fn results(run: Run) -> Text {
  claim csv.Writer.write_row.calls.size == run.measured().size + 1
  claim before csv.Writer.write_row(_, row) {
    written = csv.Writer.write_row.calls.size
    if written == 0 {
      row.size == 9 and row[7] == "result"
    } else {
      is_result_row(row, run, written - 1)
    }
  }

  measured = run.measured()
  var sheet = csv.Writer.for_people(',')
  sheet.write_row(cup_columns + ["reading", "verdict", "result", "dilution"])
  for at, verdict in run.verdicts() {
    sheet.write_row(
      cup_cells(run, at) + [
        outcome.reading_text(measured[at].reading),
        outcome.verdict_text(verdict),
        outcome.result_of(measured, at, verdict, run.rules)?.text() else "",
        dilution_cell(run.cups[at]),
      ]
    )
  }

  byte_order_mark + sheet.take_text()
}

// Here the dilution is the one that the sample comes back at.
fn rerun_list(run: Run) -> Text {
  again = run.reruns()
  var sheet = csv.Writer.for_people(','), turn = 0
  sheet.write_row(cup_columns + ["reason", "dilution"])
  for at, verdict in run.verdicts() {
    :rerun(doubt) = verdict else continue
    sheet.write_row(cup_cells(run, at) + [doubt.reason, "{again[turn].dilution}"])
    turn += 1
  }

  byte_order_mark + sheet.take_text()
}

fn cup_cells(run: Run, at: Size) -> List<Text> {
  cup = run.cups[at]
  sample = cup.soil() else return [run.cup_id(at), cup.kind(), "", "", ""]
  [run.cup_id(at), cup.kind(), "{sample.batch}", sample.customer, sample.name]
}

fn dilution_cell(cup: Cup) -> Text {
  if cup.soil() is some(sample) { "{sample.dilution}" } else { "" }
}
