import ./helpers { exact }
import ./rules { Rules }
import ./samples { Sample }

test "a report is its own run's with a blank line added, whatever the names in it" (
  customer: Text,
  drawn: Text,
) {
  name = each(drawn, ";\n;\n;")
  var run = Run.new(7, Moment.epoch(), Rules {}, [Sample { batch: 1, customer, name }])
  run.record(exact([70, 0, 20, 21, 50]))
  for report in Report.all { expect is_of(report, run, "{report.contents(run)}\r\n") }
}
