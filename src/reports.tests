import ./helpers { soils }
import ./rules { Rules }

fn small_run() -> Run {
  rules = Rules { tray_rows: 2, tray_columns: 3 }
  Run.new(7, Moment.epoch(), rules, soils("rf"))
}

test "the tray map has a grid for each tray, and a list of the cups" {
  expect Report.tray_map.contents(small_run()) == """
    Run 7, started 1970-01-01 (UTC)
    2 samples, 2 checks, 2 blanks, 1 duplicate
    Checks must read 50 ± 10%.

    Tray 1
       1         2      3
    A  Check     Blank  S1
    B  S1 (dup)  Blank  S2

    Tray 2
       1      2  3
    A  Check

    Cup    Contents  Batch        Notes
    T1-A1  Check
    T1-A2  Blank
    T1-A3  S1        #1 Ash Farm  rich
    T1-B1  S1 (dup)
    T1-B2  Blank
    T1-B3  S2        #1 Ash Farm  faint
    T2-A1  Check

    """
}

test "the cup list gives each cup an id that names its run" {
  expect Report.cup_list.contents(small_run()).lines()[..5] == [
    "id,kind,batch,customer,sample,reading",
    "R7-T1-A1,check,,,,",
    "R7-T1-A2,blank,,,,",
    "R7-T1-A3,sample,1,Ash Farm,S1,",
    "R7-T1-B1,duplicate,1,Ash Farm,S1,",
  ]
}

test "only an accepted reading is given as a result, and the rest are on the rerun list" {
  var run = small_run()
  run.record([50, -0.1, 200, 210, 3, 1.25, 50])
  expect each(Report.results, Report.rerun_list).contents(run).starts_with("\u{feff}")
  expect Report.results.contents(run).lines() == [
    "id,kind,batch,customer,sample,reading,verdict,result",
    "R7-T1-A1,check,,,,50,passed,",
    `"R7-T1-A2","blank","","","","-0.1","passed",""`,
    "R7-T1-A3,sample,1,Ash Farm,S1,200,accepted,200",
    "R7-T1-B1,duplicate,1,Ash Farm,S1,210,passed,",
    "R7-T1-B2,blank,,,,3,FAILED,",
    "R7-T1-B3,sample,1,Ash Farm,S2,1.25,blank failed,",
    "R7-T2-A1,check,,,,50,passed,",
  ]
  expect Report.rerun_list.contents(run).lines()
    == ["id,kind,batch,customer,sample,reason", "R7-T1-B3,sample,1,Ash Farm,S2,blank failed"]
}
