// What earlier versions of the program saved in lab.json, and how that's read today.
//
// The lab and each of its runs have a version of their own. The newest upgrade of each is in its
// `is Json` line, in lab.stet or runs.stet, and the older ones are here.
//
//   Lab  Run  What was new                         What a run from before that gets
//   1    1    The first version
//   1    2    Folder codes, the carry-over rate,   No code, and a rate of 0. If it was recorded,
//             <N, and reruns for below zero        accepts_below_zero
//   2    2    The top, OVER and dilutions          No top, and every dilution 1
//   3    2    Means                                "Duplicate result" at first
//   3    3    Any soil leaves a trace, and a mean  If it was recorded, traces_only_rich and
//             needs its duplicate's blank to pass  averages_after_bad_blank
//
// Verdicts and results aren't saved, so those three flags in a recorded run's Rules are what keep
// them as they were. Any other field that a file lacks gets its default.
//
// Reports have no version. report_match.stet allows for the earlier ones, whose grids had no batch
// numbers and whose CSV files had no column for dilutions.
//
// test/older-folders/ has a folder from before each of these changes.
import json { Json }
import ./queue { Queue }
import ./rules { Amount, Reading, Rules }
import ./runs { Run, Status }
import ./sequence { Cup }

// A lab that was saved before a result could be a mean.
pub type LabV2 {
  pub readonly rules: Rules = Rules {},
  pub readonly queue: Queue = Queue.new(),
  pub readonly last_batch: Size = 0,
  pub readonly runs: List<Frozen<Run>> = [],
}
  claim every at, run in @runs { run.number == at + 1 }

pub LabV2 is Json {
  version = 2
  fn upgrade(take old: LabV1) -> LabV2 {
    LabV2 { rules: old.rules, queue: old.queue, last_batch: old.last_batch, runs: old.runs }
  }
}

// A lab that was saved before there were dilutions.
type LabV1 {
  rules: Rules = Rules {},
  queue: Queue = Queue.new(),
  last_batch: Size = 0,
  runs: List<Frozen<Run>> = [],
}
  claim every at, run in @runs { run.number == at + 1 }

pub LabV1 is Json

// A run that was saved while only rich soil left a trace, and a mean took no account of blanks.
pub type RunV2 {
  pub readonly number: Size,
  pub readonly started: Moment,
  pub readonly rules: Rules,
  pub readonly cups: List<Cup>,
  pub readonly status: Status = :waiting,
}
  claim if @status is :measured(readings) { readings.size == @cups.size }
  claim @cups.first() == :check and @cups.last() == :check
  claim sequence.is_within_limit(@cups, @rules.samples_between_checks)
  claim sequence.is_washed(@cups)

pub RunV2 is Json {
  version = 2
  fn upgrade(take old: RunV1) -> RunV2 {
    rules = Rules { ..old.rules, carry_over: 0, accepts_below_zero: old.status is :measured(_) }
    status: Status = match old.status {
      :waiting => :waiting
      :withdrawn => :withdrawn
      :measured(amounts) =>
        :measured(amounts.map(cell => cell.map(amount => Reading.exactly(amount))))
    }

    RunV2 { number: old.number, started: old.started, rules, cups: old.cups, status }
  }
}

// A run that was saved before the rules had a carry-over rate. It started without one, so it
// mustn't get the default.
type RunV1 {
  number: Size,
  started: Moment,
  rules: Rules,
  cups: List<Cup>,
  status: StatusV1 = :waiting,
}
  claim if @status is :measured(readings) { readings.size == @cups.size }
  claim @cups.first() == :check and @cups.last() == :check
  claim sequence.is_within_limit(@cups, @rules.samples_between_checks)
  claim sequence.is_washed(@cups)

pub RunV1 is Json

type StatusV1 = waiting | withdrawn | measured(readings: List<Amount?>)
