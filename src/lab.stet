// Everything that the lab keeps, and the ways in which it can change.
import json { Json }
import ./queue { Queue }
import ./rules { Reading, Rules }
import ./runs { Run }
import ./samples { Level, Sample }
import ./sequence { Cup }
import ./versions { LabV2 }

pub type Lab {
  pub rules: Rules = Rules {},
  pub queue: Queue = Queue.new(),
  pub readonly last_batch: Size = 0,
  // These are shared between copies of the lab, since the interface copies it at each key.
  pub readonly runs: List<Frozen<Run>> = [],
}
  claim every at, run in @runs { run.number == at + 1 }
  claim every method { keeps_history(old @runs, @runs) }

// An earlier program would skip the rules that it doesn't know, and so give other results for a
// run. The version makes it refuse the file instead. versions.stet says what each one had.
pub Lab is Json {
  is_saved = true
  version = 3
  fn upgrade(take old: LabV2) -> Lab {
    Lab { rules: old.rules, queue: old.queue, last_batch: old.last_batch, runs: old.runs }
  }
}

// A run that has started is never dropped, and its tray and its rules never change. Once it has
// been measured or withdrawn, nothing about it does.
pub spec fn keeps_history(earlier: [Frozen<Run>], later: [Frozen<Run>]) -> Bool {
  earlier.size <= later.size and every at, was in earlier {
    later[at].cups == was.cups
      and later[at].rules == was.rules
      and later[at].started == was.started
      and (was.status is :waiting or later[at].status == was.status)
  }
}

pub spec fn keeps_others(earlier: [Frozen<Run>], later: [Frozen<Run>], changed: Int) -> Bool {
  earlier.size == later.size and every at, was in earlier { at == changed or later[at] == was }
}

pub fn Lab.new() -> Lab { Lab {} }

pub fn Lab.next_run(self) -> List<Cup> { sequence.lay_out(@queue.samples, @rules) }

pub fn Lab.add_batch(edit self, customer: Str, names: [Text], level: Level, is_rush: Bool) {
  claim @last_batch == old @last_batch + 1
  claim is_permutation(
    @queue.samples,
    old @queue.samples
      + names.map(name => Sample { batch: @last_batch, customer, name, level, is_rush }),
  )

  @last_batch += 1
  @queue.add(names.map(name => Sample { batch: @last_batch, customer, name, level, is_rush }))
}

// Moves the whole queue into a new run.
pub fn Lab.start_run(edit self, now: Moment) {
  require @queue.samples.size > 0 and @rules.low_top() is none
  claim @queue.samples.is_empty() and @runs.size == (old @runs).size + 1
  claim @runs[..@runs.size - 1] == old @runs
  claim @runs.last() is some(run)
    and run.rules == old @rules
    and run.cups == sequence.lay_out(old @queue.samples, old @rules)

  @runs.push(Frozen.of(Run.new(@runs.size + 1, now, @rules, @queue.samples)))
  @queue = Queue.new()
}

// The run stays on record, so that its number and its cups' ids are never used again.
pub fn Lab.withdraw_run(edit self, at: Size) {
  require at < @runs.size and @runs[at].status is :waiting
  claim @runs[at].status is :withdrawn and keeps_others(old @runs, @runs, at)
  claim is_permutation(@queue.samples, sequence.samples_in(@runs[at].cups) + old @queue.samples)

  @runs[at].edit_value(run => run.withdraw())
  @queue.put_back(sequence.samples_in(@runs[at].cups))
}

pub fn Lab.record_readings(edit self, at: Size, take readings: List<Reading?>) {
  require at < @runs.size and @runs[at].status is :waiting
  require readings.size == @runs[at].cups.size
  claim @runs[at].status == :measured(old readings) and keeps_others(old @runs, @runs, at)
  claim is_permutation(@queue.samples, @runs[at].reruns() + old @queue.samples)

  @runs[at].edit_value(run => run.record(readings))
  @queue.put_back(@runs[at].reruns())
}
