// A run that has been started. Its tray and its rules are fixed.
import json { Json }
import ./judging_spec
import ./reruns
import ./rules { Reading, Rules }
import ./samples { Sample }
import ./sequence { Cup }
import ./tray
import ./verdicts { Measured, Verdict }
import ./versions { RunV2 }

pub type Status = waiting | withdrawn | measured(readings: List<Reading?>)

pub type Run {
  pub readonly number: Size,
  pub readonly started: Moment,
  pub readonly rules: Rules,
  pub readonly cups: List<Cup>,
  pub readonly status: Status = :waiting,
}
  claim if @status is :measured(readings) { readings.size == @cups.size }
  // A run that's read from lab.json is tested against these too.
  claim @cups.first() == :check and @cups.last() == :check
  claim sequence.is_within_limit(@cups, @rules.samples_between_checks)
  claim sequence.is_washed(@cups)

// Verdicts and results aren't saved, so a recorded run needs the rules that will give the same ones
// again. versions.stet says what each version had.
pub Run is Json {
  version = 3
  fn upgrade(take old: RunV2) -> Run {
    is_recorded = old.status is :measured(_)
    rules = Rules {
      ..old.rules,
      traces_only_rich: is_recorded,
      averages_after_bad_blank: is_recorded,
    }

    Run { number: old.number, started: old.started, rules, cups: old.cups, status: old.status }
  }
}

pub fn Run.new(number: Size, started: Moment, rules: Rules, queue: [Sample]) -> Run {
  require queue.size > 0

  Run { number, started, rules, cups: sequence.lay_out(queue, rules) }
}

// No other cup of any run has this id, such as ZN-R3-T1-B7, or R3-T1-B7 with no folder code.
pub fn Run.cup_id(self, at: Size) -> Text {
  id = @id_in_folder(at)
  if @rules.folder_code.is_empty() { id } else { "{@rules.folder_code}-{id}" }
}

fn Run.id_in_folder(self, at: Size) -> Text { "R{@number}-{tray.label(at, @rules)}" }

pub fn Run.cup_ids(self) -> List<Text> {
  claim result.size == @cups.size and every at, id in result { id == @cup_id(at) }
  claim every j in 0..result.size {
    every i in 0..j { result[i] != result[j] }
  }

  // Without the lemma, the prover needs a long search.
  prove every j in 0..@cups.size {
    every i in 0..j { @cup_id(i) != @cup_id(j) }
  } by {
    ids_differ(self, i, self, j)
  }

  List.filled_by(@cups.size, at => @cup_id(at))
}

pub proof fn ids_differ(run: Run, at: Size, other_run: Run, other: Size) {
  claim if run.cup_id(at) == other_run.cup_id(other) { run.number == other_run.number }
  claim if run.cup_id(at) == run.cup_id(other) { at == other }

  ids_show_code(run, at, other_run, other)
  prove if run.cup_id(at) == other_run.cup_id(other) {
    run.id_in_folder(at) == other_run.id_in_folder(other)
  }

  tray.dash_ends_number(
    run.number,
    tray.label(at, run.rules),
    other_run.number,
    tray.label(other, other_run.rules),
  )
  tray.labels_differ(at, other, run.rules)
}

// A file is taken only if each of its ids is one of the run's own, so with this, no run takes a row
// that was meant for a run with another code.
pub proof fn ids_show_code(run: Run, at: Size, other_run: Run, other: Size) {
  claim if run.cup_id(at) == other_run.cup_id(other) {
    run.rules.folder_code == other_run.rules.folder_code
  }

  // An id's first dash ends its code if it has one, and otherwise is followed by a T and not an R.
  (code, other_code) = (run.rules.folder_code, other_run.rules.folder_code)
  (id, other_id) = (run.id_in_folder(at), other_run.id_in_folder(other))
  joined_parts_match(code, id, '-', other_code, other_id)
  joined_parts_match(
    code,
    id,
    '-',
    "R" + decimal(other_run.number),
    tray.label(other, other_run.rules),
  )
  joined_parts_match(
    other_code,
    other_id,
    '-',
    "R" + decimal(run.number),
    tray.label(at, run.rules),
  )
}

pub fn Run.withdraw(edit self) {
  require @status is :waiting

  @status = :withdrawn
}

pub fn Run.record(edit self, take readings: List<Reading?>) {
  require @status is :waiting and readings.size == @cups.size

  @status = :measured(readings)
}

// Pairs each cup with its reading. There are none until the readings have been recorded.
pub fn Run.measured(self) -> List<Measured> {
  claim if @status is :measured(readings) {
    result.size == @cups.size
      and every at, one in result { one.cup == @cups[at] and one.reading == readings[at] }
  } else {
    result.is_empty()
  }

  :measured(readings) = @status else return []
  List.filled_by(@cups.size, at => Measured { cup: @cups[at], reading: readings[at] })
}

// Returns a verdict for each measured cup, by the rules that the run started with.
pub fn Run.verdicts(self) -> List<Verdict> {
  claim result.size == @measured().size
  claim every at, verdict in result {
    (verdict is :accepted | :rerun(_)) == (@cups[at] is :sample(_))
  }

  // A result is accepted only if the checks on both sides of it passed.
  claim every at, verdict in result {
    if verdict is :accepted { judging_spec.is_between_good_checks(@measured(), at, @rules) }
  }

  claim every at, verdict in result {
    (verdict is :accepted) == judging_spec.is_trustworthy(@measured(), at, @rules)
  }

  measured = @measured()
  List.filled_by(measured.size, at => verdicts.verdict(measured, at, @rules))
}

// Returns the samples whose results weren't accepted, as they should be queued again.
pub fn Run.reruns(self) -> List<Sample> {
  claim result.size == @verdicts().count(verdict => verdict is :rerun(_))
  claim every at, verdict in @verdicts() {
    if @cups[at] is :sample(sample) { verdict is :accepted or samples.is_among(sample, result) }
  }

  // Each comes back in its turn.
  claim every at, verdict in @verdicts() {
    if verdict is :rerun(_) {
      turn = @verdicts()[..at].count(earlier => earlier is :rerun(_))
      result.get(turn) == reruns.comes_back(@measured(), at, verdict, @rules, @number)
    }
  }

  measured = @measured()
  var again = List<Sample>()
  for at, verdict in @verdicts() {
    if verdict is :rerun(_) {
      again.push(reruns.comes_back(measured, at, verdict, @rules, @number))
    }
  }

  again
}
