// A run that has been started. Its tray and its rules are fixed.
import json { Json }
import ./rules { Rules }
import ./sequence { Cup }
import ./tray

pub type Status = waiting | withdrawn

pub type Run {
  pub readonly number: Size,
  pub readonly started: Moment,
  pub readonly rules: Rules,
  pub readonly cups: List<Cup>,
  pub readonly status: Status = :waiting,
}

pub Run is Json

pub fn Run.new(number: Size, started: Moment, rules: Rules, take cups: List<Cup>) -> Run {
  Run { number, started, rules, cups }
}

// No other cup of any run has this id, such as R3-T1-B7.
pub fn Run.cup_id(self, at: Size) -> Text { "R{@number}-{tray.label(at, @rules)}" }

pub fn Run.withdraw(edit self) {
  require @status is :waiting

  @status = :withdrawn
}
