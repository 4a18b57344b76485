// The state of the interface.
import ./rules { Rules }
import ./samples { Sample }
import ./sequence { Cup }

pub data App {
  rules: Rules = Rules {},
  queue: List<Sample> = [],
  // The selected cup of the next run.
  cursor: Size = 0,
}

pub fn App.next_run(self) -> List<Cup> { sequence.lay_out(@queue, @rules) }
