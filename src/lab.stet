// Everything that the lab keeps, and the ways in which it can change.
import json { Json }
import ./queue { Queue }
import ./rules { Rules }
import ./samples { Level, Sample }
import ./sequence { Cup }

pub type Lab {
  pub rules: Rules = Rules {},
  pub queue: Queue = Queue.new(),
  pub readonly last_batch: Size = 0,
}

pub Lab is Json { is_saved = true }

pub fn Lab.new() -> Lab { Lab {} }

pub fn Lab.next_run(self) -> List<Cup> { sequence.lay_out(@queue.samples, @rules) }

pub fn Lab.add_batch(edit self, customer: Str, names: [Text], level: Level, is_rush: Bool) {
  @last_batch += 1
  @queue.add(names.map(name => Sample { batch: @last_batch, customer, name, level, is_rush }))
}
