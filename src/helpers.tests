// A shorthand for queues, trays and readings, which the tests share.
import io
import ./rules { Amount, Reading }
import ./samples { Level, Sample }
import ./sequence { Cup }

// Makes the samples S1, S2 and so on, from a letter for each: f is faint, o ordinary and r rich.
pub fn soils(levels: Str) -> List<Sample> {
  var queue = List<Sample>()
  for at, letter in levels.bytes {
    level: Level = match letter {
      'f' => :faint
      'r' => :rich
      else => :ordinary
    }

    queue.push(Sample { batch: 1, customer: "Ash Farm", name: "S{at + 1}", level })
  }

  queue
}

// Writes a letter for each cup: C is a check, B a blank and d a duplicate.
pub fn sketch(cups: [Cup]) -> Text {
  cups
    .map(cup => match cup {
      :check => "C"
      :blank => "B"
      :sample(sample) => sample.level.name.first_bytes(1)
      :duplicate(_) => "d"
    })
    .join("")
}

pub fn exact(amounts: [Amount?]) -> List<Reading?> {
  amounts.map(cell => cell.map(amount => Reading.exactly(amount)))
}

// Fills the folder lab with the files of one that an earlier version wrote.
pub fn copy_to_lab(files: [(Str, [u8])]) {
  root: Path = "lab"
  io.make_folders("lab/runs")
  for (name, contents) in files {
    io.save(root.inside(name) else panic("it's inside the folder"), contents)
  }
}

pub fn replace_in(path: Path, from: Str, to: Str) {
  io.save(path, io.read_text(path).replace(from, to))
}
