// What the tests share: a shorthand for queues, trays and readings, and the folder lab.
import io
import json
import ./folder
import ./lab { Lab }
import ./queue { Queue }
import ./rules { Amount, Limit, Number, Reading }
import ./samples { Level, Sample }
import ./sequence { Cup }
import ./verdicts { Measured }

// A count that a short generated run can reach.
pub type Small = Int where 1 <= it <= 5

// A generated strength is a digit and some zeros, so that it may be of any order of size.
pub type Digit = Int where 1 <= it <= 9
pub type Zeros = Int where 0 <= it <= 5

// Makes the samples S1, S2 and so on, from a letter for each: f is faint, o ordinary and r rich.
pub fn soils(levels: Str) -> List<Sample> {
  var queue = List<Sample>()
  for at, letter in levels.bytes {
    level: Level = match letter {
      'f' => :faint
      'r' => :rich
      else => :ordinary
    }

    queue.push(Sample { batch: 1, customer: "Ash Farm", name: "S{at + 1}", level })
  }

  queue
}

// Writes a letter for each cup: C is a check, B a blank and d a duplicate.
pub fn sketch(cups: [Cup]) -> Text {
  cups
    .map(cup => match cup {
      :check => "C"
      :blank => "B"
      :sample(sample) => sample.level.name.first_bytes(1)
      :duplicate(_) => "d"
    })
    .join("")
}

// Each word is a cup's letter, as in `sketch`, and then its reading if it has one. A
// reading of OVER is written as >, and an x is an ordinary sample that's diluted by 2.
pub fn measured(words: Str) -> List<Measured> {
  words.words().map(word => {
    sample = Sample { ..soils(word[..1])[0], dilution: if word[0] == 'x' { 2 } else { 1 } }
    cup: Cup = match word[0] {
      'C' => :check
      'B' => :blank
      'd' => :duplicate(sample)
      else => :sample(sample)
    }

    if word.has('>') { return Measured { cup, reading: :over } }
    number = Number.read(word[1..].trim_prefix("<")) else return Measured { cup, reading: none }
    Measured {
      cup,
      reading: if word.has('<') { :less_than(Limit(number)) } else { :exactly(Amount(number)) },
    }
  })
}

pub fn order_of(queue: Queue) -> Text { queue.samples.map(sample => sample.name).join(" ") }

pub fn exact(amounts: [Amount?]) -> List<Reading?> {
  amounts.map(cell => cell.map(amount => Reading.exactly(amount)))
}

pub fn replace_in(path: Path, from: Str, to: Str) {
  io.save(path, io.read_text(path).replace(from, to))
}

pub fn load_lab() -> Lab { folder.load("lab").1 }

pub fn write_missing_reports() {
  (opened, saved) = folder.load("lab")
  opened.update_reports(saved.runs)
}

// Replaces lab.json, whatever the folder has.
pub fn put_lab(saved: Lab) { io.save("lab/lab.json", json.encode(saved)) }
