// The customers' samples.
import ./rules { Dilution }

// How strong a sample is expected to be.
pub type Level = faint | ordinary | rich

// A sample is known by its batch's number and its name.
pub data Sample {
  batch: Int,
  customer: Text,
  name: Text,
  level: Level = :ordinary,
  is_rush: Bool = false,
  // The latest run in which its result wasn't accepted.
  failed_in: Size? = none,
  // What that run showed. Its readings are in doubt, so these only add to the level.
  seemed_rich: Bool = false,
  seemed_faint: Bool = false,
  // The sample is this many times as strong as what goes in its cup.
  dilution: Dilution = 1,
}

pub fn Sample.may_be_rich(self) -> Bool { @level is :rich or @seemed_rich }
pub fn Sample.may_be_faint(self) -> Bool { @level is :faint or @seemed_faint }

pub fn Sample.batch_title(self) -> Text { "#{@batch} {@customer}" }

// Returns what's unusual about the sample, such as "rush rich x10".
pub fn Sample.notes(self) -> Text {
  var notes = List<Text>()
  if @is_rush { notes.push("rush") }
  if @failed_in is not none { notes.push("rerun") }
  if @level is not :ordinary { notes.push(@level.name) }
  if @seemed_rich and @level is not :rich { notes.push("rich?") }
  if @seemed_faint and @level is not :faint { notes.push("faint?") }
  if @dilution_mark() is some(mark) { notes.push(mark) }
  notes.join(" ")
}

pub fn Sample.dilution_mark(self) -> Text? {
  if @dilution > 1 { "x{@dilution}" } else { none }
}

pub spec fn is_among(sample: Sample, others: [Sample]) -> Bool {
  any other in others { other.batch == sample.batch and other.name == sample.name }
}
