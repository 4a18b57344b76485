// The customers' samples.

// How strong a sample is expected to be.
pub type Level = faint | ordinary | rich

// A sample is known by its batch's number and its name.
pub data Sample {
  batch: Int,
  customer: Text,
  name: Text,
  level: Level = :ordinary,
  is_rush: Bool = false,
}

pub fn Sample.batch_title(self) -> Text { "#{@batch} {@customer}" }

// Returns what's unusual about the sample, such as "rush rich".
pub fn Sample.notes(self) -> Text {
  var notes = List<Text>()
  if @is_rush { notes.push("rush") }
  if @level is not :ordinary { notes.push(@level.name) }
  notes.join(" ")
}
