// The customers' samples.

// How strong a sample is expected to be.
pub type Level = faint | ordinary | rich

// A sample is known by its batch's number and its name.
pub data Sample { batch: Int, customer: Text, name: Text, level: Level = :ordinary }
