// The lab's rules for laying out a run.

pub type Count = Int where it >= 1

pub data Rules {
  samples_between_checks: Count = 10,
  // One sample in this many is measured twice.
  duplicate_every: Count = 10,
}
