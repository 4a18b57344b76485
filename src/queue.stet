// The samples that are waiting for the next run, in the technician's order.
import json { Json }
import ./rules { Dilution }
import ./samples { Level, Sample }

pub type Queue { pub readonly samples: List<Sample> = [] }
  // Rush jobs are ahead of all other work.
  claim every at in 1..@samples.size {
    if @samples[at].is_rush { @samples[at - 1].is_rush }
  }

pub Queue is Json

pub type Direction = earlier | later

// Why something can't be moved.
pub type Blocked = at_end | rush_goes_first

pub fn Queue.new() -> Queue { Queue {} }

// A rush sample goes behind the other rush samples, and any other goes last.
pub fn Queue.add(edit self, added: [Sample]) {
  claim is_permutation(@samples, old @samples + added)

  @samples = rush_first(@samples + added)
}

// Samples that come back from a run have waited longest, so only rush jobs stay ahead of them.
pub fn Queue.put_back(edit self, returned: [Sample]) {
  claim is_permutation(@samples, returned + old @samples)

  @samples = rush_first(returned + @samples)
}

// Swaps a sample with its neighbor, which may be from another batch.
pub fn Queue.move_sample(edit self, at: Size, direction: Direction) {
  require at < @samples.size
  claim is_permutation(@samples, old @samples)
  spec beside = if direction is :earlier { at - 1 } else { at + 1 }
  claim succeeds == ((old @samples).get(beside)?.is_rush == (old @samples)[at].is_rush)
  claim if succeeds {
    @samples == (old @samples)
      .with_item_at(at, (old @samples)[beside])
      .with_item_at(beside, (old @samples)[at])
  }

  other = @neighbor(at, direction)
  @samples.swap(at, other)
}

// Swaps this sample's group with the next group. A group is the samples of one batch that are side
// by side, so it's the whole batch unless that has been split.
pub fn Queue.move_group(edit self, at: Size, direction: Direction) {
  require at < @samples.size
  claim is_permutation(@samples, old @samples)

  (start, end) = @group_around(at)
  other = @neighbor(if direction is :earlier { start } else { end - 1 }, direction)
  (other_start, other_end) = @group_around(other)
  match direction {
    :earlier => @swap_spans(other_start, start, end)
    :later => @swap_spans(start, end, other_end)
  }
}

pub fn Queue.set_rush(edit self, batch: Int, is_rush: Bool) {
  claim is_permutation(@samples, (old @samples).map(sample => if sample.batch == batch {
    Sample { ..sample, is_rush }
  } else {
    sample
  }))

  @samples = rush_first(@samples.map(sample => if sample.batch == batch {
    Sample { ..sample, is_rush }
  } else {
    sample
  }))
}

// The new mark replaces what the sample's last run showed, since it may have been diluted since.
pub fn Queue.set_level(edit self, at: Size, level: Level) {
  require at < @samples.size
  claim @samples == (old @samples).with_item_at(at, Sample {
    ..(old @samples)[at],
    level,
    seemed_rich: false,
    seemed_faint: false,
  })

  @samples[at] = Sample { ..@samples[at], level, seemed_rich: false, seemed_faint: false }
}

pub fn Queue.dilute_sample(edit self, at: Size, dilution: Dilution) {
  require at < @samples.size
  claim @samples == (old @samples).with_item_at(at, Sample { ..(old @samples)[at], dilution })

  @samples[at].dilution = dilution
}

pub fn Queue.dilute_batch(edit self, batch: Int, dilution: Dilution) {
  claim @samples.size == (old @samples).size and every at, was in old @samples {
    @samples[at] == if was.batch == batch { Sample { ..was, dilution } } else { was }
  }

  @samples = @samples.map(sample => if sample.batch == batch {
    Sample { ..sample, dilution }
  } else {
    sample
  })
}

pub fn Queue.remove_sample(edit self, at: Size) {
  require at < @samples.size
  claim @samples == (old @samples).without(at)

  _ = @samples.remove(at)
}

pub fn Queue.remove_batch(edit self, batch: Int) {
  claim @samples == (old @samples).filter(sample => sample.batch != batch)

  prove every later in 0..@samples.size {
    every earlier in 0..later {
      if @samples[later].is_rush { @samples[earlier].is_rush }
    }
  }

  @samples.retain(sample => sample.batch != batch)
}

// Returns the position beside this one, if the two may change places.
fn Queue.neighbor(self, at: Size, direction: Direction) -> Size {
  require at < @samples.size

  other = if direction is :earlier { at - 1 } else { at + 1 }
  if not 0 <= other < @samples.size { fail Blocked.at_end }
  if @samples[other].is_rush != @samples[at].is_rush { fail Blocked.rush_goes_first }
  other
}

fn Queue.group_around(self, at: Size) -> (Size, Size) {
  require at < @samples.size
  claim result.0 <= at < result.1 <= @samples.size

  batch = @samples[at].batch
  var start = at, end = at + 1
  while start > 0 and @samples[start - 1].batch == batch { start -= 1 }
  while end < @samples.size and @samples[end].batch == batch { end += 1 }
  (start, end)
}

fn Queue.swap_spans(edit self, start: Size, middle: Size, end: Size) {
  require start <= middle <= end <= @samples.size
  claim is_permutation(@samples, old @samples)

  @samples = rush_first(
    @samples[..start] + @samples[middle..end] + @samples[start..middle] + @samples[end..]
  )
}

fn rush_first(all: [Sample]) -> List<Sample> {
  claim is_permutation(result, all)

  all.sorted_by(sample => not sample.is_rush)
}
