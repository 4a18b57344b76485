// The samples that are waiting for the next run, in the technician's order.
import ./samples { Sample }

pub type Queue { pub readonly samples: List<Sample> = [] }
  // Rush jobs are ahead of all other work.
  claim every at in 1..@samples.size {
    if @samples[at].is_rush { @samples[at - 1].is_rush }
  }

pub fn Queue.new() -> Queue { Queue {} }

// A rush sample goes behind the other rush samples, and any other goes last.
pub fn Queue.add(edit self, added: [Sample]) {
  claim is_permutation(@samples, old @samples + added)

  @samples = rush_first(@samples + added)
}

fn rush_first(all: [Sample]) -> List<Sample> {
  claim is_permutation(result, all)

  all.sorted_by(sample => not sample.is_rush)
}
