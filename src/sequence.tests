import ./helpers { Small, sketch, soils }

fn laid_out(levels: Str, limit: Count, duplicate_every: Count = 100) -> Text {
  sketch(lay_out(soils(levels), Rules { samples_between_checks: limit, duplicate_every }))
}

test "an empty queue needs no cups" { expect laid_out("", 3) == "" }

test "checks enclose each stretch, and duplicates count toward its limit" {
  expect laid_out("o", 3) == "CBodC"
  expect laid_out("oo", 3) == "CBodoC"
  expect laid_out("ooo", 3) == "CBodoCBoC"
  expect laid_out("ooooo", 4, 2) == "CBodooCBdoodC"
  expect laid_out("oo", 1) == "CBoCBdCBoC"
}

test "a blank parts a rich sample from a faint one or a check, and from nothing else" {
  expect laid_out("orfo", 9) == "CBodrBfoC"
  expect laid_out("rf", 9) == "CBrdBfC"
  expect laid_out("frrof", 9) == "CBfdrrofC"
  expect laid_out("orf", 3) == "CBodrBCBfC"
  expect laid_out("or", 9) == "CBodrBC"
}

test "stretches are full, and duplicates are as frequent as asked" (
  queue: List<Sample>,
  limit: Small,
  every_nth: Small,
) {
  cups = lay_out(queue, Rules { samples_between_checks: limit, duplicate_every: every_nth })
  duplicates = cups.count(cup => cup is :duplicate(_))
  expect samples_in(cups) == queue
  expect duplicates == queue.size.ceil_div(every_nth)
  for turn, sample in cups.filter_map(cup => if cup is :duplicate(twin) { twin } else { none }) {
    expect sample == queue[turn * every_nth]
  }

  if not queue.is_empty() {
    expect cups.count(cup => cup is :check) == (queue.size + duplicates).ceil_div(limit) + 1
  }
}
