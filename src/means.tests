import ./helpers { measured, soils }
import ./samples { Sample }

test "a sample has no mean with a duplicate of other soil, or of another dilution" {
  rules = Rules { duplicate_result: :mean }
  var run = measured("C50 B0 o20 d24 C50")
  expect mean_of_pair(run, 2, rules) == 22
  own = soils("o")[0]
  run[3].cup = :duplicate(
    each(Sample { ..own, name: "S2" }, Sample { ..own, batch: 2 }, Sample { ..own, dilution: 2 })
  )
  expect mean_of_pair(run, 2, rules) is none
}
