const strict = Policy { threshold_percent: 95, otherwise: :composite }

fn laminate(paper: Weight, pe: Weight) -> Materials { Map.of_pairs([("paper", paper), ("pe", pe)]) }

test "the main ingredient takes the whole at the threshold, and not a milligram below it" {
  expect strict.treatment(laminate(950, 50), false) == :as_main("paper")
  expect strict.treatment(laminate(50, 950), false) == :as_main("pe")
  expect strict.treatment(laminate(949.999, 50), false) == :composite("paper")
}

test "a market may count what's below its threshold separately, or have no threshold" {
  splitting = Policy { ..strict, otherwise: :separately }
  expect splitting.treatment(laminate(80, 20), false) == :separately
  expect Policy { otherwise: :composite }.treatment(laminate(999, 1), false) == :composite("paper")
}

test "what comes apart by hand counts separately, unless the market ignores that" {
  expect strict.treatment(laminate(99, 1), true) == :separately
  whole = Policy { ..strict, splits_separable: false }
  expect whole.treatment(laminate(99, 1), true) == :as_main("paper")
}

test "a tie has no main ingredient" {
  lenient = Policy { ..strict, threshold_percent: 0 }
  expect lenient.treatment(laminate(5, 5), false) == :composite(none)
  expect lenient.treatment(laminate(5, 5.001), false) == :as_main("pe")
}

test "materials that a market takes for one are added up" {
  var pouch = laminate(40, 30)
  pouch["pet"] = 30
  counts_as = Map<Text, Text>.of_pairs([("pe", "plastic"), ("pet", "plastic")])
  expect strict.treatment(pouch, false) == :composite("paper")
  expect strict.treatment(regroup(pouch, counts_as), false) == :composite("plastic")

  _ = pouch.swap_remove("paper")
  expect strict.treatment(regroup(pouch, counts_as), false) == :separately
}
