const plastic = Category {
  scheme: "Loop",
  per_kg: 0.5,
  per_piece: 0.001,
  adjustments: Map.of_pairs([("black", 50), ("recycled", -30), ("refill", -90)]),
}

test "weight and piece rates add up, and the adjustment applies to both" {
  expect fee(plastic, 10_000, 1000, 0, 2) == 6
  expect fee(plastic, 10_000, 1000, 50, 2) == 9
  expect fee(plastic, 10_000, 1000, -100, 2) == 0
}

test "a fee is rounded once, to the currency's smallest coin" {
  expect fee(plastic, 10, 0, 0, 2) == 0.01
  expect fee(plastic, 9.999, 0, 0, 2) == 0
  expect fee(plastic, 8, 0, 50, 2) == 0.01  // It's 0.004 before the adjustment.
  expect fee(plastic, 5000, 0, 0, 0) == 3
  expect fee(plastic, 2469, 0, 0, 3) == 1.235
}

fn adjusted(features: [Text]) -> Adjustment { adjustment(plastic, Set.of(features)) }

test "adjustments add up, and stop at the whole fee" {
  expect adjusted(["glossy"]) == 0
  expect adjusted(["black", "recycled"]) == 20
  expect adjusted(["recycled", "refill"]) == -100
  expect adjusted(["recycled", "refill", "black"]) == -70
}

test "a unit's fee keeps fractions of a coin" {
  expect per_unit(exact_cost(plastic, 10, 0, 0), 3) == 0.001667
}

test "a fee that's too large to hold is refused" {
  dear = Category { ..plastic, per_kg: 1_000_000 }
  expect fee(dear, Grams.units(Int.max_value()), 0, 0, 2) fails TooLarge {}
}
