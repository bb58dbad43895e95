// Decides how packaging that has several materials is counted.
import json { Json }
import ./amounts { Grams }
import ./market_names { name_for }
import ./products { Materials, Weight, total_milligrams }

pub type Percent = Decimal(2)
pub type Threshold = Percent where 0 <= it <= 100, "must be from 0 to 100"

// One market's rules for bonded material.
pub data Policy is Json {
  // The share of the weight at which the main ingredient takes the whole. With none, it never does.
  threshold_percent: Threshold? = none,
  otherwise: Fallback,
  // Whether materials that can be separated by hand count separately, whatever their shares.
  splits_separable: Bool = true,
}

pub type Fallback = composite | separately

pub type Treatment = separately | as_main(Text) | composite(main: Text?)

spec fn group_milligrams(
  ingredients: [MapEntry<Text, Weight>],
  counts_as: Map<Text, Text>,
  group: Text,
) -> Int {
  ingredients.sum(entry => if (counts_as.get(entry.key) else entry.key) == group {
    entry.value.units
  } else {
    0
  })
}

// Whether each of the market's materials weighs what the ingredients that count as it do.
pub spec fn is_regrouped(
  groups: Map<Text, Weight>,
  materials: Map<Text, Weight>,
  counts_as: Map<Text, Text>,
) -> Bool {
  every name: Text {
    (groups.get(name) else Grams(0)).units
      == group_milligrams(materials.entry_list(), counts_as, name)
  }
}

// Renames materials as a market does, and adds up those that it takes for one. Where "pe" and "pet"
// both count as "plastic", a laminate of the two is a single material.
pub fn regroup(materials: Materials, counts_as: Map<Text, Text>) -> Materials {
  claim if succeeds { is_regrouped(result, materials, counts_as) }

  // This follows from that, but the proof that no gram is lost needs it spelled out.
  claim if succeeds { total_milligrams(result) == total_milligrams(materials) }

  var groups = Map<Text, Weight>()
  ingredients = materials.entry_list()
  for at, ingredient in ingredients {
    invariant every name: Text {
      (groups.get(name) else Grams(0)).units == group_milligrams(ingredients[..at], counts_as, name)
    }

    group = name_for(ingredient.key, counts_as)
    groups[group] = amounts.add(Grams(ingredient.value), groups.get(group) else Grams(0))
  }

  groups
}

pub fn total_weight(materials: Materials) -> Grams {
  claim if succeeds { result.units == total_milligrams(materials) }

  var total = Grams(0)
  for grams in materials.values() { total = amounts.add(total, grams) }
  total
}

pub spec fn is_main(materials: Map<Text, Weight>, name: Text) -> Bool {
  materials.get(name) is some(grams)
    and every other, other_grams in materials { other == name or other_grams < grams }
}

// Whether `main` is the main ingredient, or is none because there isn't one.
pub spec fn names_main(main: Text?, materials: Map<Text, Weight>) -> Bool {
  if main is some(name) {
    is_main(materials, name)
  } else {
    every name, _ in materials { not is_main(materials, name) }
  }
}

pub spec fn reaches(materials: Map<Text, Weight>, name: Text, policy: Policy) -> Bool {
  policy.threshold_percent is some(threshold)
    and materials.get(name) is some(grams)
    and grams.units * 10_000 >= threshold.units * total_milligrams(materials)
}

// Returns the material that outweighs each of the others, or none if the heaviest are tied.
fn main_ingredient(materials: Materials) -> Text? {
  claim if result is some(name) { is_main(materials, name) }
  claim every name, _ in materials {
    if is_main(materials, name) { result == name }
  }

  heaviest = materials.entry_list().max_by(entry => entry.value) else panic("there's a material")
  is_tied = materials.any((name, grams) => name != heaviest.key and grams == heaviest.value)
  if is_tied { none } else { heaviest.key }
}

// The comparison is exact, so 94.999% doesn't round up to 95%.
fn meets(threshold: Threshold, grams: Grams, total: Grams) -> Bool {
  i128(grams.units) * 10_000 >= i128(threshold.units) * total.units
}

internal fn Policy.counts_as_bonded(self, materials: Materials, is_separable: Bool) -> Bool {
  materials.size > 1 and not (is_separable and @splits_separable)
}

internal fn Policy.treatment(self, materials: Materials, is_separable: Bool) -> Treatment {
  spec is_bonded = materials.size > 1 and not (is_separable and @splits_separable)

  // The main ingredient takes the whole only if it meets the threshold, and then it always does.
  claim if succeeds and result is :as_main(name) {
    is_bonded and is_main(materials, name) and reaches(materials, name, self)
  }

  claim if succeeds and is_bonded {
    every name, _ in materials {
      if is_main(materials, name) and reaches(materials, name, self) { result == :as_main(name) }
    }
  }

  claim if succeeds and result is :separately { not is_bonded or @otherwise is :separately }
  claim if succeeds and result is :composite(_) { is_bonded and @otherwise is :composite }
  claim if succeeds and result is :composite(main) { names_main(main, materials) }

  if not @counts_as_bonded(materials, is_separable) { return :separately }

  main = main_ingredient(materials)
  if main is some(name) and @threshold_percent is some(threshold) {
    if meets(threshold, materials[name], total_weight(materials)) { return :as_main(name) }
  }

  match @otherwise {
    :composite => :composite(main)
    :separately => :separately
  }
}
