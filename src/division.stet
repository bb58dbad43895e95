// Says what it means for items to be divided as a market's table asks. Only claims use this. It
// calls none of the code that does the dividing, so that a slip there can't change it too.
import ./bonded { Policy, is_main, reaches }
import ./portions { Portion }
import ./products { Battery, Device, Level, Materials, Packaging, Unpacked, Weight }
import ./tables { FeeTable }

// Whether these are the portions of each part in turn, with none missing and none left over.
pub spec fn is_divided(
  found: [Portion],
  parts: [Unpacked],
  level: Level,
  fee_table: FeeTable,
) -> Bool {
  decreases parts.size

  last = parts.last() else return found.is_empty()
  any cut in 0..=found.size {
    is_divided(found[..cut], parts[..parts.size - 1], level, fee_table)
      and is_part_divided(found[cut..], last, level, fee_table)
  }
}

pub spec fn is_part_divided(
  found: [Portion],
  part: Unpacked,
  level: Level,
  fee_table: FeeTable,
) -> Bool {
  opaque

  // However the table divides it, no gram of a part is lost or counted twice.
  is_all_there = found.sum(portion => portions.milligrams(portion))
    == part.count * products.own_milligrams(part.item)

  is_all_there and (every portion in found { portion.subject.level == level }) and match part.item {
    :packaging(packaging) => any materials: Materials {
      bonded.is_regrouped(materials, packaging.materials, fee_table.counts_as)
        and is_packaging_divided(found, part, packaging, materials, fee_table.bonded)
    }
    :device(device) => is_device_divided(found, part, device, fee_table)
    :battery(battery) =>
      found is [whole] and is_of(whole, part) and is_battery(whole, battery, fee_table)
    :other(other) => found is [whole]
      and is_of(whole, part)
      and is_whole_piece(whole)
      and whole.subject.what is :other
      and has_market_name(whole, other.kind, fee_table)
      and identical(whole.subject.features, other.features)
      and whole.subject.grams_each == other.grams
  }
}

spec fn is_of(portion: Portion, part: Unpacked) -> Bool {
  portion.path == part.path and portion.count == part.count and not portion.subject.is_built_in
}

pub spec fn is_whole_piece(portion: Portion) -> Bool {
  portion.piece.numerator == portion.piece.denominator
}

// Whether the rules see it under the market's name for its kind, which is looked up just once.
spec fn has_market_name(portion: Portion, kind: Text, fee_table: FeeTable) -> Bool {
  portion.subject.kind == (fee_table.counts_as.get(kind) else kind)
}

spec fn is_battery(portion: Portion, battery: Battery, fee_table: FeeTable) -> Bool {
  is_whole_piece(portion)
    and portion.subject.what is :battery
    and has_market_name(portion, battery.chemistry, fee_table)
    and identical(portion.subject.features, battery.features)
    and portion.subject.grams_each == battery.grams
}

// Either each battery has a portion and the device weighs that much less, or the device is whole
// and no battery has one.
pub spec fn is_device_divided(
  found: [Portion],
  part: Unpacked,
  device: Device,
  fee_table: FeeTable,
) -> Bool {
  body = found.first() else return false
  cells = device.batteries.sum(battery => battery.count * battery.grams.units)

  is_of(body, part)
    and is_whole_piece(body)
    and body.subject.what is :device
    and has_market_name(body, device.kind, fee_table)
    and identical(body.subject.features, device.features)
    and match fee_table.built_in_batteries {
      :with_device => found.size == 1 and body.subject.grams_each == device.grams
      :as_batteries => found.size == 1 + device.batteries.size
        and body.subject.grams_each.units == device.grams.units - cells
        and every at, battery in device.batteries {
          is_taken_out(found[at + 1], battery, part, fee_table)
        }
    }
}

pub spec fn is_taken_out(
  portion: Portion,
  battery: Battery,
  device: Unpacked,
  fee_table: FeeTable,
) -> Bool {
  is_battery(portion, battery, fee_table)
    and portion.subject.is_built_in
    and portion.path == "{device.path}/{battery.name}"
    and portion.count == device.count * battery.count
}

// `materials` are the packaging's, under the market's names.
pub spec fn is_packaging_divided(
  found: [Portion],
  part: Unpacked,
  packaging: Packaging,
  materials: Map<Text, Weight>,
  policy: Policy,
) -> Bool {
  is_bonded = materials.size > 1 and not (packaging.is_separable and policy.splits_separable)
  meets_threshold = any name, _ in materials {
    is_main(materials, name) and reaches(materials, name, policy)
  }

  first = found.first() else return false
  is_whole = found.size == 1
    and first.subject.grams_each.units == products.total_milligrams(materials)
    and bonded.names_main(first.subject.kind, materials)

  (every at, portion in found {
    is_of(portion, part)
      and identical(portion.subject.features, packaging.features)
      and has_its_piece(portion, at == 0, materials, is_bonded)
  })
    and is_one_piece(found)
    and if is_bonded and meets_threshold {
      is_whole and first.subject.what is :packaging
    } else if is_bonded and policy.otherwise is :composite {
      is_whole and first.subject.what is :composite
    } else {
      is_split(found, materials)
    }
}

// Whether their fractions of a piece have one denominator, and add up to 1.
pub spec fn is_one_piece(found: [Portion]) -> Bool {
  total = found.sum(portion => portion.piece.numerator)
  total > 0 and every portion in found { portion.piece.denominator == total }
}

// A bonded piece is shared out as its weight is. Any other goes with its first portion.
pub spec fn has_its_piece(
  portion: Portion,
  is_first: Bool,
  materials: Map<Text, Weight>,
  is_bonded: Bool,
) -> Bool {
  if is_bonded {
    portion.piece.numerator * products.total_milligrams(materials)
      == portion.piece.denominator * portion.subject.grams_each.units
  } else if is_first {
    is_whole_piece(portion)
  } else {
    portion.piece.numerator == 0
  }
}

// Whether each material has one portion, of its own weight. The first is the heaviest, or the first
// by name of those that tie.
pub spec fn is_split(found: [Portion], materials: Map<Text, Weight>) -> Bool {
  first = found.first() else return false
  first_name = first.subject.kind else return false
  most = first.subject.grams_each

  found.size == materials.size
    and found.all_distinct(portion => portion.subject.kind)
    and every portion in found {
      portion.subject.what is :packaging
        and portion.subject.kind is some(name)
        and materials.get(name) is some(grams)
        and portion.subject.grams_each == grams
        and (grams < most or (grams == most and first_name <= name))
    }
}
