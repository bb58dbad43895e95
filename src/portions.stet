// Divides items into portions, each of which one market puts in a single category.
import ./amounts { Grams }
import ./bonded { Policy }
import ./division
import ./goods
import ./market_names { name_for }
import ./products { Battery, Count, Device, Item, Level, Materials, Packaging, Part, Weight }
import ./tables { FeeTable, Subject, What }

// There are `count` of the subject, and `piece` is how much of a piece each one is. The portions of
// packaging that's split by material add up to one piece, so that it isn't paid for twice.
pub data Portion { path: Text, subject: Subject, count: Count, piece: Fraction = whole_piece }

pub data Fraction { numerator: Int, denominator: Count } where 0 <= numerator <= denominator

const whole_piece = Fraction { numerator: 1, denominator: 1 }
const no_piece = Fraction { numerator: 0, denominator: 1 }

pub spec fn milligrams(portion: Portion) -> Int { portion.count * portion.subject.grams_each.units }

pub fn divide(items: [Item], level: Level, fee_table: FeeTable) -> List<Portion> {
  claim if succeeds {
    result.sum(portion => milligrams(portion)) == items.sum(item => products.gross_milligrams(item))
  }

  claim if succeeds {
    division.is_divided(result, products.parts_of(items, "", 1), level, fee_table)
  }

  claim if succeeds and goods.are_absent(items) {
    every portion in result { portion.subject.what is not :device | :battery }
  }

  var portions = List<Portion>()
  parts = products.unpack(items)
  spec unpacked = parts.map(part => part.unpacked())
  for at, part in parts {
    // The prover can find this itself, but it shows what the step below is for.
    invariant division.is_divided(portions, unpacked[..at], level, fee_table)

    spec before = portions
    portions.append(divide_part(part, level, fee_table))
    prove division.is_part_divided(portions[before.size..], unpacked[at], level, fee_table)
  }

  portions
}

// Its claim covers each portion's level, and that no gram is lost, for the functions below too.
fn divide_part(part: Part, level: Level, fee_table: FeeTable) -> List<Portion> {
  claim if succeeds {
    division.is_part_divided(result, part.unpacked(), level, fee_table)
  }

  match part.item {
    :packaging(packaging) => {
      materials = bonded.regroup(packaging.materials, fee_table.counts_as)
      divide_packaging(part, packaging, materials, level, fee_table.bonded)
    }
    :device(device) => divide_device(part, device, level, fee_table)
    :battery(battery) => [
      Portion {
        path: part.path,
        subject: battery_subject(battery, level, false, fee_table),
        count: part.count,
      },
    ]
    :other(other) => {
      subject = Subject {
        what: :other,
        kind: name_for(other.kind, fee_table.counts_as),
        level,
        features: other.features,
        grams_each: other.grams,
      }

      [Portion { path: part.path, subject, count: part.count }]
    }
  }
}

// `materials` are the packaging's, under the market's names.
fn divide_packaging(
  part: Part,
  packaging: Packaging,
  materials: Materials,
  level: Level,
  policy: Policy,
) -> List<Portion> {
  claim if succeeds {
    division.is_packaging_divided(result, part.unpacked(), packaging, materials, policy)
  }

  // The next two follow from that, but state SPEC.md's rule on the threshold in its own words. A
  // material is never declared with more than its own weight, unless it meets the threshold.
  claim if succeeds {
    every portion in result {
      portion.subject.what is :composite
        or (portion.subject.kind is some(name)
          and materials.get(name) is some(own)
          and (portion.subject.grams_each == own
            or (bonded.is_main(materials, name) and bonded.reaches(materials, name, policy))))
    }
  }

  // Nor does it take the whole of a bonded piece, which would put all of that at its piece rate.
  claim if succeeds and materials.size > 1 and not packaging.is_separable {
    every portion in result {
      if division.is_whole_piece(portion) and portion.subject.what is :packaging {
        portion.subject.kind is some(name) and bonded.reaches(materials, name, policy)
      }
    }
  }

  whole = Subject {
    what: :packaging,
    kind: none,
    level,
    features: packaging.features,
    grams_each: bonded.total_weight(materials),
  }

  subject = match policy.treatment(materials, packaging.is_separable) {
    :as_main(main) => Subject { ..whole, kind: main }
    :composite(main) => Subject { ..whole, what: :composite, kind: main }
    :separately => {
      is_bonded = policy.counts_as_bonded(materials, packaging.is_separable)
      return split_by_material(part, whole, materials, is_bonded)
    }
  }

  [Portion { path: part.path, subject, count: part.count }]
}

// The heaviest material comes first, and a tie goes by name. It carries the piece, unless the
// materials are bonded. Then it hasn't met the threshold, so they share the piece by weight.
fn split_by_material(
  part: Part,
  whole: Subject,
  materials: Materials,
  is_bonded: Bool,
) -> List<Portion> {
  proved require whole.what is :packaging
  proved require whole.grams_each.units == products.total_milligrams(materials)

  // Together, these three are what `division.is_packaging_divided` asks of a split.
  claim division.is_split(result, materials)
  claim division.is_one_piece(result)
  claim every at, portion in result {
    portion.path == part.path
      and portion.count == part.count
      and division.has_its_piece(portion, at == 0, materials, is_bonded)
      and portion.subject.level == whole.level
      and portion.subject.is_built_in == whole.is_built_in
      and identical(portion.subject.features, whole.features)
  }

  // This follows from `is_split`, but the proof that no gram is lost needs it spelled out.
  claim result.sum(portion => milligrams(portion))
    == part.count * products.total_milligrams(materials)

  var portions = List<Portion>()
  ingredients = materials.entry_list().sorted_by(entry => (-entry.value, entry.key[..]))
  for at, ingredient in ingredients {
    invariant portions.sum(portion => milligrams(portion))
      == part.count * ingredients[..at].sum(done => done.value.units)
    invariant portions.sum(portion => portion.piece.numerator)
      == if is_bonded { ingredients[..at].sum(done => done.value.units) } else { min(at, 1) }
    invariant portions.size == at
    invariant every done in 0..at {
      portions[done].subject.kind == ingredients[done].key
        and portions[done].subject.grams_each == ingredients[done].value
    }

    prove if materials.size > 1 { ingredient.value < whole.grams_each } by {
      is_lighter_than_total(ingredients, at)
    }

    subject = Subject { ..whole, kind: ingredient.key, grams_each: ingredient.value }
    piece = if is_bonded {
      Fraction { numerator: ingredient.value.units, denominator: whole.grams_each.units }
    } else if at == 0 {
      whole_piece
    } else {
      no_piece
    }

    portions.push(Portion { path: part.path, subject, count: part.count, piece })
  }

  portions
}

proof fn is_lighter_than_total(ingredients: [MapEntry<Text, Weight>], at: Int) {
  require 0 <= at < ingredients.size, ingredients.size > 1
  claim ingredients[at].value.units < ingredients.sum(ingredient => ingredient.value.units)
}

spec fn milligrams_of(portions: [Portion], what: What) -> Int {
  portions.sum(portion => if portion.subject.what == what { milligrams(portion) } else { 0 })
}

fn divide_device(part: Part, device: Device, level: Level, fee_table: FeeTable) -> List<Portion> {
  spec built_in = fee_table.built_in_batteries
  spec whole = part.count * device.grams.units
  spec cells = part.count * device.batteries.sum(battery => battery.count * battery.grams.units)

  claim if succeeds {
    division.is_device_divided(result, part.unpacked(), device, fee_table)
  }

  // The next two follow from that, but state SPEC.md's rule in its own words: a built-in battery
  // counts as a battery or as a part of its device, and never as both.
  claim if succeeds and built_in is :as_batteries {
    milligrams_of(result, :battery) == cells and milligrams_of(result, :device) == whole - cells
  }

  claim if succeeds and built_in is :with_device {
    every portion in result { portion.subject.what is :device }
  }

  taken_out = match fee_table.built_in_batteries {
    :as_batteries => device.batteries[..]
    :with_device => device.batteries[..0]
  }

  subject = Subject {
    what: :device,
    kind: name_for(device.kind, fee_table.counts_as),
    level,
    features: device.features,
    grams_each: Grams(device.grams) - products.battery_weight(taken_out),
  }

  var portions: List<Portion> = [Portion { path: part.path, subject, count: part.count }]
  for at, battery in taken_out {
    invariant portions.sum(portion => milligrams(portion))
      == whole - part.count * taken_out[at..].sum(left => left.count * left.grams.units)
    invariant portions.size == at + 1
    invariant every done in 0..at {
      division.is_taken_out(portions[done + 1], taken_out[done], part.unpacked(), fee_table)
    }

    portions.push(Portion {
      path: "{part.path}/{battery.name}",
      subject: battery_subject(battery, level, true, fee_table),
      count: amounts.multiply(part.count, battery.count),
    })
  }

  portions
}

fn battery_subject(
  battery: Battery,
  level: Level,
  is_built_in: Bool,
  fee_table: FeeTable,
) -> Subject {
  Subject {
    what: :battery,
    kind: name_for(battery.chemistry, fee_table.counts_as),
    level,
    features: battery.features,
    is_built_in,
    grams_each: battery.grams,
  }
}
