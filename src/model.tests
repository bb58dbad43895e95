// Compares the library with a slow model, which picks up every object in the box one at a time.
// The model calls nothing of the library's. Weights are whole grams and cartons hold 1, 2 or 5, so
// that every share is exact and the two have to agree to the milligram.
import ./amounts { Grams }
import ./bonded { Policy }
import ./declaration { Sale }
import ./fees
import ./products { Battery, Carton, Device, Item, Level, Other, Packaging, Product, Weight }
import ./tables { Category, Condition, FeeTable, Money, Price, Rule, Scheme, What }

type Few = Int where 1 <= it <= 3
type Small = Int where 1 <= it <= 20
type Name = paper | plastic | pet  // It serves as a material, a chemistry and a kind.
type Feature = black | recycled | refill
type Bin = first | second | third | exempt

table Holds | units: Int {
  one       | 1
  two       | 2
  five      | 5
}

table Cutoff | percent: Int {
  always     | 0
  half       | 50
  most       | 75
  nearly_all | 95
}

data Plain { name: Name, grams: Small, count: Few, features: List<Feature> }
data Wrap { base: Plain, layers: List<(Name, Small)>, is_separable: Bool, inside: List<Thing> }
type Thing = wrap(Wrap) | gadget(Plain, cells: List<Plain>) | cell(Plain) | leaflet(Plain)
data Goods { things: List<Thing>, cartons: [(Holds, Level, Thing)?; 3], rows: List<Small> }

data Filter {
  what: What,
  name: Name?,
  level: Level?,
  feature: Feature?,
  is_built_in: Bool?,
  limit: Small?,
  bin: Bin,
}

data Law {
  pet_is_plastic: Bool,
  cutoff: Cutoff?,
  has_composites: Bool,
  splits_separable: Bool,
  removes_cells: Bool,
  filters: List<Filter>,
  defaults: [Bin; 5],  // One for each `What`, in order.
  minimum: Small,
}

// The rates are in thousandths.
table Tariff | scheme: Str | per_kg: Int | per_piece: Int {
  first      | "A"         | 95_500      | 0
  second     | "A"         | 21_333      | 15
  third      | "B"         | 0           | 125
}

table surcharge(feature: Feature) -> Int {
  :black    => 50
  :recycled => -30
  :refill   => -90
}

// The model

data Object {
  what: What,
  name: Name?,
  grams: Int,
  features: List<Feature>,
  is_built_in: Bool = false,
  pieces: Int = 1,
}

fn object(what: What, plain: Plain) -> Object {
  Object { what, name: plain.name, grams: plain.grams, features: plain.features }
}

fn wrap_objects(wrap: Wrap, law: Law) -> List<Object> {
  var own = List<Object>()
  for name in [Name.paper, Name.pet, Name.plastic] {  // Alphabetical, which settles a tie.
    grams = ([(wrap.base.name, wrap.base.grams)] + wrap.layers).sum(((layer, weight)) => {
      local = if layer is :pet and law.pet_is_plastic { Name.plastic } else { layer }
      if local == name { Int(weight) } else { 0 }
    })

    if grams > 0 {
      own.push(Object { ..object(:packaging, wrap.base), name, grams, pieces: 0 })
    }
  }

  own.sort_by(material => -material.grams)
  own[0].pieces = 1
  if own.size == 1 or (wrap.is_separable and law.splits_separable) { return own }

  whole = Object { ..own[0], grams: own.sum(material => material.grams) }
  has_main = own[0].grams > own[1].grams
  if has_main
      and law.cutoff is some(cutoff)
      and own[0].grams * 100 >= cutoff.percent * whole.grams {
    return [whole]
  }

  if not law.has_composites { return own }

  [Object { ..whole, what: :composite, name: if has_main { whole.name } else { none } }]
}

fn objects(thing: Thing, law: Law) -> List<Object> {
  var found = List<Object>()
  match thing {
    :wrap(wrap) => for _ in 0..wrap.base.count {
      found += wrap_objects(wrap, law)
      for inner in wrap.inside { found += objects(inner, law) }
    }
    :gadget(gadget, cells) => for _ in 0..gadget.count {
      var shell = object(:device, gadget)
      for cell in cells {
        for _ in 0..cell.count {
          if law.removes_cells {
            found.push(Object { ..object(:battery, cell), is_built_in: true })
          } else {
            shell.grams += cell.grams
          }
        }
      }

      found.push(shell)
    }
    :cell(cell) => for _ in 0..cell.count { found.push(object(:battery, cell)) }
    :leaflet(leaflet) => for _ in 0..leaflet.count { found.push(object(:other, leaflet)) }
  }

  found
}

fn bin_of(found: Object, level: Level, law: Law) -> Bin {
  for filter in law.filters {
    if filter.what == found.what
        and (filter.name is none or filter.name == found.name)
        and (filter.level else level) == level
        and (filter.is_built_in else found.is_built_in) == found.is_built_in
        and (filter.feature is none or found.features.any(feature => filter.feature == feature))
        and (filter.limit is none or filter.limit is some(limit) and found.grams <= limit) {
      return filter.bin
    }
  }

  law.defaults[Int(found.what)]
}

// Milligrams and thousandths of a piece, by bin and adjustment.
fn heaps(range: [Goods], law: Law) -> Map<(Bin, Int), (Int, Int)> {
  var totals = Map<(Bin, Int), (Int, Int)>()
  for goods in range {
    var thousandths = 1000 * goods.rows.sum(units => Int(units))
    if thousandths == 0 { continue }
    var layers = goods.things.map(thing => (thousandths, Level.sales, thing))
    for carton in goods.cartons {
      (holds, level, thing) = carton else continue
      thousandths /= holds.units
      layers.push((thousandths, level, thing))
    }

    for (shipped, level, thing) in layers {
      for found in objects(thing, law) {
        bin = bin_of(found, level, law)
        percent = Feature.all.filter(feature => found.features.has(feature)).sum(surcharge)
        edit heap =
          totals.get_or_insert((bin, if bin is :exempt { 0 } else { max(percent, -100) }), (0, 0))
        heap = (heap.0 + shipped * found.grams, heap.1 + shipped * found.pieces)
      }
    }
  }

  totals
}

// The same goods and law, as the library takes them

fn labels(features: [Feature]) -> Set<Text> { Set.of(features.map(feature => Text(feature.name))) }

fn battery(cell: Plain) -> Battery {
  Battery {
    name: "cell",
    count: cell.count,
    chemistry: cell.name.name,
    grams: Grams(cell.grams),
    features: labels(cell.features),
  }
}

fn item(thing: Thing) -> Item {
  match thing {
    :wrap(wrap) => {
      var materials = Map<Text, Weight>()
      for (name, grams) in [(wrap.base.name, wrap.base.grams)] + wrap.layers {
        materials[name.name] = Grams(grams) + (materials.get(name.name) else Grams(0))
      }

      :packaging(Packaging {
        name: "wrap",
        count: wrap.base.count,
        materials,
        is_separable: wrap.is_separable,
        features: labels(wrap.base.features),
        contents: wrap.inside.map(item),
      })
    }
    :gadget(gadget, cells) => :device(Device {
      name: "gadget",
      count: gadget.count,
      kind: gadget.name.name,
      grams: Grams(gadget.grams + cells.sum(cell => cell.count * cell.grams)),
      features: labels(gadget.features),
      batteries: cells.map(battery),
    })
    :cell(cell) => :battery(battery(cell))
    :leaflet(leaflet) => :other(Other {
      name: "leaflet",
      count: leaflet.count,
      kind: leaflet.name.name,
      grams: Grams(leaflet.grams),
      features: labels(leaflet.features),
    })
  }
}

fn product(goods: Goods) -> Product {
  shipping = goods.cartons
    .filter_map(carton => carton)
    .map(((holds, level, thing)) => Carton { holds: holds.units, level, items: [item(thing)] })
  Product { items: goods.things.map(item), shipping }
}

fn rule(when: Condition, bin: Bin) -> Rule {
  Rule { when, then: if bin is :exempt { :exempt("free") } else { :category(bin.name) } }
}

fn fee_table(law: Law) -> FeeTable {
  rules = law.filters.map(
    filter => rule(
      Condition {
        what: filter.what,
        kind: filter.name.map(name => Text(name.name)),
        level: filter.level,
        feature: filter.feature.map(feature => Text(feature.name)),
        is_built_in: filter.is_built_in,
        up_to_grams: filter.limit.map(limit => Weight(limit)),
      },
      filter.bin,
    )
  )

  FeeTable {
    market: "here",
    currency: "EUR",
    counts_as: if law.pet_is_plastic { Map.of_pairs([("pet", "plastic")]) } else { Map() },
    bonded: Policy {
      threshold_percent: law.cutoff.map(cutoff => bonded.Threshold(cutoff.percent)),
      otherwise: if law.has_composites { :composite } else { :separately },
      splits_separable: law.splits_separable,
    },
    built_in_batteries: if law.removes_cells { :as_batteries } else { :with_device },
    schemes: Map.of_pairs([
      ("A", Scheme { minimum: Money(law.minimum) }),
      ("B", Scheme { minimum: Money(law.minimum) }),
    ]),
    categories: Map.of(
      Tariff.all,
      tariff => (
        Text(tariff.name),
        Category {
          scheme: tariff.scheme,
          per_kg: Price.units(tariff.per_kg * 1000),
          per_piece: Price.units(tariff.per_piece * 1000),
          adjustments: Map.of(
            Feature.all,
            feature => (Text(feature.name), tables.Adjustment(surcharge(feature))),
          ),
        },
      ),
    ),
    rules: rules + What.all.map(what => rule(Condition { what }, law.defaults[Int(what)])),
  }
}

test "a declaration agrees with the model" (range: [Goods; 2], law: Law) {
  var catalog = Map<Text, Product>(), sales = List<Sale>()
  for at, goods in range {
    catalog["{at}"] = product(goods)
    for units in goods.rows { sales.push(Sale { market: "here", product: "{at}", units }) }
  }

  declared = fees.declare_all([fee_table(law)], catalog, sales)[0]

  var lines = List<Text>(), exempt = 0, owed = Map<Text, Int>()
  for (bin, percent), (milligrams, thousandths) in heaps(range, law) {
    tariff = Tariff.from_name(bin.name) else {
      exempt += milligrams
      continue
    }

    billionths = milligrams * tariff.per_kg + 1000 * thousandths * tariff.per_piece
    cents = (billionths * (100 + percent) + 500_000_000) / 1_000_000_000
    lines.push(
      "{tariff.scheme} {tariff.name} {percent * 100} {milligrams} {thousandths * 1000} {cents * 10}"
    )
    owed.get_or_insert(tariff.scheme, 0) += cents
  }

  expect declared.lines
      .map(
        line => "{line.scheme} {line.category} {line.adjustment_percent.units} {line.grams.units} {line.pieces.units} {line.fee.units}"
      )
      .sorted()
    == lines.sorted()
  expect declared.exemptions.sum(exemption => exemption.grams.units) == exempt
  expect declared.total.units == 10 * owed.values().sum(cents => max(cents, law.minimum * 100))
}
