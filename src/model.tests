// Compares the library with a slow model, which picks up every object in the box one at a time.
// The model calls nothing of the library's, and the two have to agree exactly.
import ./amounts { Grams }
import ./bonded { Percent, Policy }
import ./declaration { Declaration, Sale }
import ../fees
import ./products { Battery, Carton, Device, Item, Level, Other, Packaging, Product, Weight }
import ./tables { Adjustment, Category, Condition, FeeTable, Money, Price, Rule, Scheme, What }

type Few = Int where 1 <= it <= 3
type Small = Int where 1 <= it <= 20
type Name = paper | plastic | pet  // It serves as a material, a chemistry and a kind.
type Feature = black | recycled | refill
type Bin = first | second | third | reused | out_of_scope  // The last two are exempt.
type Market = north | south
type Article = lamp | radio

// It's added to whole grams, so that a weight can miss a limit, or a tie, by a milligram.
table Dust | milligrams: Int {
  clean    | 0
  over     | 1
  under    | -1
  third    | 333
  speck    | -999
}

data Mass { grams: Small, dust: Dust? }

fn Mass.milligrams(self) -> Int { 1000 * @grams + (@dust else Dust.clean).milligrams }

table Holds | units: Int {
  one       | 1
  two       | 2
  five      | 5
  seven     | 7
  dozen     | 12
  two_dozen | 24
  bulk      | 128  // One piece in 128 is exactly half way between two millionths.
}

table Cutoff | percent: Int {
  always     | 0
  half       | 50
  most       | 75
  nearly_all | 95
}

data Plain { name: Name, mass: Mass, count: Few, features: List<Feature> }
data Wrap { base: Plain, layers: List<(Name, Mass)>, is_separable: Bool, inside: List<Thing> }
type Thing = wrap(Wrap) | gadget(Plain, cells: List<Plain>) | cell(Plain) | leaflet(Plain)
data Goods { things: List<Thing>, cartons: [(Holds, Level, List<Thing>)?; 3] }
data Row { market: Market, article: Article, units: u8 }

data Filter {
  what: What,
  name: Name? = none,
  level: Level? = none,
  feature: Feature? = none,
  is_built_in: Bool? = none,
  limit: Small? = none,
  bin: Bin,
}

data Law {
  pet_is_plastic: Bool,
  cutoff: Cutoff?,
  has_composites: Bool,
  splits_separable: Bool,
  removes_cells: Bool,
  filters: List<Filter>,
  defaults: [Bin; 5],        // One for each `What`, in order.
  minimums: [Small; 2],      // One for each `Payee`, in whole units of the currency.
  free_kilograms: [u8?; 2],  // One for each `Payee`.
  decimals: tables.CurrencyDecimals,
}

type Payee = pack | volt

// The rates are in millionths.
table Tariff | payee: Payee | per_kg: Int | per_piece: Int {
  first      | :pack        | 95_500_000  | 0
  second     | :pack        | 21_333_337  | 15_001
  third      | :volt        | 0           | 125_000
}

// In hundredths of a percent.
table surcharge(tariff: Tariff, feature: Feature) -> Int {
  :second | :black    => 1225
  _       | :black    => 5000
  _       | :recycled => -3000
  _       | :refill   => -9000
}

// The model

data Object {
  path: Text,
  what: What,
  name: Name?,
  milligrams: Int,
  features: List<Feature>,
  is_built_in: Bool = false,
  pieces: Int = 1,
  out_of: Int = 1,
}

fn local_name(name: Name, law: Law) -> Name {
  if name is :pet and law.pet_is_plastic { :plastic } else { name }
}

fn object(path: Str, what: What, plain: Plain, law: Law) -> Object {
  Object {
    path,
    what,
    name: local_name(plain.name, law),
    milligrams: plain.mass.milligrams(),
    features: plain.features,
  }
}

fn wrap_objects(path: Str, wrap: Wrap, law: Law) -> List<Object> {
  var own = List<Object>()
  for name in [Name.paper, Name.pet, Name.plastic] {  // Alphabetical, which settles a tie.
    milligrams = ([(wrap.base.name, wrap.base.mass)] + wrap.layers).sum(((layer, mass)) => {
      if local_name(layer, law) == name { mass.milligrams() } else { 0 }
    })

    if milligrams > 0 {
      own.push(Object { ..object(path, :packaging, wrap.base, law), name, milligrams, pieces: 0 })
    }
  }

  own.sort_by(material => -material.milligrams)
  own[0].pieces = 1
  if own.size == 1 or (wrap.is_separable and law.splits_separable) { return own }

  whole = Object { ..own[0], milligrams: own.sum(material => material.milligrams) }
  has_main = own[0].milligrams > own[1].milligrams
  if has_main
      and law.cutoff is some(cutoff)
      and own[0].milligrams * 100 >= cutoff.percent * whole.milligrams {
    return [whole]
  }

  if not law.has_composites {
    return own.map(material => Object {
      ..material,
      pieces: material.milligrams,
      out_of: whole.milligrams,
    })
  }

  [Object { ..whole, what: :composite, name: if has_main { whole.name } else { none } }]
}

// Things are named by their positions, so each has a path of its own.
fn objects(path: Str, thing: Thing, law: Law) -> List<Object> {
  var found = List<Object>()
  match thing {
    :wrap(wrap) => for _ in 0..wrap.base.count {
      found += wrap_objects(path, wrap, law)
      for at, inner in wrap.inside { found += objects("{path}/{at}", inner, law) }
    }
    :gadget(gadget, cells) => for _ in 0..gadget.count {
      var shell = object(path, :device, gadget, law), removed = List<Object>()
      for at, cell in cells {
        for _ in 0..cell.count {
          if law.removes_cells {
            removed.push(Object { ..object("{path}/{at}", :battery, cell, law), is_built_in: true })
          } else {
            shell.milligrams += cell.mass.milligrams()
          }
        }
      }

      found.push(shell)
      found += removed
    }
    :cell(cell) => for _ in 0..cell.count { found.push(object(path, :battery, cell, law)) }
    :leaflet(leaflet) => for _ in 0..leaflet.count {
      found.push(object(path, :other, leaflet, law))
    }
  }

  found
}

fn all_filters(law: Law) -> List<Filter> {
  law.filters + What.all.map(what => Filter { what, bin: law.defaults[Int(what)] })
}

fn exempts_composites(filter: Filter) -> Bool {
  filter.what is :packaging and filter.name is none and filter.bin is :reused | :out_of_scope
}

fn bin_of(found: Object, level: Level, law: Law) -> Bin {
  filters = all_filters(law)
  for at, filter in filters {
    // A hidden exemption has to be taken out of its table, even if a composite could reach it.
    is_exemptible = found.what is :composite
      and exempts_composites(filter)
      and not filters[..at].any(earlier => hides(earlier, filter))
    if (filter.what == found.what or is_exemptible)
        and (filter.name is none or filter.name == found.name)
        and (filter.level else level) == level
        and (filter.is_built_in else found.is_built_in) == found.is_built_in
        and (filter.feature is none or found.features.any(feature => filter.feature == feature))
        and (filter.limit is none
          or filter.limit is some(limit) and found.milligrams <= 1000 * limit) {
      return filter.bin
    }
  }

  panic("everything has a default")
}

fn nearest(dividend: i128, divisor: i128) -> Int { Int((2 * dividend + divisor) / (2 * divisor)) }

// All that was shipped of one object.
data Pile {
  article: Article,
  path: Text,
  bin: Bin,
  surcharge: Int,
  milligrams: Int,
  millionths: Int,
}

fn piles(article: Article, goods: Goods, units: Int, law: Law) -> List<Pile> {
  var layers: List<(Int, Level, List<Thing>)> = [(1, Level.sales, goods.things)], held = 1
  for carton in goods.cartons {
    (holds, level, things) = carton else continue
    held *= holds.units
    layers.push((held, level, things))
  }

  var found = List<Pile>()
  for (shared_by, level, things) in layers {
    var tally = Map<Object, Int>()
    for at, thing in things {
      for picked in objects("{at}", thing, law) { tally.increment(picked) }
    }

    // What rounding takes from one pile, or adds to it, is carried to the next. Starting from half
    // a milligram makes the layer as a whole round to the nearest.
    var carried = shared_by / 2
    for picked, count in tally {
      bin = bin_of(picked, level, law)
      earned = Feature.all
        .filter(feature => picked.features.has(feature))
        .sum(feature => Tariff.from_name(bin.name).map(tariff => surcharge(tariff, feature)) else 0)
      carried += units * count * picked.milligrams
      found.push(Pile {
        article,
        path: picked.path,
        bin,
        surcharge: max(earned, -10_000),
        milligrams: carried / shared_by,
        millionths: nearest(1_000_000 * units * count * picked.pieces, shared_by * picked.out_of),
      })

      carried %= shared_by
    }
  }

  found
}

// In 10^-16 of the currency.
fn cost(charged: [Pile]) -> i128 {
  var total: i128 = 0
  for pile in charged {
    tariff = Tariff.from_name(pile.bin.name) else continue
    plain = i128(pile.milligrams) * tariff.per_kg + i128(pile.millionths) * tariff.per_piece
    total += plain * (10_000 + pile.surcharge)
  }

  total
}

// A declaration's figures, as whole numbers of their smallest units.
data Figures {
  // product, path, bin, adjustment, weight, pieces
  entries: List<(Text, Text, Text, Int, Int, Int)> = [],
  // scheme, category, adjustment, weight, pieces, fee
  lines: List<(Text, Text, Int, Int, Int, Int)> = [],
  exemptions: List<(Text, Int)> = [],
  bills: List<(Text, Int, Int, Int, Int)> = [],  // scheme, fees, waived, top-up, due
  total: Int = 0,
  unit_fees: List<(Text, Int, Int)> = [],  // product, units, fee
}

fn units_sold(market: Market, article: Article, rows: [Row]) -> Int {
  rows.filter(row => row.market == market and row.article == article).sum(row => Int(row.units))
}

// The first device or battery that's picked out of the cartons.
fn first_stray(goods: Goods, law: Law) -> Object? {
  for carton in goods.cartons {
    (_, _, things) = carton else continue
    for at, thing in things {
      for picked in objects("{at}", thing, law) {
        if picked.what is :device | :battery { return picked }
      }
    }
  }

  none
}

// `sold` has the units of each `Article`.
fn modeled(law: Law, range: [Goods], sold: [Int]) -> Figures {
  var figures = Figures {}, shipped = List<Pile>()
  for article in Article.all {
    units = sold[Int(article)]
    if units == 0 { continue }
    own = piles(article, range[Int(article)], units, law)
    figures.unit_fees.push((article.name, units, nearest(cost(own), units * 10.pow(10))))
    shipped += own
  }

  for pile in shipped {
    figures.entries.push(
      (
        pile.article.name,
        pile.path,
        pile.bin.name,
        pile.surcharge,
        pile.milligrams,
        pile.millionths,
      )
    )
  }

  var owed = Map<Payee, Int>()
  for (bin, adjustment), group in shipped.group_by(pile => (pile.bin, pile.surcharge)) {
    milligrams = group.sum(pile => pile.milligrams)
    tariff = Tariff.from_name(bin.name) else {
      figures.exemptions.push((bin.name, milligrams))
      continue
    }

    millionths = group.sum(pile => pile.millionths)
    fee = nearest(cost(group), 10.pow(16 - law.decimals)) * 10.pow(3 - law.decimals)
    figures.lines.push((tariff.payee.name, tariff.name, adjustment, milligrams, millionths, fee))
    owed.get_or_insert(tariff.payee, 0) += fee
  }

  for payee in Payee.all {
    charged = owed.get(payee) else continue
    milligrams = figures.lines.filter(line => line.0 == payee.name).sum(line => line.3)
    if law.free_kilograms[Int(payee)] is some(limit) and milligrams <= 1_000_000 * Int(limit) {
      figures.bills.push((payee.name, charged, charged, 0, 0))
      continue
    }

    due = max(charged, 1000 * law.minimums[Int(payee)])
    figures.bills.push((payee.name, charged, 0, due - charged, due))
    figures.total += due
  }

  figures.lines.sort()
  figures.exemptions.sort()
  figures
}

// The same goods and law, as the library takes them

fn labels(features: [Feature]) -> Set<Text> { Set.of(features.map(feature => Text(feature.name))) }

fn Mass.weight(self) -> Grams { Grams.units(@milligrams()) }

fn battery(name: Str, cell: Plain) -> Battery {
  Battery {
    name,
    count: cell.count,
    chemistry: cell.name.name,
    grams: cell.mass.weight(),
    features: labels(cell.features),
  }
}

fn item(name: Str, thing: Thing) -> Item {
  match thing {
    :wrap(wrap) => {
      var materials = Map<Text, Weight>()
      for (layer, mass) in [(wrap.base.name, wrap.base.mass)] + wrap.layers {
        materials[layer.name] = mass.weight() + (materials.get(layer.name) else Grams(0))
      }

      :packaging(Packaging {
        name,
        count: wrap.base.count,
        materials,
        is_separable: wrap.is_separable,
        features: labels(wrap.base.features),
        contents: items(wrap.inside),
      })
    }
    :gadget(gadget, cells) => :device(Device {
      name,
      count: gadget.count,
      kind: gadget.name.name,
      grams: Grams.units(
        gadget.mass.milligrams() + cells.sum(cell => cell.count * cell.mass.milligrams())
      ),
      features: labels(gadget.features),
      batteries: List.filled_by(cells.size, at => battery("{at}", cells[at])),
    })
    :cell(cell) => :battery(battery(name, cell))
    :leaflet(leaflet) => :other(Other {
      name,
      count: leaflet.count,
      kind: leaflet.name.name,
      grams: leaflet.mass.weight(),
      features: labels(leaflet.features),
    })
  }
}

fn items(things: [Thing]) -> List<Item> {
  List.filled_by(things.size, at => item("{at}", things[at]))
}

fn product(goods: Goods) -> Product {
  shipping = goods.cartons
    .filter_map(carton => carton)
    .map(((holds, level, things)) => Carton { holds: holds.units, level, items: items(things) })
  Product { items: items(goods.things), shipping }
}

fn rule(when: Condition, bin: Bin) -> Rule {
  Rule {
    when,
    then: if bin is :reused | :out_of_scope { :exempt(bin.name) } else { :category(bin.name) },
  }
}

fn fee_table(market: Market, law: Law, filters: [Filter]) -> FeeTable {
  rules = filters.map(
    filter => rule(
      Condition {
        what: filter.what,
        kind: filter.name.map(name => Text(name.name)),
        level: filter.level,
        feature: filter.feature.map(feature => Text(feature.name)),
        is_built_in: filter.is_built_in,
        up_to_grams: filter.limit.map(limit => Weight(limit)),
      },
      filter.bin,
    )
  )

  FeeTable {
    market: market.name,
    currency: "EUR",
    currency_decimals: law.decimals,
    counts_as: if law.pet_is_plastic { Map.of_pairs([("pet", "plastic")]) } else { Map() },
    bonded: Policy {
      threshold_percent: law.cutoff.map(cutoff => bonded.Threshold(cutoff.percent)),
      otherwise: if law.has_composites { :composite } else { :separately },
      splits_separable: law.splits_separable,
    },
    built_in_batteries: if law.removes_cells { :as_batteries } else { :with_device },
    schemes: Map.of(
      Payee.all,
      payee => (
        Text(payee.name),
        Scheme {
          minimum: Money(law.minimums[Int(payee)]),
          free_up_to_kg: law.free_kilograms[Int(payee)].map(
            limit => tables.WeightLimit(Int(limit))
          ),
        },
      ),
    ),
    categories: Map.of(
      Tariff.all,
      tariff => (
        Text(tariff.name),
        Category {
          scheme: tariff.payee.name,
          per_kg: Price.units(tariff.per_kg),
          per_piece: Price.units(tariff.per_piece),
          adjustments: Map.of(
            Feature.all,
            feature => (Text(feature.name), Adjustment(Percent.units(surcharge(tariff, feature)))),
          ),
        },
      ),
    ),
    rules,
  }
}

fn figures_of(declared: Declaration) -> Figures {
  Figures {
    entries: declared.entries.map(entry => {
      bin = match entry.destination {
        :category(name) => name
        :exempt(reason) => reason
      }

      (
        entry.product,
        entry.path,
        bin,
        entry.adjustment_percent.units,
        entry.grams.units,
        entry.pieces.units,
      )
    }),
    lines: declared.lines.map(
      line => (
        line.scheme,
        line.category,
        line.adjustment_percent.units,
        line.grams.units,
        line.pieces.units,
        line.fee.units,
      )
    ),
    exemptions: declared.exemptions.map(exemption => (exemption.reason, exemption.grams.units)),
    bills: declared.bills.map(
      bill => (bill.scheme, bill.fees.units, bill.waived.units, bill.top_up.units, bill.due.units)
    ),
    total: declared.total.units,
    unit_fees: declared.unit_fees.map(row => (row.product, Int(row.units), row.fee.units)),
  }
}

fn refusal(fee_tables: [FeeTable], listed: fees.Catalog, sales: [Sale]) -> fees.Refusal? {
  _ = fees.declare_all(fee_tables, listed, sales) catch e { return e }
  none
}

fn can_match(filter: Filter, law: Law) -> Bool {
  is_renamed = filter.name == :pet and law.pet_is_plastic
  not is_renamed and (filter.what is :battery or filter.is_built_in != true)
}

// What a filter asks for, apart from its limit, and from what everything of its sort meets.
fn demands(filter: Filter) -> Set<Text> {
  var found = Set<Text>.of(["what {filter.what}"])
  if filter.name is some(name) { found.add("name {name}") }
  if filter.level is some(level) and not (level is :sales and filter.what is :device | :battery) {
    found.add("level {level}")
  }

  if filter.feature is some(feature) { found.add("feature {feature}") }
  if filter.is_built_in == true { found.add("built in") }
  if filter.is_built_in == false and filter.what is :battery { found.add("loose") }
  found
}

fn hides(earlier: Filter, later: Filter) -> Bool {
  no_limit = Int.max_value()
  what = if later.what is :composite and exempts_composites(earlier) {
    later.what
  } else {
    earlier.what
  }

  demands(later).has_all(demands(Filter { ..earlier, what }))
    and (later.limit else no_limit) <= (earlier.limit else no_limit)
}

// A law is refused until the filters that can't match are taken out, and then each that's hidden.
// The model keeps them, which shows that taking them out changes no figure, apart from the one case
// in `bin_of`.
fn accepted_table(market: Market, law: Law) -> FeeTable {
  listed = all_filters(law)
  filters = listed.filter(filter => can_match(filter, law))
  if filters.size < listed.size {
    expect fees.declare_all([fee_table(market, law, listed)], Map(), []) fails fees.Refusal {
      reason: :bad_table(:renamed_material("pet") | :never_built_in(_)),
      ..,
    }
  }

  var kept = List<Filter>()
  for at, filter in filters {
    if kept.find_where(earlier => hides(earlier, filter)) is some(earlier_at) {
      reason: fees.Reason = :bad_table(:hidden_rule(kept.size + 1, earlier_at + 1))
      expect refusal([fee_table(market, law, kept + filters[at..])], Map(), [])
        == fees.Refusal { market: market.name, reason }
    } else {
      kept.push(filter)
    }
  }

  fee_table(market, law, kept)
}

// Puts a leaflet in the place of each device and battery.
fn without_goods(things: [Thing]) -> List<Thing> {
  things.map(thing => match thing {
    :wrap(wrap) => Thing.wrap(Wrap { ..wrap, inside: without_goods(wrap.inside) })
    :gadget(plain, _) | :cell(plain) | :leaflet(plain) => Thing.leaflet(plain)
  })
}

fn mend_cartons(edit goods: Goods) {
  for edit carton in goods.cartons {
    carton = carton.map(((holds, level, things)) => (holds, level, without_goods(things)))
  }
}

// The places and the chemistries of the cells that are in gadgets.
fn built_in_cells(things: [Thing]) -> List<(Int, Name)> {
  things.flat_map(thing => match thing {
    :wrap(wrap) => built_in_cells(wrap.inside)
    :gadget(_, cells) => List.filled_by(cells.size, at => (at, cells[at].name))
    :cell(_) | :leaflet(_) => []
  })
}

// Puts a leaflet in the place of each loose cell that's like a built-in one, and returns their
// paths.
fn replace_repeats(edit things: List<Thing>, built_in: [(Int, Name)]) -> List<Text> {
  var paths = List<Text>()
  for at, edit thing in things {
    if edit thing is :wrap(wrap) {
      paths += replace_repeats(edit wrap.inside, built_in).map(path => "{at}/{path}")
    } else if thing is :cell(cell) and built_in.has((at, cell.name)) {
      thing = :leaflet(cell)
      paths.push("{at}")
    }
  }

  paths
}

fn mend_repeats(edit goods: Goods) -> List<Text> {
  built_in = built_in_cells(goods.things)
  replace_repeats(edit goods.things, built_in)
}

fn catalog(range: [Goods]) -> fees.Catalog {
  Map.of(Article.all, article => (Text(article.name), product(range[Int(article)])))
}

fn expect_agreement(take range: [Goods; 2], laws: [Law; 2], rows: [Row]) {
  fee_tables = Market.all.map(market => accepted_table(market, laws[Int(market)]))
  sales = rows.map(row => Sale {
    market: row.market.name,
    product: row.article.name,
    units: Int(row.units),
  })

  // An article that's sold is refused until the goods are out of its cartons, and then until no
  // cell is repeated. Any other keeps its slips.
  for at, market in Market.all {
    for article in Article.all {
      if units_sold(market, article, rows) == 0 { continue }
      if first_stray(range[Int(article)], laws[at]) is some(stray) {
        goods = fees.GoodsInShipping { product: article.name, path: stray.path }
        expect refusal(fee_tables, catalog(range), sales)
          == fees.Refusal { market: market.name, reason: :goods_in_shipping(goods) }

        mend_cartons(edit range[Int(article)])
      }

      listed = catalog(range)
      paths = mend_repeats(edit range[Int(article)])
      if paths.first() is some(path) {
        repeat = fees.RepeatedBattery { product: article.name, path }
        expect refusal(fee_tables, listed, sales)
          == fees.Refusal { market: market.name, reason: :repeated_battery(repeat) }
      }
    }
  }

  declarations = fees.declare_all(fee_tables, catalog(range), sales)
  for at, market in Market.all {
    sold = Article.all.map(article => units_sold(market, article, rows))
    expect figures_of(declarations[at]) == modeled(laws[at], range, sold)
  }
}

test "each market's declaration agrees with the model" (
  range: [Goods; 2],
  laws: [Law; 2],
  rows: List<Row>,
) {
  expect_agreement(range, laws, rows)
}

fn small_layer() -> (Name, Mass) { (each(Name.all), Mass { grams: each(1..=2), dust: none }) }

// Generated materials seldom tie, or land exactly on a threshold. Many of these do.
test "every small laminate agrees with the model" {
  (name, mass) = small_layer()
  laminate: Thing = :wrap(Wrap {
    base: Plain { name, mass, count: 1, features: [] },
    layers: [small_layer(), small_layer()],
    is_separable: false,
    inside: [],
  })

  law = Law {
    pet_is_plastic: each(false, true),
    cutoff: each(Cutoff.half, Cutoff.most),
    has_composites: true,
    splits_separable: true,
    removes_cells: true,
    filters: [Filter { what: :packaging, name: :paper, bin: :first }],
    defaults: [:second, :third, :reused, :reused, :reused],
    minimums: [1, 2],
    free_kilograms: [none, none],
    decimals: 2,
  }

  goods = Goods { things: [], cartons: [(:dozen, :transport, [laminate]), none, none] }
  expect_agreement(
    [goods, goods],
    [law, Law { ..law, has_composites: false }],
    Market.all.map(market => Row { market, article: :lamp, units: 7 }),
  )
}

fn small_cell() -> Plain {
  Plain {
    name: each(Name.plastic, Name.pet),
    mass: Mass { grams: 1, dust: none },
    count: 1,
    features: [],
  }
}

// Generated cells are seldom alike. Many of these are, before their gadget, after it and in a bag.
test "every small kit of cells agrees with the model" {
  law = Law {
    pet_is_plastic: each(false, true),
    cutoff: none,
    has_composites: true,
    splits_separable: true,
    removes_cells: each(false, true),
    filters: [Filter { what: :battery, name: :plastic, bin: :first }],
    defaults: [:second, :second, :third, :third, :reused],
    minimums: [1, 2],
    free_kilograms: [none, none],
    decimals: 2,
  }

  shell = Plain { name: :plastic, mass: Mass { grams: 9, dust: none }, count: 2, features: [] }
  var things: List<Thing> = [:cell(small_cell()), :cell(small_cell())]
  things.insert(each(0..=2), :gadget(shell, [small_cell(), small_cell()]))
  inside = things.split_off(each(0..=3))
  things.push(:wrap(Wrap { base: shell, layers: [], is_separable: false, inside }))

  goods = Goods { things, cartons: [none, none, none] }
  expect_agreement([goods, goods], [law, law], [Row { market: :south, article: :radio, units: 1 }])
}

// The model of a year

type Month = Int where 1 <= it <= 12
data DatedRow { market: Market, article: Article, units: i8, month: Month }

// A row of a filing: its table, the names and the adjustment that put it in order, and its figures.
type Section = lines | exemptions | bills | total | products
type Heading = (Section, Text, Text, Int)
type Sheet = List<(Heading, List<Int>)>

// `products` have a name, units and uncredited returns.
fn sheet(figures: Figures, products: [(Text, Int, Int)]) -> Sheet {
  var rows: Sheet = []
  for (scheme, category, adjustment, weight, pieces, fee) in figures.lines {
    rows.push(((:lines, scheme, category, adjustment), [weight, pieces, fee]))
  }

  for (reason, weight) in figures.exemptions { rows.push(((:exemptions, reason, "", 0), [weight])) }
  for (scheme, charged, waived, top_up, due) in figures.bills {
    rows.push(((:bills, scheme, "", 0), [charged, waived, top_up, due]))
  }

  if figures.total != 0 { rows.push(((:total, "", "", 0), [figures.total])) }
  for (name, units, uncredited) in products {
    rows.push(((:products, name, "", 0), [units, uncredited]))
  }

  rows
}

fn filed_sheet(filing: fees.Filing, declared: Declaration) -> Sheet {
  figures = figures_of(Declaration {
    ..declared,
    lines: filing.lines,
    exemptions: filing.exemptions,
    bills: filing.bills,
    total: filing.total,
  })

  sheet(figures, filing.products.map(row => (row.product, row.units, Int(row.uncredited_returns))))
}

fn net_units(market: Market, rows: [DatedRow], last_month: Int) -> List<Int> {
  Article.all.map(
    article => rows
      .filter(row => row.market == market and row.article == article and row.month <= last_month)
      .sum(row => Int(row.units))
  )
}

fn modeled_to_date(law: Law, range: [Goods], net: [Int], last_month: Int) -> Sheet {
  var figures = modeled(law, range, net.map(units => max(units, 0)))
  if last_month < 12 {
    figures.total -= figures.bills.sum(bill => bill.3)
    figures.bills = figures.bills.map(
      ((scheme, charged, waived, _, _)) => (scheme, charged, waived, 0, charged - waived)
    )
  }

  sheet(
    figures,
    Article.all.map(
      article => (Text(article.name), max(net[Int(article)], 0), max(-net[Int(article)], 0))
    ),
  )
}

fn modeled_filing(now: Sheet, before: Sheet) -> Sheet {
  var rows = now
  for (heading, figures) in before {
    if not rows.any(row => row.0 == heading) { rows.push((heading, List.filled(figures.size, 0))) }
    for edit row in rows {
      for at, figure in figures {
        is_balance = heading.0 is :products and at == 1
        if row.0 == heading and not is_balance { row.1[at] -= figure }
      }
    }
  }

  rows
    .filter(((_, figures)) => figures.any(figure => figure != 0))
    .sorted_by(
      (((section, name, category, adjustment), _)) => (Int(section), name, category, adjustment)
    )
}

fn filed(fee_tables: [FeeTable], range: [Goods], rows: [DatedRow]) -> List<fees.FiledYear> {
  sales = rows.map(row => fees.DatedSale {
    market: row.market.name,
    product: row.article.name,
    units: Int(row.units),
    month: fees.YearMonth { year: 2026, month: row.month },
  })

  fees.file_year(fee_tables, catalog(range), sales, 2026)
}

table period_ends(filing: fees.Frequency) -> List<Int> {
  :monthly   => [1, 2, 3, 4, 5, 6, 7, 8, 9, 10, 11, 12]
  :quarterly => [3, 6, 9, 12]
  :yearly    => [12]
}

test "each filing agrees with the model, and the year with a plain run, however often it's filed" (
  drawn: [Goods; 2],
  laws: [Law; 2],
  rows: List<DatedRow>,
  cutoff: Month,
) {
  var range = drawn
  for edit goods in range {
    mend_cartons(edit goods)
    _ = mend_repeats(edit goods)
  }

  accepted = Market.all.map(market => accepted_table(market, laws[Int(market)]))
  final_sales = Market.all.flat_map(market => Article.all.map(article => Sale {
    market: market.name,
    product: article.name,
    units: max(net_units(market, rows, 12)[Int(article)], 0),
  }))

  plain = fees.declare_all(accepted, catalog(range), final_sales)

  for filing in fees.Frequency.all {
    fee_tables = accepted.map(listed => FeeTable { ..listed, filing })
    whole = filed(fee_tables, range, rows)
    so_far = filed(fee_tables, range, rows.filter(row => row.month <= cutoff))
    for at, market in Market.all {
      expect whole[at].declaration == plain[at]
      expect whole[at].filings.size == period_ends(filing).size

      var before: Sheet = []
      for place, last_month in period_ends(filing) {
        found = whole[at].filings[place]
        now = modeled_to_date(laws[at], range, net_units(market, rows, last_month), last_month)
        expect filed_sheet(found, plain[at]) == modeled_filing(now, before)
        if last_month <= cutoff { expect found == so_far[at].filings[place] }
        before = now
      }
    }
  }
}
