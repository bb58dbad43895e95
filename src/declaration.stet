// Puts together what's owed in one market.
import big
import csv
import json { Json }
import ./amounts
import ./entries { Entry }
import ./pricing
import ./products { Product }
import ./selection
import ./shipping { Units }
import ./slips { Slip }
import ./spares
import ./tables { FeeTable, Money, Price }
import ./totals { Bill, Exemption, Line }
import ./validation { TableError }

// Products, by name.
pub type Catalog = Map<Text, Product>

pub data Sale is csv.Csv { market: Text, product: Text, units: Units }

pub data Declaration is Json {
  market: Text,
  currency: Text,
  currency_decimals: tables.CurrencyDecimals,
  lines: List<Line>,
  exemptions: List<Exemption>,
  bills: List<Bill>,
  total: Money,
  unit_fees: List<UnitFee>,
  unused_features: List<Text>,  // Those that the table never mentions, which may be misspelled.
  entries: List<Entry>,
}

// What one unit adds to the fees, with its share of the cartons and before any minimum.
pub data UnitFee is Json { product: Text, units: Units, fee: Price }

pub data UnknownProduct { name: Text }

// A product that the market has units of.
data Sold { name: Text, product: read Product, units: Units }

// The audit trail, and what each product's part of it costs for one unit.
data Itemized { entries: List<Entry>, unit_fees: List<UnitFee> }

spec fn units_of(sales: [Sale], market: Text, product: Text) -> Int {
  claim result >= 0

  sales.sum(sale => if sale.market == market and sale.product == product { sale.units } else { 0 })
}

spec fn sent_milligrams(market: Text, catalog: Catalog, sales: [Sale]) -> Int {
  catalog.entry_list()
    .sum(listed => shipping.shipped_milligrams(listed.value, units_of(sales, market, listed.key)))
}

// Whether the catalog has every product that's in the market's sales.
spec fn are_known(market: Text, catalog: Catalog, sales: [Sale]) -> Bool {
  every sale in sales {
    if sale.market == market { catalog.has(sale.product) }
  }
}

// Whether the lines and the exemptions weigh just what was sent to the market.
pub spec fn is_complete(declaration: Declaration, catalog: Catalog, sales: [Sale]) -> Bool {
  are_known(declaration.market, catalog, sales)
    and declaration.lines.sum(line => line.grams.units)
        + declaration.exemptions.sum(exemption => exemption.grams.units)
      == sent_milligrams(declaration.market, catalog, sales)
}

// Whether the audit trail has each product's entries for the units that were sold, and no others.
pub spec fn is_itemized(
  found: [Entry],
  fee_table: FeeTable,
  catalog: Catalog,
  sales: [Sale],
) -> Bool {
  (every entry in found { catalog.has(entry.product) }) and every listed in catalog.entry_list() {
    is_product_itemized(
      entries_for(found, listed.key),
      listed.value,
      units_of(sales, fee_table.market, listed.key),
      fee_table,
    )
  }
}

spec fn entries_for(found: [Entry], product: Text) -> List<Entry> {
  found.filter(entry => entry.product == product)
}

spec fn is_product_itemized(
  own: [Entry],
  product: Product,
  units: Int,
  fee_table: FeeTable,
) -> Bool {
  opaque

  if units == 0 { own.is_empty() } else { entries.are_entries_of(own, product, units, fee_table) }
}

// Whether nothing is declared of a product that has one battery both built in and loose.
pub spec fn has_no_battery_twice(found: [Entry], catalog: Catalog) -> Bool {
  every entry in found {
    catalog.get(entry.product) is some(product) and spares.has_no_repeat(product.items)
  }
}

// Whether each line has the table's price, and is in the total by way of exactly one bill.
pub spec fn is_billed(declaration: Declaration, fee_table: FeeTable, tops_up: Bool) -> Bool {
  (every line in declaration.lines {
    totals.is_priced(line, fee_table)
      and declaration.bills.count(bill => bill.scheme == line.scheme) == 1
  })
    and (every bill in declaration.bills {
      totals.is_settled(bill, declaration.lines, fee_table, tops_up)
    })
    and (every bill in declaration.bills {
      any line in declaration.lines { line.scheme == bill.scheme }
    })
    and declaration.total.units == declaration.bills.sum(bill => bill.due.units)
}

// Whether every bill can be paid in the table's currency, so that the report drops only zeros when
// it prints that many decimals.
pub spec fn is_payable(declaration: Declaration, fee_table: FeeTable) -> Bool {
  decimals = fee_table.currency_decimals
  declaration.currency == fee_table.currency
    and declaration.currency_decimals == decimals
    and tables.is_payable(declaration.total, decimals)
    and every bill in declaration.bills { totals.is_payable(bill, decimals) }
}

// Whether the lines and exemptions add up the entries, and each entry is where its rule sends it.
pub spec fn is_traced(declaration: Declaration, fee_table: FeeTable) -> Bool {
  totals.are_totals_of(declaration.lines, declaration.entries)
    and totals.are_exemptions_of(declaration.exemptions, declaration.entries)
    and every entry in declaration.entries {
      entries.has_rule(entry, fee_table) and entries.is_classified(entry, fee_table)
    }
}

spec fn cost_of(entry: Entry, fee_table: FeeTable) -> Int {
  :category(name) = entry.destination else return 0
  category = fee_table.categories.get(name) else return 0
  pricing.cost_of(category, entry.grams, entry.pieces, entry.adjustment_percent)
}

spec fn is_unit_fee(fee: Price, own: [Entry], units: Int, fee_table: FeeTable) -> Bool {
  opaque

  pricing.is_per_unit(fee, own.sum(entry => cost_of(entry, fee_table)), units)
}

// Whether just the products that were sold have a fee per unit, and it's what their entries cost.
spec fn are_unit_fees(
  unit_fees: [UnitFee],
  found: [Entry],
  fee_table: FeeTable,
  catalog: Catalog,
  sales: [Sale],
) -> Bool {
  unit_fees.map(row => row.product) == names_sold(fee_table.market, catalog, sales)
    and every row in unit_fees {
      row.units == units_of(sales, fee_table.market, row.product)
        and is_unit_fee(row.fee, entries_for(found, row.product), row.units, fee_table)
    }
}

// The products that the market has units of, in the catalog's order.
spec fn names_sold(market: Text, catalog: Catalog, sales: [Sale]) -> List<Text> {
  catalog.keys().filter(name => units_of(sales, market, name) > 0)
}

// All that's promised of a declaration of these sales.
pub spec fn is_declared(
  declaration: Declaration,
  fee_table: FeeTable,
  catalog: Catalog,
  sales: [Sale],
  tops_up: Bool,
) -> Bool {
  opaque

  declaration.market == fee_table.market
    and is_complete(declaration, catalog, sales)
    and is_itemized(declaration.entries, fee_table, catalog, sales)
    and has_no_battery_twice(declaration.entries, catalog)
    and is_billed(declaration, fee_table, tops_up)
    and is_payable(declaration, fee_table)
    and is_traced(declaration, fee_table)
    and are_unit_fees(declaration.unit_fees, declaration.entries, fee_table, catalog, sales)
}

pub spec fn is_unknown(name: Text, market: Text, catalog: Catalog, sales: [Sale]) -> Bool {
  not catalog.has(name) and any sale in sales { sale.market == market and sale.product == name }
}

// Whether the slip is in a product that the market has units of.
pub spec fn is_slip_in_sales(
  slip: Slip,
  fee_table: FeeTable,
  catalog: Catalog,
  sales: [Sale],
) -> Bool {
  slips.is_sold_with(slip, units_of(sales, fee_table.market, slip.product()), fee_table, catalog)
}

// Declares the sales that are for this table's market, and ignores the others.
pub fn declare(fee_table: FeeTable, catalog: Catalog, sales: [Sale]) -> Declaration {
  claim if succeeds { validation.has_nothing_misleading(fee_table) }
  claim if fails TableError(fault) { validation.is_justified(fault, fee_table) }

  validation.validate(fee_table)
  declare_validated(fee_table, catalog, sales, tops_up: true)
}

// Lets a year's periods share one check of the table. Minimums apply only with `tops_up`.
pub fn declare_validated(
  fee_table: FeeTable,
  catalog: Catalog,
  sales: [Sale],
  tops_up: Bool,
) -> Declaration {
  proved require validation.is_billable(fee_table)

  claim if succeeds { is_declared(result, fee_table, catalog, sales, tops_up) }

  // The proofs about a year's filings need these three as well.
  claim if succeeds { result.bills.all_distinct(bill => bill.scheme) }
  claim if succeeds {
    result.lines.all(line => line.grams >= 0 and line.pieces >= 0)
  }

  claim if succeeds { result.exemptions.all(exemption => exemption.grams >= 0) }

  claim if fails UnknownProduct(product) {
    is_unknown(product.name, fee_table.market, catalog, sales)
  }

  claim if fails Slip(slip) { is_slip_in_sales(slip, fee_table, catalog, sales) }

  Itemized { entries: found, unit_fees } = itemize(fee_table, catalog, sales)
  lines = totals.lines(found, fee_table)
  bills = totals.bills(lines, fee_table, tops_up)
  prove every bill in bills { totals.is_payable(bill, fee_table.currency_decimals) } by {
    totals.settled_is_payable(bill, lines, fee_table, tops_up)
  }

  total = totals.total_due(bills)
  Declaration {
    market: fee_table.market,
    currency: fee_table.currency,
    currency_decimals: fee_table.currency_decimals,
    lines,
    exemptions: totals.exemptions(found),
    bills,
    total,
    unit_fees,
    unused_features: unused_features(found, fee_table),
    entries: found,
  }
}

// Each product is priced before the next is assigned, so a refusal is for the first with any fault.
fn itemize(fee_table: FeeTable, catalog: Catalog, sales: [Sale]) -> Itemized {
  spec market = fee_table.market

  proved require validation.is_billable(fee_table)

  claim if succeeds { are_known(market, catalog, sales) }
  claim if succeeds {
    result.entries.sum(entry => entry.grams.units) == sent_milligrams(market, catalog, sales)
  }

  claim if succeeds { is_itemized(result.entries, fee_table, catalog, sales) }
  claim if succeeds { has_no_battery_twice(result.entries, catalog) }
  claim if succeeds {
    every entry in result.entries { entries.has_rule(entry, fee_table) }
  }

  claim if succeeds {
    every entry in result.entries { entries.is_classified(entry, fee_table) }
  }

  claim if succeeds {
    every entry in result.entries { entry.grams >= 0 and entry.pieces >= 0 }
  }

  claim if succeeds {
    are_unit_fees(result.unit_fees, result.entries, fee_table, catalog, sales)
  }

  claim if fails UnknownProduct(product) { is_unknown(product.name, market, catalog, sales) }
  claim if fails Slip(slip) { is_slip_in_sales(slip, fee_table, catalog, sales) }

  var found = List<Entry>(), unit_fees = List<UnitFee>()
  sold = products_sold(fee_table.market, catalog, sales)
  for at, next in sold {
    invariant found.sum(entry => entry.grams.units)
      == sold[..at].sum(done => shipping.shipped_milligrams(done.product, done.units))
    invariant every entry in found { entries.has_rule(entry, fee_table) }
    invariant every entry in found { entry.grams >= 0 and entry.pieces >= 0 }
    invariant every entry in found { entries.is_classified(entry, fee_table) }
    invariant every entry in found {
      any done in sold[..at] { done.name == entry.product }
    }

    invariant every done in sold[..at] {
      is_product_itemized(entries_for(found, done.name), done.product, done.units, fee_table)
    }

    invariant unit_fees.map(row => row.product) == sold[..at].map(done => done.name)
    invariant every row in unit_fees {
      any done in sold[..at] { done.name == row.product }
    }

    invariant every row in unit_fees {
      row.units == units_of(sales, market, row.product)
        and is_unit_fee(row.fee, entries_for(found, row.product), row.units, fee_table)
    }

    prove every done in sold[..at] { done.name != next.name }
    prove every entry in found { entry.product != next.name }
    prove entries_for(found, next.name).is_empty()
    assigned = entries.assign(next.name, next.product, next.units, fee_table)
    fee = unit_fee(assigned, next.units, fee_table)
    unit_fees.push(UnitFee { product: next.name, units: next.units, fee })

    prove identical(entries_for(assigned, next.name), assigned)
    prove every done in sold[..at] { entries_for(assigned, done.name).is_empty() }
    prove every done in sold[..at] {
      identical(entries_for(found + assigned, done.name), entries_for(found, done.name))
    }

    prove identical(entries_for(found + assigned, next.name), assigned)
    found.append(assigned)
  }

  Itemized { entries: found, unit_fees }
}

// Returns them in the catalog's order.
fn products_sold(market: Text, catalog: Catalog, sales: [Sale]) -> List<Sold> {
  claim if succeeds { are_known(market, catalog, sales) }
  claim if succeeds {
    result.map(sold => sold.name) == names_sold(market, catalog, sales)
  }

  claim if succeeds { result.all_distinct(sold => sold.name) }
  claim if succeeds {
    every sold in result {
      catalog.get(sold.name) is some(product)
        and identical(sold.product, product)
        and sold.units == units_of(sales, market, sold.name)
        and sold.units > 0
    }
  }

  claim if succeeds {
    result.sum(sold => shipping.shipped_milligrams(sold.product, sold.units))
      == sent_milligrams(market, catalog, sales)
  }

  claim if fails UnknownProduct(product) { is_unknown(product.name, market, catalog, sales) }

  units = units_sold(market, catalog, sales)
  wanted = Set.of(units.keys())
  proof just_sold_count(market, catalog, sales, wanted)
  selection.in_order(catalog, wanted)
    .map(name => Sold { name, product: catalog[name], units: units[name] })
}

// The products that weren't sold add nothing to a declaration.
proof fn just_sold_count(market: Text, catalog: Catalog, sales: [Sale], sold: Set<Text>) {
  require every name: Text { sold.has(name) == (units_of(sales, market, name) > 0) }

  spec names = names_sold(market, catalog, sales)
  claim names == catalog.keys().filter(name => sold.has(name))
  claim names.all_distinct(name => name)
  claim sent_milligrams(market, catalog, sales)
    == names.sum(name => if catalog.get(name) is some(product) {
      shipping.shipped_milligrams(product, units_of(sales, market, name))
    } else {
      0
    })
}

// Rows are added up before any carton is apportioned, so that splitting one changes nothing. A
// product with no units is left out.
fn units_sold(market: Text, catalog: Catalog, sales: [Sale]) -> Map<Text, Units> {
  claim if succeeds {
    every name: Text { (result.get(name) else 0) == units_of(sales, market, name) }
  }

  claim if succeeds {
    every _, units in result { units > 0 }
  }

  claim if succeeds { are_known(market, catalog, sales) }
  claim if fails UnknownProduct(product) { is_unknown(product.name, market, catalog, sales) }

  var sold = Map<Text, Units>()
  for sale in sales {
    if sale.market != market { continue }
    if not catalog.has(sale.product) { fail UnknownProduct { name: sale.product } }
    if sale.units == 0 { continue }
    edit units = sold.get_or_insert(sale.product, 0)
    units = units.checked_add(sale.units) else fail amounts.TooLarge {}
  }

  sold
}

fn unit_fee(assigned: [Entry], units: Units, fee_table: FeeTable) -> Price {
  proved require every entry in assigned { entry.grams >= 0 and entry.pieces >= 0 }
  claim if succeeds { is_unit_fee(result, assigned, units, fee_table) }

  var cost = big.Integer.from_int(0)
  for at, entry in assigned {
    invariant cost.value() == assigned[..at].sum(done => cost_of(done, fee_table))
    invariant cost.value() >= 0

    :category(name) = entry.destination else continue
    category = fee_table.categories[name]
    cost =
      cost.add(pricing.exact_cost(category, entry.grams, entry.pieces, entry.adjustment_percent))
  }

  pricing.per_unit(cost, units)
}

fn unused_features(found: [Entry], fee_table: FeeTable) -> List<Text> {
  var features = Set<Text>()
  for entry in found { features.add_all(entry.subject.features) }
  features.keys().filter(feature => not fee_table.mentions(feature)).sorted()
}
