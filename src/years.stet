// Files a whole year in one market.
part year_laws

import json { Json }
import time { Year }
import ./declaration { Catalog, Declaration, Sale, UnknownProduct }
import ./filings { Figure, Filing }
import ./periods { Period }
import ./returns { DatedSale, ProductUnits }
import ./selection
import ./slips { Slip }
import ./tables { FeeTable }

// The filings add up to the declaration, which is for the whole year.
pub data FiledYear is Json { market: Text, filings: List<Filing>, declaration: Declaration }

// `figures` are the declaration's, with the units to date.
data YearToDate { declaration: Declaration, figures: Filing }

spec fn sum_of(filed: [Filing], figure: Figure) -> Int {
  filed.sum(filing => filing.amount(figure))
}

spec fn declared_amount(declared: Declaration, figure: Figure) -> Int {
  Filing {
    period: "",
    lines: declared.lines,
    exemptions: declared.exemptions,
    bills: declared.bills,
    total: declared.total,
  }.amount(figure)
}

// Whether the filings add up to the declaration in every weight, piece count and amount.
pub spec fn agrees_with_declaration(filed: FiledYear) -> Bool {
  every figure: Figure {
    figure is :units(_)
      or sum_of(filed.filings, figure) == declared_amount(filed.declaration, figure)
  }
}

// Whether, up to any period, no more of any figure has been credited than was declared or billed.
pub spec fn never_overcredits(filed: [Filing]) -> Bool {
  every count in 0..=filed.size {
    every figure: Figure { sum_of(filed[..count], figure) >= 0 }
  }
}

// Whether these filings add up to that year to date, and the last has its name and its balances.
spec fn add_up_to(filed: [Filing], to_date: Filing) -> Bool {
  last = filed.last() else return false
  last.period == to_date.period
    and (every figure: Figure { sum_of(filed, figure) == to_date.amount(figure) })
    and every name: Text {
      filings.uncredited(last.products, name) == filings.uncredited(to_date.products, name)
    }
}

// The products that have any sales or returns, in the catalog's order.
spec fn traded_names(catalog: Catalog, sales: [DatedSale]) -> List<Text> {
  catalog.keys().filter(name => has_sale_or_return(name, sales))
}

spec fn has_sale_or_return(name: Text, sales: [DatedSale]) -> Bool {
  any sale in sales { sale.product == name and sale.units != 0 }
}

// Whether these filings add up to what `year_to_date` gives for the period. If that's the year's
// last, it also has to give this declaration.
spec fn is_filed_through(
  period: Period,
  filed: [Filing],
  declared: Declaration,
  fee_table: FeeTable,
  catalog: Catalog,
  sales: [DatedSale],
) -> Bool {
  // Only `returns _` tells the lemmas that a call comes to an end.
  tables.is_usable(fee_table)
    and products_to_file(catalog, sales) returns _
    and products_to_file(catalog, sales) returns names
    and year_to_date(fee_table, catalog, names, sales, period) returns _
    and year_to_date(fee_table, catalog, names, sales, period) returns to_date
    and add_up_to(filed, to_date.figures)
    and if period.last_month == 12 { identical(declared, to_date.declaration) }
}

// Whether `plain` has one sale for each product that has units to date, of those units.
pub spec fn are_sales_to_date(
  plain: [Sale],
  market: Text,
  catalog: Catalog,
  sales: [DatedSale],
  last_month: Int,
) -> Bool {
  plain.map(sale => sale.product)
      == catalog.keys().filter(name => returns.net_units(sales, name, last_month) > 0)
    and every sale in plain {
      sale.market == market and sale.units == returns.net_units(sales, sale.product, last_month)
    }
}

// Whether it's an ordinary declaration of the units to date, with top-ups only in December.
pub spec fn is_declared_to_date(
  declared: Declaration,
  fee_table: FeeTable,
  catalog: Catalog,
  sales: [DatedSale],
  last_month: Int,
) -> Bool {
  any plain: List<Sale> {
    are_sales_to_date(plain, fee_table.market, catalog, sales, last_month)
      and declaration.is_declared(declared, fee_table, catalog, plain, tops_up: last_month == 12)
  }
}

// Whether the slip is in a product that has units at the end of one of the table's periods.
pub spec fn is_slip_in_year(
  slip: Slip,
  fee_table: FeeTable,
  catalog: Catalog,
  sales: [DatedSale],
) -> Bool {
  any month in 1..=12 {
    periods.is_end(month, fee_table.filing)
      and slips.is_sold_with(
        slip,
        returns.net_units(sales, slip.product(), month),
        fee_table,
        catalog,
      )
  }
}

// The sales have to be for this table's market, and in this year.
pub fn file(fee_table: FeeTable, catalog: Catalog, sales: [DatedSale], year: Year) -> FiledYear {
  claim if succeeds {
    result.market == fee_table.market and agrees_with_declaration(result)
  }

  claim if succeeds {
    is_declared_to_date(result.declaration, fee_table, catalog, sales, 12)
  }

  claim if succeeds { never_overcredits(result.filings) }
  claim if succeeds { tables.is_usable(fee_table) }

  claim if succeeds { tables.has_no_slip(fee_table) }
  claim if succeeds {
    every sale in sales { catalog.has(sale.product) }
  }

  claim if succeeds {
    result.filings.size == periods.of_year(year, fee_table.filing).size
  }

  claim if succeeds {
    every at, period in periods.of_year(year, fee_table.filing) {
      so_far = result.filings[..at + 1]
      is_filed_through(period, so_far, result.declaration, fee_table, catalog, sales)
    }
  }

  claim if fails tables.TableError(fault) { tables.has_fault(fee_table, fault) }
  claim if fails UnknownProduct(product) {
    not catalog.has(product.name) and any sale in sales { sale.product == product.name }
  }

  claim if fails Slip(slip) { is_slip_in_year(slip, fee_table, catalog, sales) }

  fee_table.validate()
  names = products_to_file(catalog, sales)
  calendar = periods.of_year(year, fee_table.filing)
  var filed = List<Filing>(), before = opening(names), latest: Declaration? = none
  for at, period in calendar {
    invariant before.products.map(row => row.product) == names
    invariant every figure: Figure { sum_of(filed, figure) == before.amount(figure) }
    invariant every done in 0..at {
      latest is some(declared)
        and is_filed_through(calendar[done], filed[..done + 1], declared, fee_table, catalog, sales)
    }

    invariant if at > 0 {
      latest is some(declared)
        and is_declared_to_date(declared, fee_table, catalog, sales, calendar[at - 1].last_month)
        and has_figures_of(before, declared)
    }

    YearToDate { declaration: declared, figures } =
      year_to_date(fee_table, catalog, names, sales, period)
    filed.push(filings.difference(figures, before))
    before = figures
    latest = declared
  }

  prove latest is not none  // This rules out the panic below.
  FiledYear {
    market: fee_table.market,
    filings: filed,
    declaration: latest else panic("a year has a period"),
  }
}

// Only these need a row in each year to date, however large the catalog is.
fn products_to_file(catalog: Catalog, sales: [DatedSale]) -> List<Text> {
  claim if succeeds { result == traded_names(catalog, sales) }
  claim if succeeds {
    every sale in sales { catalog.has(sale.product) }
  }

  claim if fails UnknownProduct(product) {
    not catalog.has(product.name) and any sale in sales { sale.product == product.name }
  }

  var names = Set<Text>()
  for at, sale in sales {
    invariant every name: Text { names.has(name) == has_sale_or_return(name, sales[..at]) }

    if not catalog.has(sale.product) { fail UnknownProduct { name: sale.product } }
    if sale.units != 0 { names.add(sale.product) }
  }

  selection.in_order(catalog, names)
}

// The year to date before its first period.
fn opening(names: [Text]) -> Filing {
  Filing {
    period: "",
    products: names.map(product => ProductUnits { product, units: 0, uncredited_returns: 0 }),
  }
}

spec fn has_figures_of(figures: Filing, declared: Declaration) -> Bool {
  every figure: Figure {
    figure is :units(_) or figures.amount(figure) == declared_amount(declared, figure)
  }
}

// Whether the rows give each product's units and uncredited returns, which are 0 if it has no row.
spec fn has_units_to_date(
  products: [ProductUnits],
  catalog: Catalog,
  sales: [DatedSale],
  last_month: Int,
) -> Bool {
  every name: Text {
    net = if catalog.has(name) { returns.net_units(sales, name, last_month) } else { 0 }
    filings.units_in(products, name) == max(net, 0)
      and filings.uncredited(products, name) == max(-net, 0)
  }
}

// A product that wasn't traded has nothing to date, so it needs no row.
proof fn traded_rows_suffice(
  products: [ProductUnits],
  catalog: Catalog,
  sales: [DatedSale],
  last_month: Int,
) {
  require products.map(row => row.product) == traded_names(catalog, sales)
  require every row in products { returns.is_to_date(row, sales, last_month) }

  claim has_units_to_date(products, catalog, sales, last_month)
  claim products.filter(row => row.units > 0).map(row => row.product)
    == catalog.keys().filter(name => returns.net_units(sales, name, last_month) > 0)

  prove every name: Text {
    has_sale_or_return(name, sales) or returns.net_units(sales, name, last_month) == 0
  }

  prove traded_names(catalog, sales).all_distinct(name => name)
  prove products.all_distinct(row => row.product)
  prove every name: Text {
    (any row in products { row.product == name })
      == (catalog.has(name) and has_sale_or_return(name, sales))
  }

  prove products.filter(row => row.units > 0).map(row => row.product)
    == traded_names(catalog, sales).filter(name => returns.net_units(sales, name, last_month) > 0)

  just_traded_have_units(catalog.keys(), sales, last_month)
}

proof fn just_traded_have_units(names: [Text], sales: [DatedSale], last_month: Int) {
  require every name: Text {
    has_sale_or_return(name, sales) or returns.net_units(sales, name, last_month) == 0
  }

  claim names
      .filter(name => has_sale_or_return(name, sales))
      .filter(name => returns.net_units(sales, name, last_month) > 0)
    == names.filter(name => returns.net_units(sales, name, last_month) > 0)
}

fn year_to_date(
  fee_table: FeeTable,
  catalog: Catalog,
  names: [Text],
  sales: [DatedSale],
  period: Period,
) -> YearToDate {
  proved require tables.is_usable(fee_table)
  proved require names == traded_names(catalog, sales)

  claim if succeeds {
    is_declared_to_date(result.declaration, fee_table, catalog, sales, period.last_month)
  }

  claim if succeeds {
    result.figures.period == period.name and has_figures_of(result.figures, result.declaration)
  }

  claim if succeeds { result.figures.products.map(row => row.product) == names }

  claim if succeeds {
    has_units_to_date(result.figures.products, catalog, sales, period.last_month)
  }

  claim if succeeds { filings.has_distinct_rows(result.figures) }
  claim if succeeds {
    every figure: Figure { result.figures.amount(figure) >= 0 }
  }

  claim never fails UnknownProduct(_)
  claim if fails Slip(slip) {
    units = returns.net_units(sales, slip.product(), period.last_month)
    slips.is_sold_with(slip, units, fee_table, catalog)
  }

  products = returns.units_to_date(names, sales, period.last_month)
  plain = as_sales(fee_table.market, products)
  proof traded_rows_suffice(products, catalog, sales, period.last_month)
  prove are_sales_to_date(plain, fee_table.market, catalog, sales, period.last_month)
  declared =
    declaration.declare_validated(fee_table, catalog, plain, tops_up: period.last_month == 12)
  figures = Filing {
    period: period.name,
    lines: declared.lines,
    exemptions: declared.exemptions,
    bills: declared.bills,
    total: declared.total,
    products,
  }

  YearToDate { declaration: declared, figures }
}

fn as_sales(market: Text, products: [ProductUnits]) -> List<Sale> {
  products
    .filter(row => row.units > 0)
    .map(row => Sale { market, product: row.product, units: row.units })
}
