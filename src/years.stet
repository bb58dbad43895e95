// Files a whole year in one market: each period's filing is its year to date less the one before.
// The terms that the claims use are in year_terms.stet, and the lemmas in year_laws.stet.
part year_laws, year_terms

import json { Json }
import time { Year }
import ./declaration { Catalog, Declaration, Sale, UnknownProduct }
import ./filings { Figure, Filing }
import ./periods { Period }
import ./returns { DatedSale, ProductUnits }
import ./selection
import ./slips { Slip }
import ./tables { FeeTable }
import ./validation { TableError }

// The filings add up to the declaration, which is for the whole year.
pub data FiledYear is Json { market: Text, filings: List<Filing>, declaration: Declaration }

// `figures` are the declaration's, with the units to date.
data YearToDate { declaration: Declaration, figures: Filing }

// The sales have to be for this table's market, and in this year.
pub fn file(fee_table: FeeTable, catalog: Catalog, sales: [DatedSale], year: Year) -> FiledYear {
  claim if succeeds {
    result.market == fee_table.market and agrees_with_declaration(result)
  }

  claim if succeeds {
    is_declared_to_date(result.declaration, fee_table, catalog, sales, 12)
  }

  claim if succeeds { never_overcredits(result.filings) }
  claim if succeeds { validation.is_billable(fee_table) }
  claim if succeeds { validation.has_nothing_misleading(fee_table) }
  claim if succeeds {
    every sale in sales { catalog.has(sale.product) }
  }

  claim if succeeds {
    result.filings.size == periods.of_year(year, fee_table.filing).size
  }

  claim if succeeds {
    every at, period in periods.of_year(year, fee_table.filing) {
      so_far = result.filings[..at + 1]
      is_filed_through(period, so_far, result.declaration, fee_table, catalog, sales)
    }
  }

  claim if fails TableError(fault) { validation.is_justified(fault, fee_table) }
  claim if fails UnknownProduct(product) {
    not catalog.has(product.name) and any sale in sales { sale.product == product.name }
  }

  claim if fails Slip(slip) { is_slip_in_year(slip, fee_table, catalog, sales) }

  validation.validate(fee_table)
  names = products_to_file(catalog, sales)
  calendar = periods.of_year(year, fee_table.filing)
  var filed = List<Filing>(), before = opening(names), latest: Declaration? = none
  for at, period in calendar {
    invariant before.products.map(row => row.product) == names
    invariant every figure: Figure { sum_of(filed, figure) == before.amount(figure) }
    invariant every done in 0..at {
      latest is some(declared)
        and is_filed_through(calendar[done], filed[..done + 1], declared, fee_table, catalog, sales)
    }

    invariant if at > 0 {
      latest is some(declared)
        and is_declared_to_date(declared, fee_table, catalog, sales, calendar[at - 1].last_month)
        and has_figures_of(before, declared)
    }

    YearToDate { declaration: declared, figures } =
      year_to_date(fee_table, catalog, names, sales, period)
    filed.push(filings.difference(figures, before))
    before = figures
    latest = declared
  }

  prove latest is not none  // This rules out the panic below.
  FiledYear {
    market: fee_table.market,
    filings: filed,
    declaration: latest else panic("a year has a period"),
  }
}

// Returns the products that have a sale or a return. Only these need a row in each year to date,
// however large the catalog is.
fn products_to_file(catalog: Catalog, sales: [DatedSale]) -> List<Text> {
  claim if succeeds { result == traded_names(catalog, sales) }
  claim if succeeds {
    every sale in sales { catalog.has(sale.product) }
  }

  claim if fails UnknownProduct(product) {
    not catalog.has(product.name) and any sale in sales { sale.product == product.name }
  }

  var names = Set<Text>()
  for at, sale in sales {
    invariant every name: Text { names.has(name) == has_sale_or_return(name, sales[..at]) }

    if not catalog.has(sale.product) { fail UnknownProduct { name: sale.product } }
    if sale.units != 0 { names.add(sale.product) }
  }

  selection.in_order(catalog, names)
}

// The year to date before its first period.
fn opening(names: [Text]) -> Filing {
  Filing {
    period: "",
    products: names.map(product => ProductUnits { product, units: 0, uncredited_returns: 0 }),
  }
}

fn year_to_date(
  fee_table: FeeTable,
  catalog: Catalog,
  names: [Text],
  sales: [DatedSale],
  period: Period,
) -> YearToDate {
  proved require validation.is_billable(fee_table)
  proved require names == traded_names(catalog, sales)

  claim if succeeds {
    is_declared_to_date(result.declaration, fee_table, catalog, sales, period.last_month)
  }

  claim if succeeds {
    result.figures.period == period.name and has_figures_of(result.figures, result.declaration)
  }

  claim if succeeds { result.figures.products.map(row => row.product) == names }

  claim if succeeds {
    has_units_to_date(result.figures.products, catalog, sales, period.last_month)
  }

  claim if succeeds { filings.has_distinct_rows(result.figures) }
  claim if succeeds {
    every figure: Figure { result.figures.amount(figure) >= 0 }
  }

  claim never fails UnknownProduct(_)
  claim if fails Slip(slip) {
    units = returns.net_units(sales, slip.product(), period.last_month)
    slips.is_sold_with(slip, units, fee_table, catalog)
  }

  products = returns.units_to_date(names, sales, period.last_month)
  plain = as_sales(fee_table.market, products)
  proof traded_rows_suffice(products, catalog, sales, period.last_month)
  prove are_sales_to_date(plain, fee_table.market, catalog, sales, period.last_month)
  declared =
    declaration.declare_validated(fee_table, catalog, plain, tops_up: period.last_month == 12)
  figures = Filing {
    period: period.name,
    lines: declared.lines,
    exemptions: declared.exemptions,
    bills: declared.bills,
    total: declared.total,
    products,
  }

  YearToDate { declaration: declared, figures }
}

fn as_sales(market: Text, products: [ProductUnits]) -> List<Sale> {
  products
    .filter(row => row.units > 0)
    .map(row => Sale { market, product: row.product, units: row.units })
}
