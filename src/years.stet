// Files a whole year in one market.
import json { Json }
import time { Year }
import ./declaration { Catalog, Declaration, Sale, UnknownProduct }
import ./filings { Filing }
import ./periods { Period }
import ./returns { DatedSale, ProductUnits }
import ./tables { FeeTable }

// The filings add up to the declaration, which is for the whole year.
pub data FiledYear is Json { market: Text, filings: List<Filing>, declaration: Declaration }

// The sales have to be for this table's market, and in this year.
pub fn file(fee_table: FeeTable, catalog: Catalog, sales: [DatedSale], year: Year) -> FiledYear {
  fee_table.validate()
  for sale in sales {
    if not catalog.has(sale.product) { fail UnknownProduct { name: sale.product } }
  }

  names = catalog.keys()
  var filed = List<Filing>(), before = opening(names), latest: Declaration? = none
  for period in periods.of_year(year, fee_table.filing) {
    products = returns.units_to_date(names, sales, period.last_month)
    declared = declaration.declare_validated(
      fee_table,
      catalog,
      as_sales(fee_table.market, products),
      tops_up: period.last_month == 12,
    )
    now = year_to_date(period, declared, products)
    filed.push(filings.difference(now, before))
    before = now
    latest = declared
  }

  FiledYear {
    market: fee_table.market,
    filings: filed,
    declaration: latest else panic("a year has a period"),
  }
}

// The year to date before its first period.
fn opening(names: [Text]) -> Filing {
  Filing {
    period: "",
    products: names.map(product => ProductUnits { product, units: 0, uncredited_returns: 0 }),
  }
}

fn as_sales(market: Text, products: [ProductUnits]) -> List<Sale> {
  products.map(row => Sale { market, product: row.product, units: row.units })
}

fn year_to_date(period: Period, declared: Declaration, products: [ProductUnits]) -> Filing {
  Filing {
    period: period.name,
    lines: declared.lines,
    exemptions: declared.exemptions,
    bills: declared.bills,
    total: declared.total,
    products,
  }
}
