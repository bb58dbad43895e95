// The terms in which the claims about a year are stated.
part of years

// Whether the filings add up to the declaration in every weight, piece count and amount.
pub spec fn agrees_with_declaration(filed: FiledYear) -> Bool {
  every figure: Figure {
    figure is :units(_)
      or sum_of(filed.filings, figure) == declared_amount(filed.declaration, figure)
  }
}

// Whether, up to any period, no more of any figure has been credited than was declared or billed.
pub spec fn never_overcredits(filed: [Filing]) -> Bool {
  every count in 0..=filed.size {
    every figure: Figure { sum_of(filed[..count], figure) >= 0 }
  }
}

// Whether it's an ordinary declaration of the units to date, with top-ups only in December.
pub spec fn is_declared_to_date(
  declared: Declaration,
  fee_table: FeeTable,
  catalog: Catalog,
  sales: [DatedSale],
  last_month: Int,
) -> Bool {
  any plain: List<Sale> {
    are_sales_to_date(plain, fee_table.market, catalog, sales, last_month)
      and declaration.is_declared(declared, fee_table, catalog, plain, tops_up: last_month == 12)
  }
}

// Whether `plain` has one sale for each product that has units to date, of those units.
pub spec fn are_sales_to_date(
  plain: [Sale],
  market: Text,
  catalog: Catalog,
  sales: [DatedSale],
  last_month: Int,
) -> Bool {
  plain.map(sale => sale.product)
      == catalog.keys().filter(name => returns.net_units(sales, name, last_month) > 0)
    and every sale in plain {
      sale.market == market and sale.units == returns.net_units(sales, sale.product, last_month)
    }
}

// Whether the slip is in a product that has units at the end of one of the table's periods.
pub spec fn is_slip_in_year(
  slip: Slip,
  fee_table: FeeTable,
  catalog: Catalog,
  sales: [DatedSale],
) -> Bool {
  any month in 1..=12 {
    periods.is_end(month, fee_table.filing)
      and slips.is_sold_with(
        slip,
        returns.net_units(sales, slip.product(), month),
        fee_table,
        catalog,
      )
  }
}

// Whether these filings add up to what `year_to_date` gives for the period. If that's the year's
// last, it also has to give this declaration.
spec fn is_filed_through(
  period: Period,
  filed: [Filing],
  declared: Declaration,
  fee_table: FeeTable,
  catalog: Catalog,
  sales: [DatedSale],
) -> Bool {
  // Only `returns _` tells the lemmas that a call comes to an end.
  validation.is_billable(fee_table)
    and products_to_file(catalog, sales) returns _
    and products_to_file(catalog, sales) returns names
    and year_to_date(fee_table, catalog, names, sales, period) returns _
    and year_to_date(fee_table, catalog, names, sales, period) returns to_date
    and add_up_to(filed, to_date.figures)
    and if period.last_month == 12 { identical(declared, to_date.declaration) }
}

// Whether these filings add up to that year to date, and the last has its name and its balances.
spec fn add_up_to(filed: [Filing], to_date: Filing) -> Bool {
  last = filed.last() else return false
  last.period == to_date.period
    and (every figure: Figure { sum_of(filed, figure) == to_date.amount(figure) })
    and every name: Text {
      filings.uncredited(last.products, name) == filings.uncredited(to_date.products, name)
    }
}

spec fn sum_of(filed: [Filing], figure: Figure) -> Int {
  filed.sum(filing => filing.amount(figure))
}

spec fn declared_amount(declared: Declaration, figure: Figure) -> Int {
  Filing {
    period: "",
    lines: declared.lines,
    exemptions: declared.exemptions,
    bills: declared.bills,
    total: declared.total,
  }.amount(figure)
}

spec fn has_figures_of(figures: Filing, declared: Declaration) -> Bool {
  every figure: Figure {
    figure is :units(_) or figures.amount(figure) == declared_amount(declared, figure)
  }
}

// Whether the rows give each product's units and uncredited returns, which are 0 if it has no row.
spec fn has_units_to_date(
  products: [ProductUnits],
  catalog: Catalog,
  sales: [DatedSale],
  last_month: Int,
) -> Bool {
  every name: Text {
    net = if catalog.has(name) { returns.net_units(sales, name, last_month) } else { 0 }
    filings.units_in(products, name) == max(net, 0)
      and filings.uncredited(products, name) == max(-net, 0)
  }
}

// The names of the products that have a sale or a return, in the catalog's order.
spec fn traded_names(catalog: Catalog, sales: [DatedSale]) -> List<Text> {
  catalog.keys().filter(name => has_sale_or_return(name, sales))
}

// A row of 0 units is neither.
spec fn has_sale_or_return(name: Text, sales: [DatedSale]) -> Bool {
  any sale in sales { sale.product == name and sale.units != 0 }
}
