// The rules about a year that compare two calls, and the lemmas that a year's proofs use.
part of years

// The year's declaration is what a plain run on its final units to date gives, however often
// it's filed.
pub proof fn ends_as_a_plain_run(
  fee_table: FeeTable,
  catalog: Catalog,
  sales: [DatedSale],
  year: Year,
  filing: periods.Frequency,
  plain: [Sale],
) {
  require are_sales_to_date(plain, fee_table.market, catalog, sales, 12)

  claim if file(FeeTable { ..fee_table, filing }, catalog, sales, year) returns filed
      and declaration.declare(fee_table, catalog, plain) returns declared {
    identical(filed.declaration, declared)
  }

  if file(FeeTable { ..fee_table, filing }, catalog, sales, year) returns _
      and periods.of_year(year, filing).last() is some(last) {
    december_is_plain(fee_table, catalog, sales, filing, last, plain)
  }
}

proof fn december_is_plain(
  fee_table: FeeTable,
  catalog: Catalog,
  sales: [DatedSale],
  filing: periods.Frequency,
  last: Period,
  plain: [Sale],
) {
  require validation.is_billable(fee_table)
  require last.last_month == 12 and are_sales_to_date(plain, fee_table.market, catalog, sales, 12)

  claim if year_to_date(
    FeeTable { ..fee_table, filing },
    catalog,
    traded_names(catalog, sales),
    sales,
    last,
  ) returns to_date and declaration.declare(fee_table, catalog, plain) returns declared {
    identical(to_date.declaration, declared)
  }

  if returns.units_to_date(traded_names(catalog, sales), sales, 12) returns products
      and as_sales(fee_table.market, products) returns own {
    traded_rows_suffice(products, catalog, sales, 12)
    prove are_sales_to_date(own, fee_table.market, catalog, sales, 12)
  }
}

// If two lists have the same rows up to a period's end, its filing has the same figures for both.
pub proof fn ignores_later_rows(
  fee_table: FeeTable,
  catalog: Catalog,
  sales: [DatedSale],
  others: [DatedSale],
  year: Year,
  at: Int,
) {
  spec calendar = periods.of_year(year, fee_table.filing)

  require 0 <= at < calendar.size
  require returns.up_to(sales, calendar[at].last_month)
    == returns.up_to(others, calendar[at].last_month)

  claim if file(fee_table, catalog, sales, year) returns one
      and file(fee_table, catalog, others, year) returns other {
    have_same_figures(one.filings[at], other.filings[at])
  }

  if file(fee_table, catalog, sales, year) returns one
      and file(fee_table, catalog, others, year) returns other {
    prove every done in 0..=at {
      have_same_sums(one.filings[..done + 1], other.filings[..done + 1])
    } by {
      spec period = calendar[done]
      same_to_date(fee_table, catalog, sales, others, period, calendar[at].last_month)

      // Both add up to the first run's year to date.
      prove year_to_date(
        fee_table,
        catalog,
        traded_names(catalog, sales),
        sales,
        period,
      ) returns to_date
        and add_up_to(one.filings[..done + 1], to_date.figures)
        and add_up_to(other.filings[..done + 1], to_date.figures)
    }

    same_last_filing(one.filings, other.filings, at)
  }
}

spec fn have_same_figures(one: Filing, other: Filing) -> Bool { add_up_to([one], other) }

// Whether both lists of filings add up to the same year to date.
spec fn have_same_sums(one: [Filing], other: [Filing]) -> Bool {
  any to_date: Filing { add_up_to(one, to_date) and add_up_to(other, to_date) }
}

proof fn same_last_filing(one: [Filing], other: [Filing], at: Int) {
  require 0 <= at < min(one.size, other.size)
  require have_same_sums(one[..at + 1], other[..at + 1])
  require if at > 0 { have_same_sums(one[..at], other[..at]) }

  claim have_same_figures(one[at], other[at])
}

proof fn same_to_date(
  fee_table: FeeTable,
  catalog: Catalog,
  sales: [DatedSale],
  others: [DatedSale],
  period: Period,
  cutoff: Int,
) {
  require validation.is_billable(fee_table)
  require period.last_month <= cutoff
    and returns.up_to(sales, cutoff) == returns.up_to(others, cutoff)

  claim if year_to_date(fee_table, catalog, traded_names(catalog, sales), sales, period) returns one
      and year_to_date(
        fee_table,
        catalog,
        traded_names(catalog, others),
        others,
        period,
      ) returns other {
    have_same_figures(one.figures, other.figures)
  }

  returns.same_net_units(sales, others, period.last_month, cutoff)
  if returns.units_to_date(traded_names(catalog, sales), sales, period.last_month) returns own
      and returns.units_to_date(
        traded_names(catalog, others),
        others,
        period.last_month,
      ) returns theirs
      and as_sales(fee_table.market, own) returns plain
      and as_sales(fee_table.market, theirs) returns other_plain {
    traded_rows_suffice(own, catalog, sales, period.last_month)
    traded_rows_suffice(theirs, catalog, others, period.last_month)
    prove are_sales_to_date(plain, fee_table.market, catalog, sales, period.last_month)
    prove are_sales_to_date(other_plain, fee_table.market, catalog, others, period.last_month)
    prove plain.map(sale => sale.product) == other_plain.map(sale => sale.product)
    prove identical(plain, other_plain)
  }
}

// A product that wasn't traded has nothing to date, so it needs no row.
proof fn traded_rows_suffice(
  products: [ProductUnits],
  catalog: Catalog,
  sales: [DatedSale],
  last_month: Int,
) {
  require products.map(row => row.product) == traded_names(catalog, sales)
  require every row in products { returns.is_to_date(row, sales, last_month) }

  claim has_units_to_date(products, catalog, sales, last_month)
  claim products.filter(row => row.units > 0).map(row => row.product)
    == catalog.keys().filter(name => returns.net_units(sales, name, last_month) > 0)

  prove every name: Text {
    has_sale_or_return(name, sales) or returns.net_units(sales, name, last_month) == 0
  }

  prove traded_names(catalog, sales).all_distinct(name => name)
  prove products.all_distinct(row => row.product)
  prove every name: Text {
    (any row in products { row.product == name })
      == (catalog.has(name) and has_sale_or_return(name, sales))
  }

  prove products.filter(row => row.units > 0).map(row => row.product)
    == traded_names(catalog, sales).filter(name => returns.net_units(sales, name, last_month) > 0)

  just_traded_have_units(catalog.keys(), sales, last_month)
}

proof fn just_traded_have_units(names: [Text], sales: [DatedSale], last_month: Int) {
  require every name: Text {
    has_sale_or_return(name, sales) or returns.net_units(sales, name, last_month) == 0
  }

  claim names
      .filter(name => has_sale_or_return(name, sales))
      .filter(name => returns.net_units(sales, name, last_month) > 0)
    == names.filter(name => returns.net_units(sales, name, last_month) > 0)
}
