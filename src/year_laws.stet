// The rules about a year that compare two calls.
part of years

// The year's declaration is what a plain run on its final units to date gives, however often
// it's filed.
pub proof fn ends_as_a_plain_run(
  fee_table: FeeTable,
  catalog: Catalog,
  sales: [DatedSale],
  year: Year,
  filing: periods.Frequency,
  plain: [Sale],
) {
  require are_sales_to_date(plain, fee_table.market, catalog, sales, 12)

  claim if file(FeeTable { ..fee_table, filing }, catalog, sales, year) returns filed
      and declaration.declare(fee_table, catalog, plain) returns declared {
    identical(filed.declaration, declared)
  }

  if file(FeeTable { ..fee_table, filing }, catalog, sales, year) returns _
      and periods.of_year(year, filing).last() is some(last) {
    december_is_plain(fee_table, catalog, sales, filing, last, plain)
  }
}

proof fn december_is_plain(
  fee_table: FeeTable,
  catalog: Catalog,
  sales: [DatedSale],
  filing: periods.Frequency,
  last: Period,
  plain: [Sale],
) {
  require tables.is_usable(fee_table)
  require last.last_month == 12 and are_sales_to_date(plain, fee_table.market, catalog, sales, 12)

  claim if year_to_date(FeeTable { ..fee_table, filing }, catalog, sales, last) returns to_date
      and declaration.declare(fee_table, catalog, plain) returns declared {
    identical(to_date.declaration, declared)
  }

  if returns.units_to_date(catalog.keys(), sales, 12) returns products
      and as_sales(fee_table.market, products) returns own {
    prove are_sales_to_date(own, fee_table.market, catalog, sales, 12)
  }
}

// If two lists have the same rows up to a period's end, its filing has the same figures for both.
pub proof fn ignores_later_rows(
  fee_table: FeeTable,
  catalog: Catalog,
  sales: [DatedSale],
  others: [DatedSale],
  year: Year,
  at: Int,
) {
  spec calendar = periods.of_year(year, fee_table.filing)

  require 0 <= at < calendar.size
  require returns.up_to(sales, calendar[at].last_month)
    == returns.up_to(others, calendar[at].last_month)

  claim if file(fee_table, catalog, sales, year) returns one
      and file(fee_table, catalog, others, year) returns other {
    have_same_figures(one.filings[at], other.filings[at])
  }

  if file(fee_table, catalog, sales, year) returns one
      and file(fee_table, catalog, others, year) returns other {
    prove every done in 0..=at { agree(one.filings[..done + 1], other.filings[..done + 1]) } by {
      same_to_date(fee_table, catalog, sales, others, calendar[done], calendar[at].last_month)
    }

    same_last_filing(one.filings, other.filings, at)
  }
}

spec fn have_same_figures(one: Filing, other: Filing) -> Bool { reach([one], other) }

// Whether both lists of filings reach the same year to date.
spec fn agree(one: [Filing], other: [Filing]) -> Bool {
  any to_date: Filing { reach(one, to_date) and reach(other, to_date) }
}

proof fn same_last_filing(one: [Filing], other: [Filing], at: Int) {
  require 0 <= at < min(one.size, other.size)
  require agree(one[..at + 1], other[..at + 1])
  require if at > 0 { agree(one[..at], other[..at]) }

  claim have_same_figures(one[at], other[at])
}

proof fn same_to_date(
  fee_table: FeeTable,
  catalog: Catalog,
  sales: [DatedSale],
  others: [DatedSale],
  period: Period,
  cutoff: Int,
) {
  require tables.is_usable(fee_table)
  require period.last_month <= cutoff
    and returns.up_to(sales, cutoff) == returns.up_to(others, cutoff)

  claim if year_to_date(fee_table, catalog, sales, period) returns one
      and year_to_date(fee_table, catalog, others, period) returns other {
    identical(one.figures, other.figures)
  } by {
    returns.same_units_to_date(catalog.keys(), sales, others, period.last_month, cutoff)
  }
}
