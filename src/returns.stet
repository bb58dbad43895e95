// Nets one market's returns against its sales, from January to the end of a month.
import csv
import json { Json }
import time { Month, YearMonth }
import ./amounts { TooLarge }
import ./shipping { Units }

// Negative units are returns.
pub data DatedSale is csv.Csv { market: Text, product: Text, units: Int, month: YearMonth }

// `uncredited_returns` are those that outnumber the sales so far.
pub data ProductUnits is Json { product: Text, units: Int, uncredited_returns: Units }

pub spec fn net_units(sales: [DatedSale], product: Text, last_month: Int) -> Int {
  sales.sum(sale => if sale.product == product and sale.month.month <= last_month {
    sale.units
  } else {
    0
  })
}

pub spec fn is_to_date(row: ProductUnits, sales: [DatedSale], last_month: Int) -> Bool {
  net = net_units(sales, row.product, last_month)
  row.units == max(net, 0) and row.uncredited_returns == max(-net, 0)
}

pub spec fn up_to(sales: [DatedSale], last_month: Int) -> List<DatedSale> {
  sales.filter(sale => sale.month.month <= last_month)
}

// Returns a row for each of these products, in the same order.
pub fn units_to_date(
  products: [Text],
  sales: [DatedSale],
  last_month: Month,
) -> List<ProductUnits> {
  claim if succeeds { result.map(row => row.product) == products }
  claim if succeeds {
    every row in result { is_to_date(row, sales, last_month) }
  }

  // The sums are wide, so that the order of the rows can't decide whether one is too large.
  var sums = Map<Text, i128>()
  for at, sale in sales {
    invariant every name: Text {
      (sums.get(name) else 0) == net_units(sales[..at], name, last_month)
    }

    invariant every name: Text { -(at << 63) <= (sums.get(name) else 0) <= at << 63 }

    if sale.units != 0 and sale.month.month <= last_month {
      sums.get_or_insert(sale.product, 0) += sale.units
    }
  }

  var found = List<ProductUnits>()
  for product in products {
    invariant every row in found { is_to_date(row, sales, last_month) }

    net = sums.get(product) else 0
    found.push(ProductUnits {
      product,
      units: Int.of(max(net, 0)) else fail TooLarge {},
      uncredited_returns: Int.of(max(-net, 0)) else fail TooLarge {},
    })
  }

  found
}

pub proof fn same_net_units(
  sales: [DatedSale],
  others: [DatedSale],
  last_month: Month,
  cutoff: Int,
) {
  require last_month <= cutoff and up_to(sales, cutoff) == up_to(others, cutoff)

  claim every name: Text {
    net_units(sales, name, last_month) == net_units(others, name, last_month)
  }

  // Each list nets to the same units as the rows that the two share.
  later_rows_add_nothing(sales, last_month, cutoff)
  later_rows_add_nothing(others, last_month, cutoff)  // The same holds of the other.
}

proof fn later_rows_add_nothing(sales: [DatedSale], last_month: Int, cutoff: Int) {
  require last_month <= cutoff
  claim every name: Text {
    net_units(sales, name, last_month) == net_units(up_to(sales, cutoff), name, last_month)
  }
}
