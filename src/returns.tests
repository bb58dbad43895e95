// Returns the lamp's units and uncredited returns, from rows of a month and units.
fn lamps(rows: [(Month, Int)], last_month: Month) -> (Int, Int) {
  sales = rows.map(((month, units)) => DatedSale {
    market: "north",
    product: "lamp",
    units,
    month: YearMonth { year: 2026, month },
  })

  [radio, lamp] =
    units_to_date(["radio", "lamp"], sales, last_month) else panic("there are two products")
  expect radio == ProductUnits { product: "radio", units: 0, uncredited_returns: 0 }
  (lamp.units, lamp.uncredited_returns)
}

test "returns that outnumber the sales wait for later ones" {
  rows: List<(Month, Int)> = [(8, 27), (1, -5), (12, -30), (4, 3)]
  expect lamps(rows, 3) == (0, 5)
  expect lamps(rows, 4) == (0, 2)
  expect lamps(rows, 11) == (25, 0)
  expect lamps(rows, 12) == (0, 5)
}

test "only the sum has to fit, whatever the order of the rows" {
  most = Int.max_value()
  expect lamps([(1, most), (1, most), (1, -most)], 1) == (most, 0)
  expect lamps([(1, -most), (1, -most), (1, most)], 1) == (0, most)
  expect lamps([(1, most), (1, 1)], 1) fails TooLarge {}
  expect lamps([(1, Int.min_value())], 1) fails TooLarge {}
}
