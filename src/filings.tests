import ./shipping

fn line(category: Str, adjustment_percent: Adjustment, size: Int) -> Line {
  Line {
    scheme: "Loop",
    category,
    adjustment_percent,
    grams: amounts.Grams(size * 10),
    pieces: shipping.Pieces(size),
    fee: Money(size * 2),
  }
}

fn line_changes(now: List<Line>, before: List<Line>) -> List<Line> {
  difference(Filing { period: "now", lines: now }, Filing { period: "before", lines: before }).lines
}

test "a line that has gone is credited in its place, and one that's unchanged is left out" {
  before = [line("glass", 0, 4), line("paper", -10, 3), line("paper", 5, 1), line("wood", 0, 2)]
  now = [line("foil", 0, 7), line("glass", 0, 4), line("paper", 5, 6), line("wood", 0, 1)]
  expect line_changes(now, before)
    == [line("foil", 0, 7), line("paper", -10, -3), line("paper", 5, 5), line("wood", 0, -1)]
}

test "a line is kept if any one of its figures has changed" {
  nothing = line("paper", 0, 0)
  changed =
    each(Line { ..nothing, grams: 1 }, Line { ..nothing, pieces: 1 }, Line { ..nothing, fee: 1 })
  expect line_changes([changed], [nothing]) == [changed]
  expect line_changes([nothing], []).is_empty()
}

fn lamps(units: Int, uncredited_returns: Int) -> Filing {
  Filing { period: "now", products: [ProductUnits { product: "lamp", units, uncredited_returns }] }
}

test "units are a change, and uncredited returns are a balance" {
  expect difference(lamps(0, 2), lamps(5, 0)) == lamps(-5, 2)
  expect difference(lamps(0, 2), lamps(0, 2)) == lamps(0, 2)
  expect difference(lamps(0, 0), lamps(0, 2)).products.is_empty()
}
