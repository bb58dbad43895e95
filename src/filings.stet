// Works out a period's filing, which is the year to date less the previous period's.
import json { Json }
import ./amounts { TooLarge }
import ./returns { ProductUnits }
import ./tables { Adjustment, Money }
import ./totals { Bill, Exemption, Line }

// The figures for one period, which may be negative. A year to date is held in one too.
pub data Filing is Json {
  period: Text,
  lines: List<Line> = [],
  exemptions: List<Exemption> = [],
  bills: List<Bill> = [],
  total: Money = 0,
  products: List<ProductUnits> = [],  // Their uncredited returns are those at the period's end.
}

// A scheme, a category and an adjustment.
pub type LineKey = (Text, Text, Adjustment)

// Names one number in a filing, so that a claim can speak of them all.
pub type Figure =
  | line_weight(LineKey)
  | line_pieces(LineKey)
  | line_fee(LineKey)
  | exempt_weight(reason: Text)
  | fees(scheme: Text)
  | waived(scheme: Text)
  | top_up(scheme: Text)
  | due(scheme: Text)
  | total
  | units(product: Text)

// The figure in its smallest unit, which is 0 if it has no row.
internal spec fn Filing.amount(self, figure: Figure) -> Int {
  @lines.sum(line => line.amount(figure))
    + @exemptions.sum(exemption => exemption.amount(figure))
    + @bills.sum(bill => bill.amount(figure))
    + (if figure is :total { @total.units } else { 0 })
    + (if figure is :units(product) { units_in(@products, product) } else { 0 })
}

pub spec fn units_in(products: [ProductUnits], product: Text) -> Int {
  products.sum(row => if row.product == product { row.units } else { 0 })
}

pub spec fn uncredited(products: [ProductUnits], product: Text) -> Int {
  products.sum(row => if row.product == product { row.uncredited_returns } else { 0 })
}

// A line, an exemption or a bill. A declaration has them in the order of their keys.
trait Row<K> {
  key(self) -> K
  zeroed(self) -> Self
  less(self, other: Self) -> Self fails TooLarge
  spec amount(self, figure: Figure) -> Int
}

Line is Row<LineKey> {
  fn key(self) -> LineKey { (@scheme, @category, @adjustment_percent) }

  fn zeroed(self) -> Line { Line { ..self, grams: 0, pieces: 0, fee: 0 } }

  fn less(self, other: Line) -> Line {
    Line {
      ..self,
      grams: amounts.subtract(@grams, other.grams),
      pieces: amounts.subtract(@pieces, other.pieces),
      fee: amounts.subtract(@fee, other.fee),
    }
  }

  spec fn amount(self, figure: Figure) -> Int {
    own = (@scheme, @category, @adjustment_percent)
    match figure {
      :line_weight(key) if key == own => @grams.units
      :line_pieces(key) if key == own => @pieces.units
      :line_fee(key) if key == own => @fee.units
      else => 0
    }
  }
}

Exemption is Row<Text> {
  fn key(self) -> Text { @reason }

  fn zeroed(self) -> Exemption { Exemption { ..self, grams: 0 } }

  fn less(self, other: Exemption) -> Exemption {
    Exemption { ..self, grams: amounts.subtract(@grams, other.grams) }
  }

  spec fn amount(self, figure: Figure) -> Int {
    if figure == :exempt_weight(@reason) { @grams.units } else { 0 }
  }
}

Bill is Row<Text> {
  fn key(self) -> Text { @scheme }

  fn zeroed(self) -> Bill { Bill { ..self, fees: 0, waived: 0, top_up: 0, due: 0 } }

  fn less(self, other: Bill) -> Bill {
    Bill {
      ..self,
      fees: amounts.subtract(@fees, other.fees),
      waived: amounts.subtract(@waived, other.waived),
      top_up: amounts.subtract(@top_up, other.top_up),
      due: amounts.subtract(@due, other.due),
    }
  }

  spec fn amount(self, figure: Figure) -> Int {
    match figure {
      :fees(scheme) if scheme == @scheme => @fees.units
      :waived(scheme) if scheme == @scheme => @waived.units
      :top_up(scheme) if scheme == @scheme => @top_up.units
      :due(scheme) if scheme == @scheme => @due.units
      else => 0
    }
  }
}

pub spec fn has_distinct_rows(filing: Filing) -> Bool {
  filing.lines.all_distinct(line => (line.scheme, line.category, line.adjustment_percent))
    and filing.exemptions.all_distinct(exemption => exemption.reason)
    and filing.bills.all_distinct(bill => bill.scheme)
}

// Returns what has changed from one year to date to the next.
pub fn difference(now: Filing, before: Filing) -> Filing {
  proved require now.products.map(row => row.product) == before.products.map(row => row.product)
  proved require has_distinct_rows(now)

  claim if succeeds { result.period == now.period }
  claim if succeeds {
    every figure: Figure {
      result.amount(figure) == now.amount(figure) - before.amount(figure)
    }
  }

  claim if succeeds {
    every name: Text {
      uncredited(result.products, name) == uncredited(now.products, name)
    }
  }

  Filing {
    period: now.period,
    lines: changed_rows<LineKey, Line>(now.lines, before.lines),
    exemptions: changed_rows<Text, Exemption>(now.exemptions, before.exemptions),
    bills: changed_rows<Text, Bill>(now.bills, before.bills),
    total: amounts.subtract(now.total, before.total),
    products: changed_products(now.products, before.products),
  }
}

fn changed_rows<K: Key + Ordered + Copy, R: Row<K> + Equal + Copy + Owned>(
  now: [R],
  before: [R],
) -> List<R> {
  proved require now.all_distinct(row => row.key())
  claim if succeeds {
    every figure: Figure {
      result.sum(row => row.amount(figure))
        == now.sum(row => row.amount(figure)) - before.sum(row => row.amount(figure))
    }
  }

  var changes = Map.of(now, row => (row.key(), row))
  prove identical(changes.values(), now)
  for at, earlier in before {
    invariant every key, row in changes { row.key() == key }
    invariant every figure: Figure {
      changes.values().sum(row => row.amount(figure))
        == now.sum(row => row.amount(figure)) - before[..at].sum(row => row.amount(figure))
    }

    // A row that returns have taken out of the year to date is credited in full.
    edit change = changes.get_or_insert(earlier.key(), earlier.zeroed())
    change = change.less(earlier)
  }

  changes.values().filter(row => row != row.zeroed()).sorted_by(row => row.key())
}

fn changed_products(now: [ProductUnits], before: [ProductUnits]) -> List<ProductUnits> {
  proved require now.map(row => row.product) == before.map(row => row.product)
  claim if succeeds {
    every name: Text {
      units_in(result, name) == units_in(now, name) - units_in(before, name)
    }
  }

  claim if succeeds {
    every name: Text { uncredited(result, name) == uncredited(now, name) }
  }

  var changes = List<ProductUnits>()
  for at, row in now {
    invariant every name: Text {
      units_in(changes, name) == units_in(now[..at], name) - units_in(before[..at], name)
    }

    units = row.units.checked_sub(before[at].units) else fail TooLarge {}
    if units != 0 or row.uncredited_returns != 0 { changes.push(ProductUnits { ..row, units }) }
  }

  changes
}
