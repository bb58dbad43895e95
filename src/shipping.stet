// Works out how much of a product, and of its shipping cartons, goes with the units that were sold.
import big
import ./amounts { Grams, TooLarge }
import ./division
import ./goods
import ./portions { Portion }
import ./products { Carton, Count, Item, Level, Product }
import ./tables { FeeTable, Subject }

pub type Pieces = Decimal(6)
pub type Units = Int where it >= 0, "can't be negative"

// How much of one portion went to the market.
pub data Share { path: Text, subject: Subject, grams: Grams, pieces: Pieces }

// `amount * units / shared_by`, to the nearest whole number.
spec fn pro_rata(amount: Int, units: Int, shared_by: Int) -> Int {
  if shared_by < 1 { 0 } else { (2 * amount * units + shared_by).floor_div(2 * shared_by) }
}

// How many units the outermost of these cartons holds.
spec fn units_within(cartons: [Carton]) -> Int {
  claim result >= 1

  last = cartons.last() else return 1
  units_within(cartons[..cartons.size - 1]) * last.holds
}

spec fn gross(items: [Item]) -> Int { items.sum(item => products.gross_milligrams(item)) }

spec fn carton_milligrams(cartons: [Carton], units: Int) -> Int {
  claim if units == 0 { result == 0 }

  last = cartons.last() else return 0
  carton_milligrams(cartons[..cartons.size - 1], units)
    + pro_rata(gross(last.items), units, units_within(cartons))
}

// What the units weigh, with their share of each carton. No fee table has a say in this.
pub spec fn shipped_milligrams(product: Product, units: Int) -> Int {
  units * gross(product.items) + carton_milligrams(product.shipping, units)
}

// Whether these are the shares of the unit's own items, and then those of each carton in turn. No
// device or battery comes from a carton.
pub spec fn are_shares_of(
  found: [Share],
  items: [Item],
  cartons: [Carton],
  units: Int,
  fee_table: FeeTable,
) -> Bool {
  decreases cartons.size

  last = cartons.last() else return is_layer(found, items, :sales, units, 1, fee_table)
  any cut in 0..=found.size {
    are_shares_of(found[..cut], items, cartons[..cartons.size - 1], units, fee_table)
      and is_layer(found[cut..], last.items, last.level, units, units_within(cartons), fee_table)
      and every share in found[cut..] { share.subject.what is not :device | :battery }
  }
}

// Whether there's one fair share for each portion that the table divides the items into.
spec fn is_layer(
  found: [Share],
  items: [Item],
  level: Level,
  units: Int,
  shared_by: Int,
  fee_table: FeeTable,
) -> Bool {
  found.sum(share => share.grams.units) == pro_rata(gross(items), units, shared_by)
    and any layer: List<Portion> {
      division.is_divided(layer, products.parts_of(items, "", 1), level, fee_table)
        and found.size == layer.size
        and every at in 0..layer.size { is_fair(found[at], layer[at], units, shared_by) }
    }
}

pub fn shares(product: Product, units: Units, fee_table: FeeTable) -> List<Share> {
  proved require every carton in product.shipping { goods.are_absent(carton.items) }

  claim if succeeds {
    result.sum(share => share.grams.units) == shipped_milligrams(product, units)
  }

  claim if succeeds {
    are_shares_of(result, product.items, product.shipping, units, fee_table)
  }

  claim if succeeds {
    every share in result { share.grams >= 0 and share.pieces >= 0 }
  }

  var found = layer_shares(product.items, :sales, units, 1, fee_table)
  var shared_by: Count = 1
  for at, carton in product.shipping {
    invariant shared_by == units_within(product.shipping[..at])
    invariant found.sum(share => share.grams.units)
      == units * gross(product.items) + carton_milligrams(product.shipping[..at], units)
    invariant are_shares_of(found, product.items, product.shipping[..at], units, fee_table)

    shared_by = amounts.multiply(shared_by, carton.holds)
    spec before = found
    found.append(layer_shares(carton.items, carton.level, units, shared_by, fee_table))
    prove is_layer(found[before.size..], carton.items, carton.level, units, shared_by, fee_table)
  }

  found
}

fn layer_shares(
  items: [Item],
  level: Level,
  units: Units,
  shared_by: Count,
  fee_table: FeeTable,
) -> List<Share> {
  claim if succeeds { is_layer(result, items, level, units, shared_by, fee_table) }
  claim if succeeds and goods.are_absent(items) {
    every share in result { share.subject.what is not :device | :battery }
  }

  claim if succeeds {
    every share in result { share.grams >= 0 and share.pieces >= 0 }
  }

  apportion(portions.divide(items, level, fee_table), units, shared_by)
}

// Returns what `units` carry of a layer that's shared by `shared_by` of them.
fn apportion(layer: [Portion], units: Units, shared_by: Count) -> List<Share> {
  claim if succeeds {
    result.sum(share => share.grams.units)
      == pro_rata(layer.sum(portion => portions.milligrams(portion)), units, shared_by)
  }

  // Each share is less than a milligram from the exact one, and has its pieces to six places.
  claim if succeeds {
    result.size == layer.size
      and every at in 0..layer.size { is_fair(result[at], layer[at], units, shared_by) }
  }

  claim if succeeds {
    every share in result { share.grams >= 0 and share.pieces >= 0 }
  }

  // Rounding the running total, and not each share, keeps the errors from adding up. So the total
  // is the same however a market divides the layer.
  var found = List<Share>(), weight = Grams(0), given = Grams(0)
  for at, portion in layer {
    invariant weight.units == layer[..at].sum(done => portions.milligrams(done))
    invariant given.units == pro_rata(weight.units, units, shared_by)

    weight = amounts.add(weight, amounts.scale(portion.subject.grams_each, portion.count))
    due = share_of(weight, units, shared_by)
    share = Share {
      path: portion.path,
      subject: portion.subject,
      grams: due - given,
      pieces: pieces_of(portion, units, shared_by),
    }

    prove is_fair(share, portion, units, shared_by) by {
      rounded_totals_differ_fairly(weight.units, portions.milligrams(portion), units, shared_by)
    }

    found.push(share)
    given = due
  }

  found
}

spec fn millionths(portion: Portion, units: Int, shared_by: Int) -> Int {
  piece = portion.piece
  pro_rata(1_000_000 * portion.count * piece.numerator, units, shared_by * piece.denominator)
}

spec fn is_fair(share: Share, portion: Portion, units: Int, shared_by: Int) -> Bool {
  identical(share.subject, portion.subject)
    and share.path == portion.path
    and share.pieces.units == millionths(portion, units, shared_by)
    and -shared_by
      < share.grams.units * shared_by - portions.milligrams(portion) * units
      < shared_by
}

fn share_of(weight: Grams, units: Units, shared_by: Count) -> Grams {
  require weight >= 0
  claim if succeeds { result.units == pro_rata(weight.units, units, shared_by) }

  weight.mul_div(units, shared_by, :half_up) else fail TooLarge {}
}

fn pieces_of(portion: Portion, units: Units, shared_by: Count) -> Pieces {
  claim if succeeds { result.units == millionths(portion, units, shared_by) }

  dividend = big.Integer.from_int(1_000_000)
    .mul_int(portion.count)
    .mul_int(portion.piece.numerator)
    .mul_int(units)
  divisor = big.Integer.from_int(shared_by).mul_int(portion.piece.denominator)
  Pieces.units(amounts.rounded_quotient(dividend, divisor))
}

// What an amount adds to a rounded total is less than 1 from its exact share.
proof fn rounded_totals_differ_fairly(total: Int, amount: Int, units: Int, shared_by: Int) {
  require shared_by >= 1

  spec added = pro_rata(total, units, shared_by) - pro_rata(total - amount, units, shared_by)
  claim -shared_by < added * shared_by - amount * units < shared_by
}
