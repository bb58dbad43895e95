// Works out how much of a product, and of its shipping cartons, goes with the units that were sold.
import ./amounts { Grams, TooLarge }
import ./portions { Portion }
import ./products { Carton, Count, Item, Product }
import ./tables { FeeTable, Subject }

pub type Pieces = Decimal(6)
pub type Units = Int where it >= 0, "can't be negative"

// How much of one portion went to the market.
pub data Share { path: Text, subject: Subject, grams: Grams, pieces: Pieces }

// `amount * units / shared_by`, to the nearest whole number.
spec fn pro_rata(amount: Int, units: Int, shared_by: Int) -> Int {
  if shared_by < 1 { 0 } else { (2 * amount * units + shared_by).floor_div(2 * shared_by) }
}

// How many units the outermost of these cartons holds.
spec fn units_within(cartons: [Carton]) -> Int {
  claim result >= 1

  last = cartons.last() else return 1
  units_within(cartons[..cartons.size - 1]) * last.holds
}

spec fn gross(items: [Item]) -> Int { items.sum(item => products.gross_milligrams(item)) }

spec fn carton_milligrams(cartons: [Carton], units: Int) -> Int {
  claim if units == 0 { result == 0 }

  last = cartons.last() else return 0
  carton_milligrams(cartons[..cartons.size - 1], units)
    + pro_rata(gross(last.items), units, units_within(cartons))
}

// What the units weigh, with their share of each carton. No fee table has a say in this.
pub spec fn shipped_milligrams(product: Product, units: Int) -> Int {
  units * gross(product.items) + carton_milligrams(product.shipping, units)
}

pub fn shares(product: Product, units: Units, fee_table: FeeTable) -> List<Share> {
  claim if succeeds {
    result.sum(share => share.grams.units) == shipped_milligrams(product, units)
  }

  var found = apportion(portions.divide(product.items, :sales, fee_table), units, 1)
  var shared_by: Count = 1
  for at, carton in product.shipping {
    invariant shared_by == units_within(product.shipping[..at])
    invariant found.sum(share => share.grams.units)
      == units * gross(product.items) + carton_milligrams(product.shipping[..at], units)

    shared_by = amounts.multiply(shared_by, carton.holds)
    found.append(
      apportion(portions.divide(carton.items, carton.level, fee_table), units, shared_by)
    )
  }

  found
}

// Returns what `units` carry of a layer that's shared by `shared_by` of them.
fn apportion(layer: [Portion], units: Units, shared_by: Count) -> List<Share> {
  claim if succeeds {
    result.sum(share => share.grams.units)
      == pro_rata(layer.sum(portion => portions.milligrams(portion)), units, shared_by)
  }

  // Each share is less than a milligram from the exact one.
  claim if succeeds {
    result.size == layer.size
      and every at in 0..layer.size { is_fair(result[at], layer[at], units, shared_by) }
  }

  // Rounding the running total, and not each share, keeps the errors from adding up. So the total
  // is the same however a market divides the layer.
  var found = List<Share>(), weight = Grams(0), given = Grams(0)
  for at, portion in layer {
    invariant weight.units == layer[..at].sum(done => portions.milligrams(done))
    invariant given.units == pro_rata(weight.units, units, shared_by)
    invariant given.units == found.sum(share => share.grams.units)

    weight = amounts.add(weight, amounts.scale(portion.subject.grams_each, portion.count))
    due = share_of(weight, units, shared_by)
    pieces = if portion.is_piece { amounts.multiply(portion.count, units) } else { 0 }
    found.push(Share {
      path: portion.path,
      subject: portion.subject,
      grams: due - given,
      pieces: Pieces.from_ratio(pieces, shared_by, :half_up) else fail TooLarge {},
    })

    given = due
  }

  found
}

spec fn is_fair(share: Share, portion: Portion, units: Int, shared_by: Int) -> Bool {
  share.subject == portion.subject
    and -shared_by
      < share.grams.units * shared_by - portions.milligrams(portion) * units
      < shared_by
}

fn share_of(weight: Grams, units: Units, shared_by: Count) -> Grams {
  require weight >= 0
  claim if succeeds { result.units == pro_rata(weight.units, units, shared_by) }

  weight.mul_div(units, shared_by, :half_up) else fail TooLarge {}
}
