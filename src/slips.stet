// What can be wrong with a product, which is then refused in each market that has units of it.
// A new slip needs a case here, and a `Reason` in fees.stet.
import ./entries { Uncovered }
import ./goods { GoodsInShipping }
import ./products { Product }
import ./spares { RepeatedBattery }
import ./tables { FeeTable }

pub type Slip =
  | uncovered(Uncovered)
  | goods_in_shipping(GoodsInShipping)
  | repeated_battery(RepeatedBattery)

// Fails for the first slip that shows without a table. What's uncovered is found later, as the
// product is assigned.
pub fn check(name: Str, product: Product) {
  claim if succeeds {
    every carton in product.shipping { goods.are_absent(carton.items) }
  }

  claim if succeeds { spares.has_no_repeat(product.items) }

  if goods.first_in(product.shipping) is some(path) {
    fail Slip.goods_in_shipping(GoodsInShipping { product: name, path })
  }

  if spares.first_repeat(product.items) is some(path) {
    fail Slip.repeated_battery(RepeatedBattery { product: name, path })
  }
}

pub spec fn Slip.product(self) -> Text {
  match self {
    :uncovered(gap) => gap.product
    :goods_in_shipping(stray) => stray.product
    :repeated_battery(repeat) => repeat.product
  }
}

// Whether the product really has the slip. Goods or a repeated battery have to be its first.
pub spec fn has_slip(product: Product, slip: Slip, units: Int, fee_table: FeeTable) -> Bool {
  match slip {
    :uncovered(gap) => entries.is_gap(gap, product, units, fee_table)
    :goods_in_shipping(stray) => goods.paths_in(product.shipping).first() == stray.path
    :repeated_battery(repeat) => spares.is_first_repeat(repeat.path, product.items)
  }
}

// Whether the product that the slip names has units, and has that slip.
pub spec fn is_sold_with(
  slip: Slip,
  units: Int,
  fee_table: FeeTable,
  catalog: Map<Text, Product>,
) -> Bool {
  opaque

  product = catalog.get(slip.product()) else return false
  units > 0 and has_slip(product, slip, units, fee_table)
}
