// Finds goods, which are devices and batteries, in a product's shipping layers.
import ./products { Carton, Item, Unpacked }

// A shipping layer has a device or a battery, which would be declared on top of the units sold.
pub data GoodsInShipping { product: Text, path: Text }

spec fn are_not_goods(parts: [Unpacked]) -> Bool {
  every part in parts { part.item is :packaging(_) | :other(_) }
}

pub spec fn are_absent(items: [Item]) -> Bool { are_not_goods(products.parts_of(items, "", 1)) }

// The path of each device and battery that's in an item, or is the item itself.
spec fn paths_of(item: Item) -> List<Text> {
  match item {
    :packaging(packaging) =>
      packaging.contents.flat_map(inner => paths_of(inner)).map(path => packaging.name + "/" + path)
    :device(device) => [device.name]
    :battery(battery) => [battery.name]
    :other(_) => []
  }
}

spec fn paths_among(items: [Item]) -> List<Text> { items.flat_map(item => paths_of(item)) }

pub spec fn paths_in(cartons: [Carton]) -> List<Text> {
  cartons.flat_map(carton => paths_among(carton.items))
}

// Returns the path of the first device or battery in these layers.
pub fn first_in(cartons: [Carton]) -> Text? {
  claim result == paths_in(cartons).first()
  claim (result is none) == every carton in cartons { are_absent(carton.items) }

  for carton in cartons {
    proof just_goods_have_paths(carton.items, "", 1)
    if first_among(carton.items) is some(path) { return path }
  }

  none
}

// Packaging whose contents are being searched, and the items that are listed after it.
type Opened { name: Str, after: [Item] }

// This doesn't recurse, or call `products.unpack`, so that no depth or count can keep it from
// reaching the goods.
fn first_among(items: [Item]) -> Text? {
  claim result == paths_among(items).first()

  var left = items, around = List<Opened>()
  loop {
    invariant paths_left(paths_among(left), around) == paths_among(items)
    decreases left.sum(item => steps(item))
      + around.sum(opened => 1 + opened.after.sum(item => steps(item)))

    if left.is_empty() {
      closed = try around.pop()
      left = closed.after
      continue
    }

    item = left[0]
    prove paths_among(left) == paths_of(item) + paths_among(left[1..])
    match item {
      :device(_) | :battery(_) => {
        proof innermost_comes_first(paths_among(left), around)
        return around.map(opened => "{opened.name}/").join("") + item.name()
      }
      :packaging(packaging) => {
        around.push(Opened { name: packaging.name, after: left[1..] })
        left = packaging.contents
      }
      :other(_) => left = left[1..]
    }
  }
}

// The paths that the search has yet to reach, given those inside the innermost packaging.
spec fn paths_left(inner: [Text], around: [Opened]) -> List<Text> {
  decreases around.size

  last = around.last() else return inner
  paths_left(
    inner.map(path => last.name + "/" + path) + paths_among(last.after),
    around[..around.size - 1],
  )
}

// How many turns of the search's loop an item takes.
spec fn steps(item: Item) -> Int {
  claim result >= 1

  if item is :packaging(packaging) { 2 + packaging.contents.sum(inner => steps(inner)) } else { 1 }
}

proof fn innermost_comes_first(inner: [Text], around: [Opened]) {
  require not inner.is_empty()
  decreases around.size
  claim paths_left(inner, around).first()
    == around.map(opened => "{opened.name}/").join("") + inner[0]

  if around.last() is some(last) {
    innermost_comes_first(
      inner.map(path => last.name + "/" + path) + paths_among(last.after),
      around[..around.size - 1],
    )
  }
}

proof fn just_goods_have_paths(items: [Item], prefix: Text, copies: Int) {
  claim paths_among(items).is_empty() == are_not_goods(products.parts_of(items, prefix, copies))

  prove every item in items {
    paths_of(item).is_empty() == are_not_goods(products.with_contents(item, prefix, copies))
  } by {
    if item is :packaging(packaging) {
      just_goods_have_paths(
        packaging.contents,
        prefix + packaging.name + "/",
        copies * packaging.count,
      )
    }
  }
}
