// What a product is made of. Nothing here depends on a market.
import json { Json }
import ./amounts { Grams }

pub type Weight = Grams where it > 0, "must be more than 0"
pub type Count = Int where it >= 1, "must be at least 1"
pub type Materials = Map<Text, Weight> where not it.is_empty(), "must name a material"

// Labels that a fee table can react to, such as "reusable" or "carbon_black".
pub type Features = Set<Text>

pub data Product is Json {
  items: List<Item>,            // One unit, as it's sold.
  shipping: List<Carton> = [],  // Innermost first.
}

// A layer of shipping packaging, which `holds` that many of the layer before it. The first layer
// holds units. Its items are what it's made of, such as a box and its tape, and never goods.
pub data Carton { holds: Count, level: Level = :transport, items: List<Item> }

pub type Level = sales | grouped | transport

pub type Item = packaging(Packaging) | device(Device) | battery(Battery) | other(Other)

pub Item is Json { tag = :member("type") }

// Packaging that has several materials is bonded, unless they can be separated by hand.
pub data Packaging {
  name: Text,
  count: Count = 1,
  materials: Materials,
  is_separable: Bool = false,
  features: Features = Set(),
  contents: List<Item> = [],  // What each one holds.
}

// `grams` is what the device weighs on a scale, with its built-in batteries.
pub data Device {
  name: Text,
  count: Count = 1,
  kind: Text,
  grams: Weight,
  features: Features = Set(),
  batteries: List<Battery> = [],
} where is_heavier(grams, batteries), "must weigh more than its built-in batteries"

pub data Battery {
  name: Text,
  count: Count = 1,
  chemistry: Text,
  grams: Weight,
  features: Features = Set(),
}

// Anything else in the box, such as a manual.
pub data Other {
  name: Text,
  count: Count = 1,
  kind: Text,
  grams: Weight,
  features: Features = Set(),
}

fn is_heavier(grams: Grams, batteries: [Battery]) -> Bool {
  total = battery_weight(batteries) catch _ { return false }
  grams > total
}

pub fn battery_weight(batteries: [Battery]) -> Grams {
  claim if succeeds {
    result.units == batteries.sum(battery => battery.count * battery.grams.units)
  }

  var total = Grams(0)
  for battery in batteries {
    total = amounts.add(total, amounts.scale(Grams(battery.grams), battery.count))
  }

  total
}

internal fn Item.name(self) -> Str {
  match self {
    :packaging(packaging) => packaging.name
    :device(device) => device.name
    :battery(battery) => battery.name
    :other(other) => other.name
  }
}

fn Item.count(self) -> Count {
  match self {
    :packaging(packaging) => packaging.count
    :device(device) => device.count
    :battery(battery) => battery.count
    :other(other) => other.count
  }
}

pub spec fn total_milligrams(materials: Map<Text, Weight>) -> Int {
  materials.values().sum(grams => grams.units)
}

// What one of an item weighs without its contents. A device's batteries are already in its weight.
pub spec fn own_milligrams(item: Item) -> Int {
  match item {
    :packaging(packaging) => total_milligrams(packaging.materials)
    :device(device) => device.grams.units
    :battery(battery) => battery.grams.units
    :other(other) => other.grams.units
  }
}

// What a scale would show for all of an item, with all that's inside it.
pub spec fn gross_milligrams(item: Item) -> Int {
  match item {
    :packaging(packaging) => packaging.count
      * (own_milligrams(item) + packaging.contents.sum(inner => gross_milligrams(inner)))
    :device(device) => device.count * own_milligrams(item)
    :battery(battery) => battery.count * own_milligrams(item)
    :other(other) => other.count * own_milligrams(item)
  }
}

// An item apart from its contents. `count` takes in the counts of the packaging around it, and
// `path` their names, as in "box/blister/AA cell".
pub data Part { path: Text, count: Count, item: read Item }

// A Part as claims see it, with no limit on its count.
pub spec data Unpacked { path: Text, count: Int, item: Item }

pub spec fn Part.unpacked(self) -> Unpacked { Unpacked { path: @path, count: @count, item: @item } }

// An item, followed by all that's inside it.
pub spec fn with_contents(item: Item, prefix: Text, copies: Int) -> List<Unpacked> {
  match item {
    :packaging(packaging) => {
      outer = Unpacked { path: prefix + packaging.name, count: copies * packaging.count, item }
      [outer]
        + packaging.contents.flat_map(inner => with_contents(inner, outer.path + "/", outer.count))
    }
    :device(device) => [Unpacked { path: prefix + device.name, count: copies * device.count, item }]
    :battery(battery) => [
      Unpacked { path: prefix + battery.name, count: copies * battery.count, item },
    ]
    :other(other) => [Unpacked { path: prefix + other.name, count: copies * other.count, item }]
  }
}

pub spec fn parts_of(items: [Item], prefix: Text, copies: Int) -> List<Unpacked> {
  items.flat_map(item => with_contents(item, prefix, copies))
}

// Takes nested items apart, outermost first.
pub fn unpack(items: [Item], prefix: Str = "", copies: Count = 1) -> List<Part> {
  claim if succeeds {
    result.sum(part => part.count * own_milligrams(part.item))
      == copies * items.sum(item => gross_milligrams(item))
  }

  claim if succeeds {
    identical(result.map(part => part.unpacked()), parts_of(items, prefix, copies))
  }

  var parts = List<Part>()
  for at, item in items {
    invariant parts.sum(part => part.count * own_milligrams(part.item))
      == copies * items[..at].sum(done => gross_milligrams(done))
    invariant identical(parts.map(part => part.unpacked()), parts_of(items[..at], prefix, copies))

    path = "{prefix}{item.name()}"
    count = amounts.multiply(copies, item.count())
    parts.push(Part { path, count, item })
    if item is :packaging(packaging) { parts.append(unpack(packaging.contents, "{path}/", count)) }
  }

  parts
}
