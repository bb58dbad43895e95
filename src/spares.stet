// Tells a spare battery from a built-in one that's listed again as an item.
import ./products { Item, Unpacked }

// A loose battery has the name and the chemistry of a built-in one, which would be declared twice.
pub data RepeatedBattery { product: Text, path: Text }

spec fn has_built_in(item: Item, name: Text, chemistry: Text) -> Bool {
  item is :device(device)
    and any battery in device.batteries { battery.name == name and battery.chemistry == chemistry }
}

// Whether it's a loose battery with the name and the chemistry of one in any of these devices.
spec fn is_repeat(loose: Unpacked, parts: [Unpacked]) -> Bool {
  loose.item is :battery(battery)
    and any part in parts { has_built_in(part.item, battery.name, battery.chemistry) }
}

pub spec fn has_no_repeat(items: [Item]) -> Bool {
  parts = products.parts_of(items, "", 1)
  every part in parts { not is_repeat(part, parts) }
}

pub spec fn is_first_repeat(path: Text, items: [Item]) -> Bool {
  parts = products.parts_of(items, "", 1)
  any at, part in parts {
    part.path == path
      and is_repeat(part, parts)
      and every earlier in parts[..at] { not is_repeat(earlier, parts) }
  }
}

// Returns the path of the first loose battery that repeats a built-in one.
pub fn first_repeat(items: [Item]) -> Text? {
  claim if succeeds and result is none { has_no_repeat(items) }
  claim if succeeds and result is some(path) { is_first_repeat(path, items) }

  parts = products.unpack(items)
  spec unpacked = parts.map(part => part.unpacked())
  var built_in = Set<(Text, Text)>()
  for at, part in parts {
    invariant every name: Text, chemistry: Text {
      built_in.has((name, chemistry))
        == any done in unpacked[..at] { has_built_in(done.item, name, chemistry) }
    }

    :device(device) = part.item else continue
    built_in.extend(device.batteries.map(battery => (battery.name, battery.chemistry)))
  }

  for at, part in parts {
    invariant every done in unpacked[..at] { not is_repeat(done, unpacked) }

    if part.item is :battery(battery) and built_in.has((battery.name, battery.chemistry)) {
      prove is_repeat(unpacked[at], unpacked)
      return part.path
    }
  }

  none
}
