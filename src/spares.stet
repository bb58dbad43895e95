// Tells a spare battery from a built-in one that's listed again as an item.
import ./products { Item, Unpacked }

// Whether it's a loose battery with the name and the chemistry of one in any of these devices.
spec fn is_repeat(loose: Unpacked, parts: [Unpacked]) -> Bool {
  loose.item is :battery(battery) and any part in parts {
    part.item is :device(device) and any built_in in device.batteries {
      built_in.name == battery.name and built_in.chemistry == battery.chemistry
    }
  }
}

pub spec fn has_no_repeat(items: [Item]) -> Bool {
  parts = products.parts_of(items, "", 1)
  every part in parts { not is_repeat(part, parts) }
}
