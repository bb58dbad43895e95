// A product that's sold is refused for goods in a shipping layer, or for a repeated battery.
import fees { Catalog, FeeTable }
import server/scenarios { CommandResult, run_command }
import ./market_names { north_with_lithium }
import ../main {
  arguments, declared, example_catalog, filed, northland, owed, period_totals, refused, run_on,
  with_tool, write_catalog, write_dated_sales, write_sales, write_table, year_arguments,
}

pub const pack = fees.Battery { name: "pack", chemistry: "lithium_ion", grams: 90 }

// Puts a loose battery in the speaker's box, as its last item.
pub fn catalog_with(loose: fees.Battery) -> Catalog {
  var catalog = example_catalog()
  if edit catalog["speaker"].items[0] is :packaging(box) { box.contents.push(:battery(loose)) }
  catalog
}

pub fn refused_goods(market: Str, path: Str) -> CommandResult {
  refused(
    "market {market}: a shipping layer of speaker has a device or a battery at {path}, "
      + "but goods belong in the product's own items"
  )
}

pub fn refused_pack(market: Str) -> CommandResult {
  refused(
    "market {market}: speaker has a battery at box/pack with the name and chemistry of a built-in "
      + "one, but a real spare needs a name of its own"
  )
}

test "units that are listed again in their carton are refused wherever any are sold"
    with scenarios {
  var catalog = example_catalog()
  edit speaker = catalog["speaker"]
  :packaging(box) = speaker.items[0] else panic("the speaker is in a box")
  if edit speaker.shipping[0].items[0] is :packaging(carton) {
    carton.contents = [:packaging(fees.Packaging { ..box, count: 12 })]
  }

  with_tool(() => {
    write_catalog(catalog)
    expect run_command(arguments) == refused_goods("Northland", "carton/box/pouch/speaker")

    write_sales("Southland,speaker,1000")
    expect run_on("south") == refused_goods("Southland", "carton/box/pouch/speaker")
    expect run_on("north south") == refused_goods("Southland", "carton/box/pouch/speaker")

    write_sales("Northland,remote,2500\nNorthland,speaker,0")
    expect owed("north south") == [1146.70, 0]
  })
}

test "a loose battery is refused in any shipping layer, even if it would be exempt" with scenarios {
  var catalog = example_catalog()
  edit layer = catalog["speaker"].shipping[each(0, 1)]
  layer.level = each(fees.Level.all)
  layer.items.push(:battery(fees.Battery { name: "spare", chemistry: "alkaline", grams: 11.5 }))
  var north = northland()
  if each(false, true) { north.rules[4].then = :exempt("too small") }

  with_tool(() => {
    write_catalog(catalog)
    write_table(north)
    write_sales("Northland,speaker,12000\nNorthland,remote,2500")
    expect run_on("north") == refused_goods("Northland", "spare")
  })
}

test "a built-in battery that's listed again in a carton is refused as goods" with scenarios {
  var catalog = example_catalog()
  catalog["speaker"].shipping[0].items.push(:battery(pack))
  with_tool(() => {
    write_catalog(catalog)
    expect run_command(arguments) == refused_goods("Northland", "pack")
  })
}

test "a leaflet in a shipping layer is declared" with scenarios {
  var catalog = example_catalog()
  leaflet = fees.Other { name: "packing list", kind: "leaflet", grams: 10 }
  catalog["speaker"].shipping[0].items.push(:other(leaflet))

  with_tool(() => {
    write_catalog(catalog)
    expect owed("north south") == [2970.76, 49_610]
    exemptions = declared("north south")[0].exemptions
    expect exemptions.has(fees.Exemption { reason: "not packaging", grams: 154_000 })
  })
}

test "a built-in battery that's listed again is refused, whatever the table does with batteries"
    with scenarios {
  with_tool(() => {
    for loose in [pack, fees.Battery { ..pack, grams: 91 }] {
      write_catalog(catalog_with(loose))
      for built_in_batteries in fees.BuiltInBatteries.all {
        write_table(FeeTable { ..northland(), built_in_batteries })
        write_dated_sales("Northland,speaker,12000,2026-01")
        expect run_on("north") == refused_pack("Northland")
        expect run_command("{year_arguments} north") == refused_pack("Northland")
      }
    }

    write_sales("Southland,speaker,1000")  // Southland has no rule for batteries.
    expect run_on("north south") == refused_pack("Southland")
  })
}

test "a spare with its own name or chemistry is declared" with scenarios {
  with_tool(() => {
    write_sales("Northland,speaker,12000")
    write_catalog(catalog_with(fees.Battery { ..pack, name: "spare pack" }))
    expect owed("north") == [3603.88]

    write_catalog(catalog_with(fees.Battery { ..pack, chemistry: "alkaline" }))
    expect owed("north") == [3603.88]
  })
}

test "a repeated battery is found by the chemistries as they were written" with scenarios {
  with_tool(() => {
    write_sales("Northland,speaker,12000")
    write_table(north_with_lithium(asks_for: "lithium"))
    write_catalog(catalog_with(pack))
    expect run_on("north") == refused_pack("Northland")

    write_catalog(catalog_with(fees.Battery { ..pack, chemistry: "lithium" }))
    expect owed("north") == [6195.88]  // Each pack is 2,160.00.
  })
}

test "a battery that's listed again doesn't matter in a product with no units" with scenarios {
  with_tool(() => {
    write_catalog(catalog_with(pack))
    write_dated_sales("Northland,remote,2500,2026-01\nNorthland,speaker,0,2026-01")
    expect owed("north") == [1146.70] and period_totals(filed("north")[0]) == [1146.70]
  })
}

test "a battery that's listed again is refused only if a period ends with units" with scenarios {
  with_tool(() => {
    write_catalog(catalog_with(pack))
    write_dated_sales("Northland,speaker,100,2026-03\nNorthland,speaker,-100,2026-04")
    expect period_totals(filed("north")[0]) == [0]

    write_table(FeeTable { ..northland(), filing: :quarterly })
    expect run_command("{year_arguments} north") == refused_pack("Northland")
  })
}
