// What a plain run prints.
import fees { Declaration, FeeTable }
import json
import server/scenarios { CommandResult, run_command }
import ../main {
  arguments, declared, example_catalog, explained, northland, run_on, with_tool, write_catalog,
  write_edited, write_sales, write_table,
}

// These were worked out by hand.
test "the example's declarations" with scenarios {
  with_tool(() => {
    [north, south] = json.decode<List<Declaration>>(run_command("{arguments} --json").stdout)
      else panic("there are two tables")
    expect north.lines.map(line => "{line.category} {line.grams} {line.fee}") == [
      "large cells 1080000.000 864.000",
      "small cells 57500.000 60.000",
      "composites 120000.000 132.000",
      "paper 650000.000 122.850",
      "paper 1530500.000 321.410",
      "plastic 20000.000 19.000",
      "plastic 216000.000 307.800",
      "small equipment 5555000.000 1067.700",
    ]
    expect north.total == 2970.76  // CellBack's 924.00 is raised to its minimum.
    expect south.total == 49_592   // 45,000 + 140 kg at 22 + 24 kg at 63.
  })
}

test "the report, with and without the audit trail" with scenarios {
  with_tool(() => {
    expect run_command("{arguments} --explain") == CommandResult { stdout: explained }
    expect not run_command(arguments).stdout.contains("Counted as")
  })
}

test "a market with no sales gets a nil declaration" with scenarios {
  with_tool(() => {
    write_sales("")
    expect run_command(arguments).stdout == "Northland: 0.00 EUR due\n\n\nSouthland: 0 JPY due\n"
  })
}

test "a product with no items owes nothing, and is listed with its units" with scenarios {
  var catalog = example_catalog()
  catalog["card"] = fees.Product { items: [] }

  with_tool(() => {
    write_catalog(catalog)
    write_sales("Northland,card,10")
    expect run_command("--products products --sales sales north").stdout == """
      Northland: 0.00 EUR due

      Product  Units  Fee per unit
      card        10      0.000000

      """
  })
}

test "products are listed in the catalog's order, whatever the order of the rows" with scenarios {
  with_tool(() => {
    write_sales("Northland,remote,2500\nNorthland,speaker,12000")
    north = declared("north")[0]
    expect north.total == 2970.76
    expect north.unit_fees.map(row => row.product) == ["speaker", "remote"]

    printed = run_on("north")
    expect run_on("--explain north") == printed

    write_sales("Northland,speaker,12000\nNorthland,remote,2500")
    expect run_on("north") == printed
  })
}

test "a battery's unused feature is listed only if it's taken out of its device" with scenarios {
  var catalog = example_catalog()
  if edit catalog["speaker"].items[0] is :packaging(box)
      and edit box.contents[1] is :packaging(pouch)
      and edit pouch.contents[0] is :device(speaker) {
    glued = fees.Battery { ..speaker.batteries[0], features: Set<Text>.of(["glued_in"]) }
    speaker = fees.Device { ..speaker, batteries: [glued] }
  }

  with_tool(() => {
    write_catalog(catalog)
    write_sales("Northland,speaker,12000")
    taken_out = declared("north")[0]
    expect taken_out.total == 2875.88 and taken_out.unused_features == ["glued_in"]

    write_table(FeeTable { ..northland(), built_in_batteries: :with_device })
    left_in = declared("north")[0]
    expect left_in.total == 2027.08 and left_in.unused_features.is_empty()
  })
}

test "a condition that's null counts as left out" with scenarios {
  with_tool(() => {
    write_sales("Northland,speaker,12000")
    write_edited("north", `"feature": "reusable"`, `"feature": null`)
    north = declared("north")[0]
    expect north.total == 2748.28 and north.unused_features == ["reusable"]

    write_edited("north", `, "feature": "reusable"`, "")
    expect declared("north") == [north]
  })
}
