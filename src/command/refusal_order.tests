// Which refusal a user sees when the input has several faults.
import fees
import server/scenarios { run_command }
import ./product_slips { catalog_with, pack, refused_goods, refused_pack }
import ../main {
  northland, refused, with_tool, write_catalog, write_dated_sales, write_table, year_arguments,
}

test "the table comes first, then an unknown product, and then a product's slips" with scenarios {
  command = each("--products products --sales sales north", "{year_arguments} north")
  var north = northland(), catalog = catalog_with(pack)
  north.rules.swap(4, 5)
  north.bonded.threshold_percent = 0.95
  spare = fees.Battery { name: "spare", chemistry: "alkaline", grams: 11.5 }
  catalog["speaker"].shipping[0].items.push(:battery(spare))

  with_tool(() => {
    write_table(north)
    write_catalog(catalog)
    write_dated_sales("Northland,speaker,12000,2026-01\nNorthland,radio,1,2026-01")
    expect run_command(command) == refused("market Northland: rule 6 is hidden by rule 5")

    north.rules.swap(4, 5)
    write_table(north)
    expect run_command(command) == refused(
      "market Northland: threshold_percent is 0.95, which looks like a fraction, "
        + "but 95% is written 95"
    )

    write_table(northland())
    expect run_command(command)
      == refused("market Northland: it has sales of radio, which isn't among the products")

    write_dated_sales("Northland,speaker,12000,2026-01")
    expect run_command(command) == refused_goods("Northland", "spare")

    write_catalog(catalog_with(pack))
    expect run_command(command) == refused_pack("Northland")
  })
}
