// Bonded material: a market's threshold, and which rules take a composite.
import fees { Catalog, Condition, Declaration }
import server/scenarios { run_command }
import ../main {
  arguments, declared, example_catalog, filed_quarterly, northland, owed, period_totals, refused,
  rule, run_on, with_rules, with_tool, write_catalog, write_dated_sales, write_sales, write_table,
  year_arguments,
}

pub const reused = "reusable transport packaging"

// The speaker's pallet is bonded to steel, which makes it a composite in Northland.
pub fn bonded_catalog(is_reusable: Bool = true) -> Catalog {
  var catalog = example_catalog()
  if edit catalog["speaker"].shipping[1].items[0] is :packaging(pallet) {
    pallet.materials = Map.of_pairs([("wood", fees.Weight(20_000)), ("steel", fees.Weight(2000))])
    if not is_reusable { pallet.features = Set() }
  }

  catalog
}

fn composites(market: Declaration) -> List<Text> {
  market.lines
    .filter(line => line.category == "composites")
    .map(line => "{line.grams} {line.pieces} {line.fee}")
}

fn write_remote_on_pallet(take catalog: Catalog) {
  catalog["remote"].shipping.push(catalog["speaker"].shipping[1])
  write_catalog(catalog)
}

test "a threshold that's written as a fraction is refused, even with no sales" with scenarios {
  var north = northland()
  with_tool(() => {
    for (percent, shown) in [(fees.Threshold(0.01), "0.01"), (0.95, "0.95"), (1, "1")] {
      north.bonded.threshold_percent = percent
      write_table(north)
      refusal = refused(
        "market Northland: threshold_percent is {shown}, which looks like a fraction, "
          + "but 95% is written 95"
      )

      for rows in ["Northland,speaker,12000,2026-01", ""] {
        write_dated_sales(rows)
        expect run_on("north") == refusal and run_command("{year_arguments} north") == refusal
      }
    }
  })
}

test "a threshold of 0, or above 1, is a percentage" with scenarios {
  var north = northland()
  with_tool(() => {
    write_sales("Northland,speaker,12000")
    for percent in [fees.Threshold(0), 1.01] {
      north.bonded.threshold_percent = percent
      write_table(north)
      expect owed("north") == [2769.08]
    }
  })
}

test "an exemption for packaging covers a composite, which is still shown as one" with scenarios {
  with_tool(() => {
    write_catalog(bonded_catalog())
    expect owed("north south") == [2970.76, 49_592]
    north = declared("north south")[0]
    expect north.exemptions.has(fees.Exemption { reason: reused, grams: 550_000 })
    expect composites(north) == ["120000.000 12000.000000 132.000"]

    printed = run_command("{arguments} --explain").stdout
    [row] = printed.lines().filter(line => line.contains("exempt: {reused}"))
      else panic("the pallet is listed once")
    expect row.contains("composite, wood, transport level, 22000 g")
  })
}

test "a composite is charged unless its own level and features are exempt" with scenarios {
  var grouped = bonded_catalog()
  grouped["speaker"].shipping[1].level = :grouped

  with_tool(() => {
    for catalog in [bonded_catalog(is_reusable: false), grouped] {
      write_catalog(catalog)
      north = declared("north south")[0]
      expect north.total == 3575.76 and composites(north) == ["670000.000 12025.000000 737.000"]
    }
  })
}

test "an exemption's limit applies to a composite's whole weight" with scenarios {
  var north = northland()
  with_tool(() => {
    write_catalog(bonded_catalog())
    north.rules[0].when.up_to_grams = 22000
    write_table(north)
    expect owed("north south") == [2970.76, 49_592]

    north.rules[0].when.up_to_grams = 21999.999
    write_table(north)
    expect owed("north south") == [3575.76, 49_592]
  })
}

test "an exemption for wood covers a bonded pallet only if it meets the threshold" with scenarios {
  var north = northland()
  north.rules[0].when.kind = "wood"
  with_tool(() => {
    write_catalog(bonded_catalog())
    write_table(north)
    expect owed("north south") == [3575.76, 49_592]

    north.bonded.threshold_percent = 90
    write_table(north)
    expect owed("north south") == [2970.76, 49_592]
  })
}

test "a rule for composites that comes before the exemption decides" with scenarios {
  charge = rule(Condition { what: :composite, level: :transport }, "composites")
  with_tool(() => {
    write_catalog(bonded_catalog())
    write_table(with_rules(northland(), 1, [charge]))
    expect owed("north south") == [3575.76, 49_592]
  })
}

test "a category for packaging never takes a composite" with scenarios {
  var north = northland()
  north.rules[0].then = :category("plastic")

  with_tool(() => {
    write_catalog(bonded_catalog())
    write_table(north)
    market = declared("north south")[0]
    expect market.total == 3575.76 and composites(market) == ["670000.000 12025.000000 737.000"]
  })
}

test "with no rule for composites, one is refused unless it's exempt" with scenarios {
  var north = northland()
  _ = north.rules.remove(3)

  with_tool(() => {
    write_table(north)
    write_sales("Northland,remote,2500")
    write_remote_on_pallet(bonded_catalog())
    market = declared("north")[0]
    expect market.total == 1146.70
    expect market.exemptions == [fees.Exemption { reason: reused, grams: 27_500 }]

    write_remote_on_pallet(bonded_catalog(is_reusable: false))
    expect run_on("north") == refused(
      "market Northland: no rule covers pallet in remote (composite, wood, transport level, 22000 g)"
    )
  })
}

test "an exempt composite is filed, and doesn't count toward a small producer's limit"
    with scenarios {
  var north = northland()
  north.schemes["PackLoop"].free_up_to_kg = 2500
  with_tool(() => {
    write_catalog(bonded_catalog())
    year =
      filed_quarterly("Northland,speaker,12000,2026-01\nNorthland,speaker,-3000,2026-05", north)
    expect period_totals(year) == [1860, -465, 0, 352] and year.declaration.total == 1747
    expect year.filings[0].exemptions.has(fees.Exemption { reason: reused, grams: 550_000 })
    expect year.filings[1].exemptions.has(fees.Exemption { reason: reused, grams: -137_500 })
  })
}
