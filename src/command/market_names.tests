// Rules judge everything by the name that `counts_as` gives it.
import fees { Condition, FeeTable }
import server/scenarios { CommandResult, run_command }
import ../main {
  arguments, declared, filed, northland, owed, period_totals, refused, rule, run_on, with_rules,
  with_tool, write_dated_sales, write_sales, write_table, year_arguments,
}

pub fn north_with_lithium(asks_for: Str) -> FeeTable {
  var north = northland()
  north.counts_as["lithium_ion"] = "lithium"
  north.categories["lithium"] = fees.Category { scheme: "CellBack", per_kg: 2 }
  with_rules(north, 5, [rule(Condition { what: :battery, kind: asks_for }, "lithium")])
}

fn refused_name(name: Str) -> CommandResult {
  refused("market Northland: a rule asks for {name}, which counts_as gives another name")
}

test "a table isn't used as if its rule for a renamed material weren't there" with scenarios {
  with_tool(() => {
    pet_rule = rule(Condition { what: :packaging, kind: "pet" }, "composites")
    write_table(with_rules(northland(), 1, [pet_rule]))
    expect run_command(arguments) == refused_name("pet")
  })
}

test "a battery is judged, and shown, under the market's name for its chemistry" with scenarios {
  with_tool(() => {
    write_dated_sales("Northland,speaker,12000,2026-01")
    write_table(north_with_lithium(asks_for: "lithium"))
    expect owed("north") == [4035.88] and period_totals(filed("north")[0]) == [4035.88]
    expect run_command("{arguments} --explain").stdout.contains("battery, lithium, built in, 90 g")

    write_table(north_with_lithium(asks_for: "lithium_ion"))
    expect run_on("north") == refused_name("lithium_ion")
    expect run_command("{year_arguments} north") == refused_name("lithium_ion")
  })
}

test "a device is judged under the market's name for its kind" with scenarios {
  var north = northland()
  north.counts_as["audio"] = "consumer"
  north.categories["consumer"] = fees.Category { scheme: "VoltCycle", per_kg: 0.2 }
  consumer_rule = rule(Condition { what: :device, kind: "consumer" }, "consumer")

  with_tool(() => {
    write_sales("Northland,speaker,12000")
    write_table(with_rules(north, 7, [consumer_rule]))
    expect owed("north") == [2959.88]
  })
}

test "any other item is judged under the market's name for its kind" with scenarios {
  var north = northland()
  north.counts_as["leaflet"] = "print"
  with_tool(() => {
    write_sales("Northland,speaker,12000")
    write_table(north)
    expect run_on("north") == refused_name("leaflet")

    north.rules[7].when.kind = "print"
    write_table(north)
    market = declared("north")[0]
    expect market.total == 2875.88
    expect market.exemptions.has(fees.Exemption { reason: "not packaging", grams: 144_000 })
  })
}
