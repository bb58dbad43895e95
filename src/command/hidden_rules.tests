// A table is refused if one earlier rule takes all that a later one could match.
import fees { Condition, Rule }
import server/scenarios { run_command }
import ./bonded_material { bonded_catalog, reused }
import ../main {
  arguments, declared, northland, owed, refused, rule, southland, with_rules, with_tool,
  write_catalog, write_sales, write_table,
}

fn band(limit: fees.Weight) -> Rule {
  rule(Condition { what: :battery, up_to_grams: limit }, "small cells")
}

fn batteries_at(level: fees.Level) -> Rule {
  rule(Condition { what: :battery, level }, "large cells")
}

test "weight bands that are listed heaviest first are refused, even with no sales" with scenarios {
  var north = northland()
  north.rules.swap(4, 5)

  with_tool(() => {
    write_table(north)
    expect run_command(arguments) == refused("market Northland: rule 6 is hidden by rule 5")

    write_sales("")
    expect run_command(arguments) == refused("market Northland: rule 6 is hidden by rule 5")
  })
}

test "a weight band is hidden unless its limit is higher than the one before" with scenarios {
  with_tool(() => {
    for hidden in [band(50), band(49.999)] {
      write_table(with_rules(northland(), 6, [hidden]))
      expect run_command(arguments) == refused("market Northland: rule 6 is hidden by rule 5")
    }

    write_table(with_rules(northland(), 6, [band(50.001)]))
    expect owed("north south") == [2970.76, 49_592]
  })
}

test "an exemption is refused after a wider rule, and applies before it" with scenarios {
  exemption = Rule {
    when: Condition { what: :packaging, kind: "paper", level: :transport },
    then: :exempt("business packaging"),
  }

  with_tool(() => {
    write_table(with_rules(northland(), 9, [exemption]))
    expect run_command(arguments) == refused("market Northland: rule 9 is hidden by rule 2")

    write_table(with_rules(northland(), 1, [exemption]))
    north = declared("north south")[0]
    expect north.total == 2843.71
    expect north.exemptions.has(fees.Exemption { reason: "business packaging", grams: 670_000 })
  })
}

test "a rule for devices that aren't built in hides one for every device" with scenarios {
  var north = northland()
  north.rules[6].when.is_built_in = false
  every_device = rule(Condition { what: :device }, "small equipment")
  with_tool(() => {
    write_table(with_rules(north, 9, [every_device]))
    expect run_command(arguments) == refused("market Northland: rule 9 is hidden by rule 7")
  })
}

test "a rule for goods at the sales level hides what one with no level would" with scenarios {
  with_tool(() => {
    write_table(with_rules(northland(), 5, [batteries_at(:sales)]))
    expect run_command(arguments) == refused("market Northland: rule 6 is hidden by rule 5")

    write_table(with_rules(northland(), 1, [batteries_at(:sales), batteries_at(:transport)]))
    expect run_command(arguments) == refused("market Northland: rule 2 is hidden by rule 1")

    devices = rule(Condition { what: :device, level: :sales }, "small equipment")
    write_table(with_rules(northland(), 1, [devices]))
    expect run_command(arguments) == refused("market Northland: rule 8 is hidden by rule 1")
  })
}

test "a rule for goods at another level is accepted, unless it's hidden" with scenarios {
  with_tool(() => {
    write_table(with_rules(northland(), 5, [batteries_at(:transport)]))
    expect owed("north south") == [2970.76, 49_592]

    write_table(with_rules(northland(), 7, [batteries_at(:transport)]))
    expect run_command(arguments) == refused("market Northland: rule 7 is hidden by rule 6")
  })
}

test "an exemption for packaging hides a later rule for the composites it takes" with scenarios {
  when = Condition { what: :composite, level: :transport, feature: "reusable" }
  with_tool(() => {
    for later in [
      rule(when, "composites"),
      rule(Condition { ..when, kind: "wood" }, "composites"),
      Rule { when, then: :exempt(reused) },
    ] {
      write_table(with_rules(northland(), 2, [later]))
      expect run_command(arguments) == refused("market Northland: rule 2 is hidden by rule 1")
      expect run_command("--year 2026 {arguments}") == run_command(arguments)

      write_table(with_rules(northland(), 1, [later]))
      expect owed("north south") == [2970.76, 49_592]
    }
  })
}

test "a rule for packaging that takes no composite hides no rule for them" with scenarios {
  when = Condition { what: :composite, kind: "wood", level: :transport, feature: "reusable" }
  var for_wood = northland(), charging = northland()
  for_wood.rules[0].when.kind = "wood"
  charging.rules[0].then = :category("plastic")
  with_tool(() => {
    write_catalog(bonded_catalog())
    for north in [for_wood, charging] {
      write_table(with_rules(north, 2, [Rule { when, then: :exempt(reused) }]))
      expect owed("north south") == [2970.76, 49_592]
    }
  })
}

test "a hidden exemption is refused even if it would still take composites" with scenarios {
  all_packaging = rule(Condition { what: :packaging }, "plastic")
  with_tool(() => {
    write_catalog(bonded_catalog())
    write_table(with_rules(northland(), 1, [all_packaging]))
    expect run_command(arguments) == refused("market Northland: rule 2 is hidden by rule 1")
  })
}

test "a rule that only several hide, or that the settings leave idle, is accepted" with scenarios {
  with_tool(() => {
    write_table(with_rules(northland(), 6, [
      rule(Condition { what: :battery, is_built_in: true }, "large cells"),
      rule(Condition { what: :battery, is_built_in: false }, "large cells"),
    ]))
    write_table(with_rules(southland(), 6, [
      rule(Condition { what: :composite }, "other packaging"),
      rule(Condition { what: :battery, is_built_in: true }, "other packaging"),
    ]))
    expect owed("north south") == [2970.76, 49_592]
  })
}
