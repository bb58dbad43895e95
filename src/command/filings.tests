// With --year, each period's filing is the year to date less the previous period's.
import fees { Declaration, FeeTable }
import json
import server/scenarios { CommandResult, run_command, write_file }
import ../main {
  arguments, declared, explained, filed, filed_quarterly, northland, period_totals, refused,
  southland, with_tool, write_dated_sales, write_edited, write_sales, write_table, year_arguments,
}

const filed_text: Str = embed "../../example/filed.txt"
const returns_csv: Str = embed "../../example/returns.csv"

fn member_names(node: json.Node) -> Text {
  node.entries().map(member => Text(member.name)).join(" ")
}

test "a table's filing has to be a known one, and changes nothing in a plain run" with scenarios {
  with_tool(() => {
    for filing in fees.Frequency.all {
      write_table(FeeTable { ..northland(), filing })
      expect run_command("{arguments} --explain") == CommandResult { stdout: explained }
    }

    write_edited("north", `"bonded"`, `"filing": "weekly", "bonded"`)
    expect run_command(arguments) == refused("north: filing: must be monthly, quarterly or yearly")
  })
}

test "it's the year to date that's rounded, and not each month" with scenarios {
  with_tool(() => {
    write_table(FeeTable { ..southland(), filing: :monthly })
    write_dated_sales([1, 2, 3].map(month => "Southland,speaker,1,2026-0{month}").join("\n"))
    months = filed("south")[0].filings
    expect months.size == 12
    expect months[..3].map(filing => filing.total) == [50, 49, 50]
    expect months[..3].map(filing => filing.exemptions[0].grams) == [100.416, 100.418, 100.416]
    for month in 4..=11 {
      expect months[month - 1] == fees.Filing { period: "2026-{month.zero_pad(2)}" }
    }

    top_up = fees.Bill { scheme: "Green Ring", fees: 0, top_up: 19_851, due: 19_851 }
    expect months[11] == fees.Filing { period: "2026-12", bills: [top_up], total: 19_851 }
  })
}

test "returns are credited in their own period" with scenarios {
  rows = "Northland,speaker,12000,2026-01\nNorthland,speaker,-3000,2026-05"
  with_tool(() => {
    some_back = filed_quarterly(rows)
    expect period_totals(some_back) == [2739.88, -684.97, 0, 352]
    expect some_back.declaration.total == 2406.91
    second = some_back.filings[1]
    cells = second.lines[0]
    expect cells.category == "large cells" and cells.grams == -270_000
    expect cells.pieces == -3000 and cells.fee == -216
    expect second.exemptions.has(fees.Exemption { reason: "not packaging", grams: -36_000 })

    all_back = filed_quarterly(rows.replace("-3000", "-12000"))
    expect period_totals(all_back) == [2739.88, -2739.88, 0, 0]
    expect all_back.declaration.total == 0 and all_back.declaration.bills.is_empty()
  })
}

test "returns that come before any sale are only credited against later ones" with scenarios {
  with_tool(() => {
    north = filed_quarterly(
      "Northland,remote,2700,2026-08\nNorthland,remote,-200,2026-01\nNorthland,speaker,3000,2026-02"
    )
    expect period_totals(north) == [684.97, 0, 154.88, 724] and north.declaration.total == 1563.85

    products = north.filings.map(
      filing => filing.products
        .map(row => "{row.product} {row.units} {row.uncredited_returns}")
        .join(", ")
    )
    expect products == ["speaker 3000 0, remote 0 200", "remote 0 200", "remote 2500 0", ""]
  })
}

test "a late row, or a changed rate, changes filings that were already sent" with scenarios {
  rows = "Northland,speaker,12000,2026-01\nNorthland,speaker,6000,2026-05"
  var dearer = northland()
  dearer.categories["large cells"].per_kg = 1

  with_tool(() => {
    expect period_totals(filed_quarterly(rows)) == [2739.88, 1369.95, 0, 0]
    expect period_totals(filed_quarterly(rows, dearer)) == [2955.88, 1477.95, 0, 0]

    late = filed_quarterly("{rows}\nNorthland,speaker,3000,2026-03")
    expect period_totals(late) == [3424.85, 1369.94, 0, 0] and late.declaration.total == 4794.79
  })
}

test "the filings are printed in order, and then the year's declaration" with scenarios {
  with_tool(() => {
    write_table(FeeTable { ..northland(), filing: :quarterly })
    write_file("sales", returns_csv)
    expect run_command("{year_arguments} north south") == CommandResult { stdout: filed_text }
  })
}

test "the audit trail is only added to the year's declaration" with scenarios {
  with_tool(() => {
    write_sales("Northland,speaker,9000")
    plain = run_command("--products products --sales sales --explain north").stdout

    write_table(FeeTable { ..northland(), filing: :quarterly })
    write_file("sales", returns_csv)
    title = "Northland, all of 2026"
    expect run_command("{year_arguments} --explain north south").stdout.starts_with(
      filed_text.cut_text(title).0 + plain.replace("Northland", title) + "\n\nSouthland 2026:"
    )
  })
}

test "a year's JSON has each market's filings and declaration" with scenarios {
  with_tool(() => {
    printed = run_command("{year_arguments} --json north south").stdout
    parsed = json.parse(printed)
    market = parsed.root().item(0)
    filing = market.at("filings").item(0)
    expect member_names(market) == "market filings declaration"
    expect member_names(filing) == "period lines exemptions bills total products"
    expect member_names(filing.at("bills").item(0)) == "scheme fees waived top_up due"
    expect member_names(filing.at("products").item(0)) == "product units uncredited_returns"
    expect market.at("declaration").decode<Declaration>() == declared("north south")[0]
  })
}
