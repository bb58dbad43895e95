// What a scheme is due, given its minimum and its small-producer limit.
import fees { FeeTable }
import server/scenarios { CommandResult, run_command }
import ../main {
  arguments, explained, filed, filed_quarterly, northland, period_totals, refused, with_tool,
  write_dated_sales, write_edited, write_table,
}

const four_runs = """
  Northland,speaker,3000,2026-03
  Northland,speaker,3000,2026-04
  Northland,speaker,3000,2026-09
  Northland,speaker,3000,2026-12
  """

fn cell_back_bills(year: fees.FiledYear) -> List<fees.Bill> {
  year.filings.flat_map(filing => filing.bills.filter(bill => bill.scheme == "CellBack"))
}

test "a minimum is owed once, in the year's last period" with scenarios {
  with_tool(() => {
    write_table(FeeTable { ..northland(), filing: :quarterly })
    write_dated_sales("{four_runs}\nSouthland,speaker,100,2026-05")
    [north, south] = filed("north south") else panic("there are two tables")
    expect period_totals(north) == [684.97, 684.98, 684.96, 820.97]
    expect north.declaration.total == 2875.88

    top_ups = north.filings.flat_map(
      filing => filing.bills
        .filter(bill => bill.top_up != 0)
        .map(bill => "{filing.period} {bill.scheme} {bill.top_up}")
    )
    expect top_ups == ["2026-Q4 CellBack 136.000"]
    expect south.filings.map(filing => filing.period) == ["2026"]
    expect south.filings[0].bills
      == [fees.Bill { scheme: "Green Ring", fees: 4959, top_up: 15_041, due: 20_000 }]
  })
}

test "a small producer's fees are waived up to the limit, and all owed above it" with scenarios {
  var north = northland()
  with_tool(() => {
    north.schemes["PackLoop"].free_up_to_kg = 2536.5
    write_table(north)
    printed = run_command(arguments).stdout
    expect printed.starts_with("Northland: 2,067.70 EUR due") and printed.count("Waived") == 1
    expect printed.contains("""
      Scheme         Fees  Waived  Top-up to minimum       Due
      CellBack     924.00    0.00              76.00  1,000.00
      PackLoop     903.06  903.06               0.00      0.00
      """)

    north.schemes["PackLoop"].free_up_to_kg = 2536.499999
    write_table(north)
    expect run_command("{arguments} --explain") == CommandResult { stdout: explained }

    write_edited("north", `"minimum": 75`, `"minimum": 75, "free_up_to_kg": -1`)
    expect run_command(arguments)
      == refused("north: schemes.PackLoop.free_up_to_kg: can't be negative")

    write_edited("north", `"minimum": 75`, `"minimum": 75, "free_up_to_kg": 0.0000001`)
    expect run_command(arguments).stderr.contains("free_up_to_kg: must have at most 6 digits")
  })
}

test "a waiver is taken back above the limit, and given again after returns" with scenarios {
  var north = northland()
  north.schemes["CellBack"].free_up_to_kg = 540
  free = fees.Bill { scheme: "CellBack", fees: 216, waived: 216, top_up: 0, due: 0 }
  with_tool(() => {
    above = filed_quarterly(four_runs, north)
    expect period_totals(above) == [468.97, 468.98, 1116.96, 820.97]
    expect cell_back_bills(above) == [
      free,
      free,
      fees.Bill { ..free, waived: -432, due: 648 },
      fees.Bill { ..free, waived: 0, top_up: 136, due: 352 },
    ]

    below = filed_quarterly(four_runs.replace("3000,2026-12", "-3000,2026-12"), north)
    expect below.filings[..3] == above.filings[..3]
    expect cell_back_bills(below)[3] == fees.Bill { ..free, fees: -216, waived: 432, due: -648 }
    expect below.filings[3].total == -1116.96 and below.declaration.total == 937.95
  })
}
