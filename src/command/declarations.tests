// What a plain run prints.
import fees { Declaration }
import json
import server/scenarios { CommandResult, run_command }
import ../main { arguments, explained, with_tool, write_sales }

// These were worked out by hand.
test "the example's declarations" with scenarios {
  with_tool(() => {
    [north, south] = json.decode<List<Declaration>>(run_command("{arguments} --json").stdout)
      else panic("there are two tables")
    expect north.lines.map(line => "{line.category} {line.grams} {line.fee}") == [
      "large cells 1080000.000 864.000",
      "small cells 57500.000 60.000",
      "composites 120000.000 132.000",
      "paper 650000.000 122.850",
      "paper 1530500.000 321.410",
      "plastic 20000.000 19.000",
      "plastic 216000.000 307.800",
      "small equipment 5555000.000 1067.700",
    ]
    expect north.total == 2970.76  // CellBack's 924.00 is raised to its minimum.
    expect south.total == 49_592   // 45,000 + 140 kg at 22 + 24 kg at 63.
  })
}

test "the report, with and without the audit trail" with scenarios {
  with_tool(() => {
    expect run_command("{arguments} --explain") == CommandResult { stdout: explained }
    expect not run_command(arguments).stdout.contains("Counted as")
  })
}

test "a market with no sales gets a nil declaration" with scenarios {
  with_tool(() => {
    write_sales("")
    expect run_command(arguments).stdout == "Northland: 0.00 EUR due\n\n\nSouthland: 0 JPY due\n"
  })
}
