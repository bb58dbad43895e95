// Options and files that the command refuses.
import server/scenarios { CommandResult, run_command, write_file }
import ../main { arguments, owed, refused, run_on, with_tool, write_dated_sales, write_edited }

test "a missing file or option exits with 2" with scenarios {
  with_tool(() => {
    expect run_command("{arguments} east") == CommandResult {
      exit_code: 2,
      stderr: "recycling-fees: \"east\": no such file or folder\n",
    }

    expect run_command("--products products --sales sales").exit_code == 2
  })
}

test "a second file for one option is refused, so that the first isn't dropped" with scenarios {
  option = each("sales", "products")
  with_tool(() => {
    ended = run_command("--{option} {option} {arguments}")
    expect ended.exit_code == 2 and ended.stdout == ""
    expect ended.stderr.contains("--{option} was given twice")
  })
}

test "a year is four digits, and anything else exits with 2" with scenarios {
  with_tool(() => {
    for year in ["26", "02026", "+026", "20x6", "2026 --year 2026"] {
      ended = run_command("--year {year} {arguments}")
      expect ended.exit_code == 2 and ended.stdout == ""
    }

    write_dated_sales("Northland,speaker,0,0026-01")
    expect run_command("--products products --sales sales --year 0026 north").stdout
      == "Northland 0026: 0.00 EUR due\n\n\nNorthland, all of 0026: 0.00 EUR due\n"
  })
}

test "input that's refused prints no declaration, and says where the fault is" with scenarios {
  with_tool(() => {
    expect run_command("--products products --sales sales north")
      == refused("market Southland: it has sales, but no fee table")

    write_edited("south", "63", "-63")
    expect run_command(arguments)
      == refused("south: categories.other packaging.per_kg: can't be negative")

    write_edited("sales", "2500", "-1")
    expect run_command(arguments) == refused("sales: units: can't be negative, on line 4")

    write_edited("products", "540", "54")
    expect run_command(arguments) == refused(
      "products: speaker.items[0].contents[1].contents[0]: must weigh more than its built-in batteries"
    )
  })
}

// The proofs start from values, so they can't see a gram that's lost while a file is read.
test "a file is refused if reading it would drop or change a figure" with scenarios {
  (file, good, bad, why) = each(
    ("products", `"pe": 4`, `"pe": 4, "pe": 9`, "materials.pe: appears twice"),
    ("products", `"remote": {`, `"speaker": {`, "speaker: appears twice"),
    ("products", `"contents"`, `"content"`, "isn't allowed here"),
    ("products", `"batteries"`, `"battery"`, "isn't allowed here"),
    ("products", `"grams": 62`, `"grams": 62, "contents": []`, "isn't allowed here"),
    ("products", `"holds": 12`, `"holds": 0`, "holds: must be at least 1"),
    ("north", `"composites": {`, `"paper": {`, "categories.paper: appears twice"),
    ("north", `"level"`, `"levels"`, "isn't allowed here"),
    ("north", "0.21", "0.2100001", "per_kg: must have at most 6 digits"),
    ("north", ": 95,", ": 95.001,", "threshold_percent: must have at most 2 digits"),
    ("north", ": 95,", ": 100.01,", "threshold_percent: must be from 0 to 100"),
    ("sales", "7000", "7,000", "a different number of cells"),
    ("sales", "7000", "7.000", "units: must be a whole number"),
    ("sales", "7000", "", "units: is empty"),
    ("sales", "month", "units", "two columns have the same name"),
    ("sales", "7000,", `7000,"`, "a quote isn't closed"),
  )
  with_tool(() => {
    write_edited(file, good, bad)
    ended = run_command(arguments)
    expect ended.exit_code == 1 and ended.stdout == ""
    expect ended.stderr.starts_with("recycling-fees: {file}: ") and ended.stderr.contains(why)
  })
}

test "a file that isn't UTF-8 is refused, even for a cell that's ignored" with scenarios {
  start = "market,product,units,note\nNorthland,speaker,12000,caf"
  with_tool(() => {
    write_file("sales", start + "é")
    expect owed("north") == [2875.88]

    write_file("sales", concat([start, [0xe9]]))  // That's é in Latin-1.
    expect run_on("north") == refused("sales: it isn't UTF-8")
  })
}
