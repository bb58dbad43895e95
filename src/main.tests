// These tests run the real main on a simulated machine, with the files in example/.
import server/scenarios { CommandResult, run_command, write_file }
import ./declaration { Declaration }
import ./tables { Condition, Rule }

const products_json: Str = embed "../example/products.json"
const sales_csv: Str = embed "../example/sales.csv"
const north_json: Str = embed "../example/northland.json"
const south_json: Str = embed "../example/southland.json"

const example_files: List<(Text, Text)> = [
  ("products", products_json),
  ("sales", sales_csv),
  ("north", north_json),
  ("south", south_json),
]

pub fn with_tool(scene: fn()) {
  scenarios.run(main, autostart: false, files: example_files.map(x => (x.0[..], x.1.bytes)), scene)
}

// To change the example, edit one of these values and write it.

pub fn northland() -> FeeTable { json.decode_strict<FeeTable>(north_json) }

pub fn southland() -> FeeTable { json.decode_strict<FeeTable>(south_json) }

pub fn example_catalog() -> Catalog { json.decode_strict<Catalog>(products_json) }

pub fn rule(when: Condition, category: Str) -> Rule { Rule { when, then: :category(category) } }

// Adds these rules, so that the first has this place, counted from 1.
pub fn with_rules(take fee_table: FeeTable, place: Int, rules: [Rule]) -> FeeTable {
  for at, added in rules { fee_table.rules.insert(place - 1 + at, added) }
  fee_table
}

pub fn write_table(fee_table: FeeTable) {
  write_file(
    if fee_table.market == "Northland" { "north" } else { "south" },
    json.encode(fee_table),
  )
}

pub fn write_catalog(catalog: Catalog) { write_file("products", json.encode_deep(catalog)) }

pub fn write_sales(rows: Str) { write_file("sales", "market,product,units\n{rows}") }

pub fn write_dated_sales(rows: Str) { write_file("sales", "market,product,units,month\n{rows}") }

// Writes one of the example's files with its text changed. It's only for tests of how a file is
// read, since no value can hold a misspelled field or a negative rate.
fn write_edited(file: Str, before: Str, after: Str) {
  (_, source) = example_files.first_where(((name, _)) => name == file) else panic("no such example")
  expect source.contains(before)
  write_file(file, source.replace(before, after))
}

// These run the command. `tables` names its files, as in "north south".

pub const arguments = "--products products --sales sales north south"
pub const year_arguments = "--products products --sales sales --year 2026"

pub fn run_on(tables: Str) -> CommandResult {
  run_command("--products products --sales sales --json {tables}")
}

pub fn refused(message: Str) -> CommandResult {
  CommandResult { exit_code: 1, stderr: "recycling-fees: {message}\n" }
}

pub fn declared(tables: Str) -> List<Declaration> {
  ended = run_on(tables)
  expect ended.stderr == "" and ended.exit_code == 0
  json.decode<List<Declaration>>(ended.stdout)
}

pub fn owed(tables: Str) -> List<fees.Money> { declared(tables).map(market => market.total) }

pub fn filed(tables: Str) -> List<fees.FiledYear> {
  ended = run_command("{year_arguments} --json {tables}")
  expect ended.stderr == "" and ended.exit_code == 0
  json.decode_strict<List<fees.FiledYear>>(ended.stdout)
}

pub fn filed_quarterly(rows: Str, north: FeeTable = northland()) -> fees.FiledYear {
  write_table(FeeTable { ..north, filing: :quarterly })
  write_dated_sales(rows)
  filed("north")[0]
}

pub fn period_totals(year: fees.FiledYear) -> List<fees.Money> {
  year.filings.map(filing => filing.total)
}

// These were worked out by hand.
test "the example's declarations" with scenarios {
  with_tool(() => {
    [north, south] = json.decode<List<Declaration>>(run_command("{arguments} --json").stdout)
      else panic("there are two tables")
    expect north.lines.map(line => "{line.category} {line.grams} {line.fee}") == [
      "large cells 1080000.000 864.000",
      "small cells 57500.000 60.000",
      "composites 120000.000 132.000",
      "paper 650000.000 122.850",
      "paper 1530500.000 321.410",
      "plastic 20000.000 19.000",
      "plastic 216000.000 307.800",
      "small equipment 5555000.000 1067.700",
    ]
    expect north.total == 2970.76  // CellBack's 924.00 is raised to its minimum.
    expect south.total == 49_592   // 45,000 + 140 kg at 22 + 24 kg at 63.
  })
}

test "input that's refused prints no declaration, and says where the fault is" with scenarios {
  with_tool(() => {
    expect run_command("--products products --sales sales north")
      == refused("market Southland: it has sales, but no fee table")

    write_edited("south", "63", "-63")
    expect run_command(arguments)
      == refused("south: categories.other packaging.per_kg: can't be negative")

    write_edited("sales", "2500", "-1")
    expect run_command(arguments) == refused("sales: units: can't be negative, on line 4")

    write_edited("products", "540", "54")
    expect run_command(arguments) == refused(
      "products: speaker.items[0].contents[1].contents[0]: must weigh more than its built-in batteries"
    )
  })
}

// The proofs start from values, so they can't see a gram that's lost while a file is read.
test "a file is refused if reading it would drop or change a figure" with scenarios {
  (file, good, bad, why) = each(
    ("products", `"pe": 4`, `"pe": 4, "pe": 9`, "materials.pe: appears twice"),
    ("products", `"remote": {`, `"speaker": {`, "speaker: appears twice"),
    ("products", `"contents"`, `"content"`, "isn't allowed here"),
    ("products", `"batteries"`, `"battery"`, "isn't allowed here"),
    ("products", `"grams": 62`, `"grams": 62, "contents": []`, "isn't allowed here"),
    ("products", `"holds": 12`, `"holds": 0`, "holds: must be at least 1"),
    ("north", `"composites": {`, `"paper": {`, "categories.paper: appears twice"),
    ("north", `"level"`, `"levels"`, "isn't allowed here"),
    ("north", "0.21", "0.2100001", "per_kg: must have at most 6 digits"),
    ("north", ": 95,", ": 95.001,", "threshold_percent: must have at most 2 digits"),
    ("north", ": 95,", ": 100.01,", "threshold_percent: must be from 0 to 100"),
    ("sales", "7000", "7,000", "a different number of cells"),
    ("sales", "7000", "7.000", "units: must be a whole number"),
    ("sales", "7000", "", "units: is empty"),
    ("sales", "month", "units", "two columns have the same name"),
    ("sales", "7000,", `7000,"`, "a quote isn't closed"),
  )
  with_tool(() => {
    write_edited(file, good, bad)
    ended = run_command(arguments)
    expect ended.exit_code == 1 and ended.stdout == ""
    expect ended.stderr.starts_with("recycling-fees: {file}: ") and ended.stderr.contains(why)
  })
}

test "a missing file or option exits with 2" with scenarios {
  with_tool(() => {
    expect run_command("{arguments} east") == CommandResult {
      exit_code: 2,
      stderr: "recycling-fees: \"east\": no such file or folder\n",
    }

    expect run_command("--products products --sales sales").exit_code == 2
  })
}

test "a second file for one option is refused, so that the first isn't dropped" with scenarios {
  option = each("sales", "products")
  with_tool(() => {
    ended = run_command("--{option} {option} {arguments}")
    expect ended.exit_code == 2 and ended.stdout == ""
    expect ended.stderr.contains("--{option} was given twice")
  })
}

const explained: Str = embed "../example/explained.txt"

test "the report, with and without the audit trail" with scenarios {
  with_tool(() => {
    expect run_command("{arguments} --explain") == CommandResult { stdout: explained }
    expect not run_command(arguments).stdout.contains("Counted as")
  })
}

test "a market with no sales gets a nil declaration" with scenarios {
  with_tool(() => {
    write_sales("")
    expect run_command(arguments).stdout == "Northland: 0.00 EUR due\n\n\nSouthland: 0 JPY due\n"
  })
}

test "a small producer's fees are waived up to the limit, and all owed above it" with scenarios {
  var north = northland()
  with_tool(() => {
    north.schemes["PackLoop"].free_up_to_kg = 2536.5
    write_table(north)
    printed = run_command(arguments).stdout
    expect printed.starts_with("Northland: 2,067.70 EUR due") and printed.count("Waived") == 1
    expect printed.contains("""
      Scheme         Fees  Waived  Top-up to minimum       Due
      CellBack     924.00    0.00              76.00  1,000.00
      PackLoop     903.06  903.06               0.00      0.00
      """)

    north.schemes["PackLoop"].free_up_to_kg = 2536.499999
    write_table(north)
    expect run_command("{arguments} --explain") == CommandResult { stdout: explained }

    write_edited("north", `"minimum": 75`, `"minimum": 75, "free_up_to_kg": -1`)
    expect run_command(arguments)
      == refused("north: schemes.PackLoop.free_up_to_kg: can't be negative")

    write_edited("north", `"minimum": 75`, `"minimum": 75, "free_up_to_kg": 0.0000001`)
    expect run_command(arguments).stderr.contains("free_up_to_kg: must have at most 6 digits")
  })
}

test "a table's filing has to be a known one, and changes nothing in a plain run" with scenarios {
  with_tool(() => {
    for filing in fees.Frequency.all {
      write_table(FeeTable { ..northland(), filing })
      expect run_command("{arguments} --explain") == CommandResult { stdout: explained }
    }

    write_edited("north", `"bonded"`, `"filing": "weekly", "bonded"`)
    expect run_command(arguments) == refused("north: filing: must be monthly, quarterly or yearly")
  })
}

// The tests below file a year.

const filed_text: Str = embed "../example/filed.txt"
const returns_csv: Str = embed "../example/returns.csv"

test "the filings are printed in order, and then the year's declaration" with scenarios {
  with_tool(() => {
    write_table(FeeTable { ..northland(), filing: :quarterly })
    write_file("sales", returns_csv)
    expect run_command("{year_arguments} north south") == CommandResult { stdout: filed_text }
  })
}

test "the audit trail is only added to the year's declaration" with scenarios {
  with_tool(() => {
    write_sales("Northland,speaker,9000")
    plain = run_command("--products products --sales sales --explain north").stdout

    write_table(FeeTable { ..northland(), filing: :quarterly })
    write_file("sales", returns_csv)
    title = "Northland, all of 2026"
    expect run_command("{year_arguments} --explain north south").stdout.starts_with(
      filed_text.cut_text(title).0 + plain.replace("Northland", title) + "\n\nSouthland 2026:"
    )
  })
}

fn member_names(node: json.Node) -> Text {
  node.entries().map(member => Text(member.name)).join(" ")
}

test "a year's JSON has each market's filings and declaration" with scenarios {
  with_tool(() => {
    printed = run_command("{year_arguments} --json north south").stdout
    parsed = json.parse(printed)
    market = parsed.root().item(0)
    filing = market.at("filings").item(0)
    expect member_names(market) == "market filings declaration"
    expect member_names(filing) == "period lines exemptions bills total products"
    expect member_names(filing.at("bills").item(0)) == "scheme fees waived top_up due"
    expect member_names(filing.at("products").item(0)) == "product units uncredited_returns"
    expect market.at("declaration").decode<Declaration>() == declared("north south")[0]
  })
}

test "a month that can't be filed is refused, but only with --year" with scenarios {
  malformed = "sales: month: must be a year and month, such as 2026-01, on line 3"
  (month, why) = each(
    ("2025-12", "market Northland: it has sales of speaker in 2025-12, which is in another year"),
    ("2026-13", malformed),
    ("2026-3", malformed),
    ("", "sales: the month is missing, on line 3"),
  )
  with_tool(() => {
    write_dated_sales("Northland,speaker,11995,2026-01\nNorthland,speaker,5,{month}")
    expect run_command("{year_arguments} north") == refused(why)
    expect owed("north") == [2875.88]
  })
}

test "a year needs a month column, and its returns need a known product" with scenarios {
  with_tool(() => {
    write_sales("Northland,speaker,5")
    expect run_command("{year_arguments} north")
      == refused("sales: month: there's no column with this name, on line 1")

    write_dated_sales("Northland,radio,-5,2026-01")
    expect run_command("{year_arguments} north")
      == refused("market Northland: it has sales of radio, which isn't among the products")

    write_dated_sales("Northland,speaker,-5,2026-01")
    expect run_on("north") == refused("sales: units: can't be negative, on line 2")
  })
}

test "a year is four digits, and anything else exits with 2" with scenarios {
  with_tool(() => {
    for year in ["26", "02026", "+026", "20x6", "2026 --year 2026"] {
      ended = run_command("--year {year} {arguments}")
      expect ended.exit_code == 2 and ended.stdout == ""
    }

    write_dated_sales("Northland,speaker,0,0026-01")
    expect run_command("--products products --sales sales --year 0026 north").stdout
      == "Northland 0026: 0.00 EUR due\n\n\nNorthland, all of 0026: 0.00 EUR due\n"
  })
}

const four_runs = """
  Northland,speaker,3000,2026-03
  Northland,speaker,3000,2026-04
  Northland,speaker,3000,2026-09
  Northland,speaker,3000,2026-12
  """

test "a minimum is owed once, in the year's last period" with scenarios {
  with_tool(() => {
    write_table(FeeTable { ..northland(), filing: :quarterly })
    write_dated_sales("{four_runs}\nSouthland,speaker,100,2026-05")
    [north, south] = filed("north south") else panic("there are two tables")
    expect period_totals(north) == [684.97, 684.98, 684.96, 820.97]
    expect north.declaration.total == 2875.88

    top_ups = north.filings.flat_map(
      filing => filing.bills
        .filter(bill => bill.top_up != 0)
        .map(bill => "{filing.period} {bill.scheme} {bill.top_up}")
    )
    expect top_ups == ["2026-Q4 CellBack 136.000"]
    expect south.filings.map(filing => filing.period) == ["2026"]
    expect south.filings[0].bills
      == [fees.Bill { scheme: "Green Ring", fees: 4959, top_up: 15_041, due: 20_000 }]
  })
}

test "it's the year to date that's rounded, and not each month" with scenarios {
  with_tool(() => {
    write_table(FeeTable { ..southland(), filing: :monthly })
    write_dated_sales([1, 2, 3].map(month => "Southland,speaker,1,2026-0{month}").join("\n"))
    months = filed("south")[0].filings
    expect months.size == 12
    expect months[..3].map(filing => filing.total) == [50, 49, 50]
    expect months[..3].map(filing => filing.exemptions[0].grams) == [100.416, 100.418, 100.416]
    for month in 4..=11 {
      expect months[month - 1] == fees.Filing { period: "2026-{month.zero_pad(2)}" }
    }

    top_up = fees.Bill { scheme: "Green Ring", fees: 0, top_up: 19_851, due: 19_851 }
    expect months[11] == fees.Filing { period: "2026-12", bills: [top_up], total: 19_851 }
  })
}

test "returns are credited in their own period" with scenarios {
  rows = "Northland,speaker,12000,2026-01\nNorthland,speaker,-3000,2026-05"
  with_tool(() => {
    some_back = filed_quarterly(rows)
    expect period_totals(some_back) == [2739.88, -684.97, 0, 352]
    expect some_back.declaration.total == 2406.91
    second = some_back.filings[1]
    cells = second.lines[0]
    expect cells.category == "large cells" and cells.grams == -270_000
    expect cells.pieces == -3000 and cells.fee == -216
    expect second.exemptions.has(fees.Exemption { reason: "not packaging", grams: -36_000 })

    all_back = filed_quarterly(rows.replace("-3000", "-12000"))
    expect period_totals(all_back) == [2739.88, -2739.88, 0, 0]
    expect all_back.declaration.total == 0 and all_back.declaration.bills.is_empty()
  })
}

test "returns that come before any sale are only credited against later ones" with scenarios {
  with_tool(() => {
    north = filed_quarterly(
      "Northland,remote,2700,2026-08\nNorthland,remote,-200,2026-01\nNorthland,speaker,3000,2026-02"
    )
    expect period_totals(north) == [684.97, 0, 154.88, 724] and north.declaration.total == 1563.85

    products = north.filings.map(
      filing => filing.products
        .map(row => "{row.product} {row.units} {row.uncredited_returns}")
        .join(", ")
    )
    expect products == ["speaker 3000 0, remote 0 200", "remote 0 200", "remote 2500 0", ""]
  })
}

fn cell_back_bills(year: fees.FiledYear) -> List<fees.Bill> {
  year.filings.flat_map(filing => filing.bills.filter(bill => bill.scheme == "CellBack"))
}

test "a waiver is taken back above the limit, and given again after returns" with scenarios {
  var north = northland()
  north.schemes["CellBack"].free_up_to_kg = 540
  free = fees.Bill { scheme: "CellBack", fees: 216, waived: 216, top_up: 0, due: 0 }
  with_tool(() => {
    above = filed_quarterly(four_runs, north)
    expect period_totals(above) == [468.97, 468.98, 1116.96, 820.97]
    expect cell_back_bills(above) == [
      free,
      free,
      fees.Bill { ..free, waived: -432, due: 648 },
      fees.Bill { ..free, waived: 0, top_up: 136, due: 352 },
    ]

    below = filed_quarterly(four_runs.replace("3000,2026-12", "-3000,2026-12"), north)
    expect below.filings[..3] == above.filings[..3]
    expect cell_back_bills(below)[3] == fees.Bill { ..free, fees: -216, waived: 432, due: -648 }
    expect below.filings[3].total == -1116.96 and below.declaration.total == 937.95
  })
}

// The tests below give each row of sales a note.

fn write_notes(notes: [Str; 3], ending: Str, heading: Str = "note") {
  lines: List<Text> = [
    "market,product,units,month,{heading}",
    "Northland,speaker,7000,2026-01,{notes[0]}",
    "Northland,speaker,3000,2026-01,{notes[1]}",
    "Northland,speaker,2000,2026-01,{notes[2]}",
  ]
  write_file("sales", lines.join(ending) + ending)
}

fn refused_break(line: Int) -> CommandResult {
  refused("sales: a cell holds a line break, on line {line} (a row has to be on one line)")
}

test "a cell with a line break is refused, so that ditto marks can't swallow a row" with scenarios {
  ending = each("\n", "\r\n")
  two_lines = "\"web,{ending}shop\""
  with_tool(() => {
    write_notes(["web", `"`, `"`], ending)
    expect run_on("north") == refused_break(3)
    expect run_command("{year_arguments} north") == refused_break(3)

    write_notes(["web", `"`, `"web, shop"`], ending)
    expect run_on("north") == refused_break(3)

    write_notes([two_lines, `""""`, `""""`], ending)
    expect run_on("north") == refused_break(2)

    write_notes(["", "", ""], ending, heading: two_lines)
    expect run_on("north") == refused_break(1)
  })
}

test "quoted cells are read within one line, and a stray quote is refused as that" with scenarios {
  ending = each("\n", "\r\n")
  with_tool(() => {
    write_notes([`"web, shop"`, `""""`, `""""`], ending)
    expect owed("north") == [2875.88] and period_totals(filed("north")[0]) == [2875.88]

    write_notes(["web", `"`, "web"], ending)
    expect run_on("north") == refused("sales: a quote isn't closed, on line 3")
  })
}

// A quote that opens a cell, or one that closes it, can be on any line.
table Note | text: Str        | is_broken: Bool | is_stray: Bool {
  empty    | ""               | false           | false
  word     | "web"            | false           | false
  comma    | `"web, shop"`    | false           | false
  quote    | `""""`           | false           | false
  lf       | "\"a\nb\""       | true            | false
  crlf     | "\"a\r\n\r\nb\"" | true            | false
  cr       | "\"a\rb\""       | true            | false
  ditto    | `"`              | false           | true
  opening  | `"web`           | false           | true
  closing  | `shop"`          | false           | true
}

data NotedRow { before: Note, units: u8, after: Note, follows_blank_line: Bool }

test "every row of sales is counted, or the file is refused" (
  drawn: [NotedRow?; 4],
  has_mark: Bool,
  uses_crlf: Bool,
  ends_last_line: Bool,
) with scenarios {
  rows = drawn.filter_map(row => row)
  var lines: List<Text> = [`"before",market,product,units,month,after`]
  var first_break: Int? = none, has_stray = false
  for row in rows {
    if row.follows_blank_line { lines.push("") }
    lines.push("{row.before.text},Northland,speaker,{row.units},2026-01,{row.after.text}")
    for note in [row.before, row.after] {
      if first_break is not none or has_stray { break }
      if note.is_broken { first_break = lines.size }
      has_stray = note.is_stray
    }
  }

  if ends_last_line { lines.push("") }
  mark = if has_mark { "\u{feff}" } else { "" }
  with_tool(() => {
    write_file("sales", mark + lines.join(if uses_crlf { "\r\n" } else { "\n" }))
    ended = run_on("north")
    if first_break is some(line) {
      expect ended.exit_code == 1 and ended.stdout == ""
      expect ended.stderr.contains("sales: ") and ended.stderr.contains("on line {line}")
    } else if has_stray {
      expect ended.exit_code == 1 and ended.stdout == ""
    } else {
      counted = declared("north")[0].unit_fees.sum(row => row.units)
      expect counted == rows.sum(row => Int(row.units))
    }
  })
}
