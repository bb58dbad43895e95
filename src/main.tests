// These tests run the real main on a simulated machine, with the files in example/.
import server/scenarios { CommandResult, run_command, write_file }
import ./declaration { Declaration }
import ./tables { Condition, Rule }

const products_json: Str = embed "../example/products.json"
const sales_csv: Str = embed "../example/sales.csv"
const north_json: Str = embed "../example/northland.json"
const south_json: Str = embed "../example/southland.json"
pub const explained: Str = embed "../example/explained.txt"

const example_files: List<(Text, Text)> = [
  ("products", products_json),
  ("sales", sales_csv),
  ("north", north_json),
  ("south", south_json),
]

pub fn with_tool(scene: fn()) {
  scenarios.run(main, autostart: false, files: example_files.map(x => (x.0[..], x.1.bytes)), scene)
}

// To change the example, edit one of these values and write it.

pub fn northland() -> FeeTable { json.decode_strict<FeeTable>(north_json) }

pub fn southland() -> FeeTable { json.decode_strict<FeeTable>(south_json) }

pub fn example_catalog() -> Catalog { json.decode_strict<Catalog>(products_json) }

pub fn rule(when: Condition, category: Str) -> Rule { Rule { when, then: :category(category) } }

// Adds these rules, so that the first has this place, counted from 1.
pub fn with_rules(take fee_table: FeeTable, place: Int, rules: [Rule]) -> FeeTable {
  for at, added in rules { fee_table.rules.insert(place - 1 + at, added) }
  fee_table
}

pub fn write_table(fee_table: FeeTable) {
  write_file(
    if fee_table.market == "Northland" { "north" } else { "south" },
    json.encode(fee_table),
  )
}

pub fn write_catalog(catalog: Catalog) { write_file("products", json.encode_deep(catalog)) }

pub fn write_sales(rows: Str) { write_file("sales", "market,product,units\n{rows}") }

pub fn write_dated_sales(rows: Str) { write_file("sales", "market,product,units,month\n{rows}") }

// Writes one of the example's files with its text changed. It's only for tests of how a file is
// read, since no value can hold a misspelled field or a negative rate.
pub fn write_edited(file: Str, before: Str, after: Str) {
  (_, source) = example_files.first_where(((name, _)) => name == file) else panic("no such example")
  expect source.contains(before)
  write_file(file, source.replace(before, after))
}

// These run the command. `tables` names its files, as in "north south".

pub const arguments = "--products products --sales sales north south"
pub const year_arguments = "--products products --sales sales --year 2026"

pub fn run_on(tables: Str) -> CommandResult {
  run_command("--products products --sales sales --json {tables}")
}

pub fn refused(message: Str) -> CommandResult {
  CommandResult { exit_code: 1, stderr: "recycling-fees: {message}\n" }
}

pub fn declared(tables: Str) -> List<Declaration> {
  ended = run_on(tables)
  expect ended.stderr == "" and ended.exit_code == 0
  json.decode<List<Declaration>>(ended.stdout)
}

pub fn owed(tables: Str) -> List<fees.Money> { declared(tables).map(market => market.total) }

pub fn filed(tables: Str) -> List<fees.FiledYear> {
  ended = run_command("{year_arguments} --json {tables}")
  expect ended.stderr == "" and ended.exit_code == 0
  json.decode_strict<List<fees.FiledYear>>(ended.stdout)
}

pub fn filed_quarterly(rows: Str, north: FeeTable = northland()) -> fees.FiledYear {
  write_table(FeeTable { ..north, filing: :quarterly })
  write_dated_sales(rows)
  filed("north")[0]
}

pub fn period_totals(year: fees.FiledYear) -> List<fees.Money> {
  year.filings.map(filing => filing.total)
}

// These were worked out by hand.
test "the example's declarations" with scenarios {
  with_tool(() => {
    [north, south] = json.decode<List<Declaration>>(run_command("{arguments} --json").stdout)
      else panic("there are two tables")
    expect north.lines.map(line => "{line.category} {line.grams} {line.fee}") == [
      "large cells 1080000.000 864.000",
      "small cells 57500.000 60.000",
      "composites 120000.000 132.000",
      "paper 650000.000 122.850",
      "paper 1530500.000 321.410",
      "plastic 20000.000 19.000",
      "plastic 216000.000 307.800",
      "small equipment 5555000.000 1067.700",
    ]
    expect north.total == 2970.76  // CellBack's 924.00 is raised to its minimum.
    expect south.total == 49_592   // 45,000 + 140 kg at 22 + 24 kg at 63.
  })
}

test "input that's refused prints no declaration, and says where the fault is" with scenarios {
  with_tool(() => {
    expect run_command("--products products --sales sales north")
      == refused("market Southland: it has sales, but no fee table")

    write_edited("south", "63", "-63")
    expect run_command(arguments)
      == refused("south: categories.other packaging.per_kg: can't be negative")

    write_edited("sales", "2500", "-1")
    expect run_command(arguments) == refused("sales: units: can't be negative, on line 4")

    write_edited("products", "540", "54")
    expect run_command(arguments) == refused(
      "products: speaker.items[0].contents[1].contents[0]: must weigh more than its built-in batteries"
    )
  })
}

// The proofs start from values, so they can't see a gram that's lost while a file is read.
test "a file is refused if reading it would drop or change a figure" with scenarios {
  (file, good, bad, why) = each(
    ("products", `"pe": 4`, `"pe": 4, "pe": 9`, "materials.pe: appears twice"),
    ("products", `"remote": {`, `"speaker": {`, "speaker: appears twice"),
    ("products", `"contents"`, `"content"`, "isn't allowed here"),
    ("products", `"batteries"`, `"battery"`, "isn't allowed here"),
    ("products", `"grams": 62`, `"grams": 62, "contents": []`, "isn't allowed here"),
    ("products", `"holds": 12`, `"holds": 0`, "holds: must be at least 1"),
    ("north", `"composites": {`, `"paper": {`, "categories.paper: appears twice"),
    ("north", `"level"`, `"levels"`, "isn't allowed here"),
    ("north", "0.21", "0.2100001", "per_kg: must have at most 6 digits"),
    ("north", ": 95,", ": 95.001,", "threshold_percent: must have at most 2 digits"),
    ("north", ": 95,", ": 100.01,", "threshold_percent: must be from 0 to 100"),
    ("sales", "7000", "7,000", "a different number of cells"),
    ("sales", "7000", "7.000", "units: must be a whole number"),
    ("sales", "7000", "", "units: is empty"),
    ("sales", "month", "units", "two columns have the same name"),
    ("sales", "7000,", `7000,"`, "a quote isn't closed"),
  )
  with_tool(() => {
    write_edited(file, good, bad)
    ended = run_command(arguments)
    expect ended.exit_code == 1 and ended.stdout == ""
    expect ended.stderr.starts_with("recycling-fees: {file}: ") and ended.stderr.contains(why)
  })
}

test "a missing file or option exits with 2" with scenarios {
  with_tool(() => {
    expect run_command("{arguments} east") == CommandResult {
      exit_code: 2,
      stderr: "recycling-fees: \"east\": no such file or folder\n",
    }

    expect run_command("--products products --sales sales").exit_code == 2
  })
}

test "a second file for one option is refused, so that the first isn't dropped" with scenarios {
  option = each("sales", "products")
  with_tool(() => {
    ended = run_command("--{option} {option} {arguments}")
    expect ended.exit_code == 2 and ended.stdout == ""
    expect ended.stderr.contains("--{option} was given twice")
  })
}

test "the report, with and without the audit trail" with scenarios {
  with_tool(() => {
    expect run_command("{arguments} --explain") == CommandResult { stdout: explained }
    expect not run_command(arguments).stdout.contains("Counted as")
  })
}

test "a market with no sales gets a nil declaration" with scenarios {
  with_tool(() => {
    write_sales("")
    expect run_command(arguments).stdout == "Northland: 0.00 EUR due\n\n\nSouthland: 0 JPY due\n"
  })
}

test "a month that can't be filed is refused, but only with --year" with scenarios {
  malformed = "sales: month: must be a year and month, such as 2026-01, on line 3"
  (month, why) = each(
    ("2025-12", "market Northland: it has sales of speaker in 2025-12, which is in another year"),
    ("2026-13", malformed),
    ("2026-3", malformed),
    ("", "sales: the month is missing, on line 3"),
  )
  with_tool(() => {
    write_dated_sales("Northland,speaker,11995,2026-01\nNorthland,speaker,5,{month}")
    expect run_command("{year_arguments} north") == refused(why)
    expect owed("north") == [2875.88]
  })
}

test "a year needs a month column, and its returns need a known product" with scenarios {
  with_tool(() => {
    write_sales("Northland,speaker,5")
    expect run_command("{year_arguments} north")
      == refused("sales: month: there's no column with this name, on line 1")

    write_dated_sales("Northland,radio,-5,2026-01")
    expect run_command("{year_arguments} north")
      == refused("market Northland: it has sales of radio, which isn't among the products")

    write_dated_sales("Northland,speaker,-5,2026-01")
    expect run_on("north") == refused("sales: units: can't be negative, on line 2")
  })
}

test "a year is four digits, and anything else exits with 2" with scenarios {
  with_tool(() => {
    for year in ["26", "02026", "+026", "20x6", "2026 --year 2026"] {
      ended = run_command("--year {year} {arguments}")
      expect ended.exit_code == 2 and ended.stdout == ""
    }

    write_dated_sales("Northland,speaker,0,0026-01")
    expect run_command("--products products --sales sales --year 0026 north").stdout
      == "Northland 0026: 0.00 EUR due\n\n\nNorthland, all of 0026: 0.00 EUR due\n"
  })
}

// The tests below give each row of sales a note.

fn write_notes(notes: [Str; 3], ending: Str, heading: Str = "note") {
  lines: List<Text> = [
    "market,product,units,month,{heading}",
    "Northland,speaker,7000,2026-01,{notes[0]}",
    "Northland,speaker,3000,2026-01,{notes[1]}",
    "Northland,speaker,2000,2026-01,{notes[2]}",
  ]
  write_file("sales", lines.join(ending) + ending)
}

fn refused_break(line: Int) -> CommandResult {
  refused("sales: a cell holds a line break, on line {line} (a row has to be on one line)")
}

test "a cell with a line break is refused, so that ditto marks can't swallow a row" with scenarios {
  ending = each("\n", "\r\n")
  two_lines = "\"web,{ending}shop\""
  with_tool(() => {
    write_notes(["web", `"`, `"`], ending)
    expect run_on("north") == refused_break(3)
    expect run_command("{year_arguments} north") == refused_break(3)

    write_notes(["web", `"`, `"web, shop"`], ending)
    expect run_on("north") == refused_break(3)

    write_notes([two_lines, `""""`, `""""`], ending)
    expect run_on("north") == refused_break(2)

    write_notes(["", "", ""], ending, heading: two_lines)
    expect run_on("north") == refused_break(1)
  })
}

test "quoted cells are read within one line, and a stray quote is refused as that" with scenarios {
  ending = each("\n", "\r\n")
  with_tool(() => {
    write_notes([`"web, shop"`, `""""`, `""""`], ending)
    expect owed("north") == [2875.88] and period_totals(filed("north")[0]) == [2875.88]

    write_notes(["web", `"`, "web"], ending)
    expect run_on("north") == refused("sales: a quote isn't closed, on line 3")
  })
}

// A quote that opens a cell, or one that closes it, can be on any line.
table Note | text: Str        | is_broken: Bool | is_stray: Bool {
  empty    | ""               | false           | false
  word     | "web"            | false           | false
  comma    | `"web, shop"`    | false           | false
  quote    | `""""`           | false           | false
  lf       | "\"a\nb\""       | true            | false
  crlf     | "\"a\r\n\r\nb\"" | true            | false
  cr       | "\"a\rb\""       | true            | false
  ditto    | `"`              | false           | true
  opening  | `"web`           | false           | true
  closing  | `shop"`          | false           | true
}

data NotedRow { before: Note, units: u8, after: Note, follows_blank_line: Bool }

test "every row of sales is counted, or the file is refused" (
  drawn: [NotedRow?; 4],
  has_mark: Bool,
  uses_crlf: Bool,
  ends_last_line: Bool,
) with scenarios {
  rows = drawn.filter_map(row => row)
  var lines: List<Text> = [`"before",market,product,units,month,after`]
  var first_break: Int? = none, has_stray = false
  for row in rows {
    if row.follows_blank_line { lines.push("") }
    lines.push("{row.before.text},Northland,speaker,{row.units},2026-01,{row.after.text}")
    for note in [row.before, row.after] {
      if first_break is not none or has_stray { break }
      if note.is_broken { first_break = lines.size }
      has_stray = note.is_stray
    }
  }

  if ends_last_line { lines.push("") }
  mark = if has_mark { "\u{feff}" } else { "" }
  with_tool(() => {
    write_file("sales", mark + lines.join(if uses_crlf { "\r\n" } else { "\n" }))
    ended = run_on("north")
    if first_break is some(line) {
      expect ended.exit_code == 1 and ended.stdout == ""
      expect ended.stderr.contains("sales: ") and ended.stderr.contains("on line {line}")
    } else if has_stray {
      expect ended.exit_code == 1 and ended.stdout == ""
    } else {
      counted = declared("north")[0].unit_fees.sum(row => row.units)
      expect counted == rows.sum(row => Int(row.units))
    }
  })
}
