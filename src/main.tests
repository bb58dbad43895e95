// Sets up the command's tests, which are in command/, with a file for each subject. Each runs the
// real main on a simulated machine that starts with the files in example/.
import server/scenarios { CommandResult, run_command, write_file }
import ./declaration { Declaration }
import ./tables { Condition, Rule }

const products_json: Str = embed "../example/products.json"
const sales_csv: Str = embed "../example/sales.csv"
const north_json: Str = embed "../example/northland.json"
const south_json: Str = embed "../example/southland.json"
pub const explained: Str = embed "../example/explained.txt"

const example_files: List<(Text, Text)> = [
  ("products", products_json),
  ("sales", sales_csv),
  ("north", north_json),
  ("south", south_json),
]

pub fn with_tool(scene: fn()) {
  scenarios.run(main, autostart: false, files: example_files.map(x => (x.0[..], x.1.bytes)), scene)
}

// To change the example, edit one of these values and write it.

pub fn northland() -> FeeTable { json.decode_strict<FeeTable>(north_json) }

pub fn southland() -> FeeTable { json.decode_strict<FeeTable>(south_json) }

pub fn example_catalog() -> Catalog { json.decode_strict<Catalog>(products_json) }

pub fn rule(when: Condition, category: Str) -> Rule { Rule { when, then: :category(category) } }

// Adds these rules, so that the first has this place, counted from 1.
pub fn with_rules(take fee_table: FeeTable, place: Int, rules: [Rule]) -> FeeTable {
  for at, added in rules { fee_table.rules.insert(place - 1 + at, added) }
  fee_table
}

pub fn write_table(fee_table: FeeTable) {
  write_file(
    if fee_table.market == "Northland" { "north" } else { "south" },
    json.encode(fee_table),
  )
}

pub fn write_catalog(catalog: Catalog) { write_file("products", json.encode_deep(catalog)) }

pub fn write_sales(rows: Str) { write_file("sales", "market,product,units\n{rows}") }

pub fn write_dated_sales(rows: Str) { write_file("sales", "market,product,units,month\n{rows}") }

// Writes one of the example's files with its text changed. It's only for tests of how a file is
// read, since no value can hold a misspelled field or a negative rate.
pub fn write_edited(file: Str, before: Str, after: Str) {
  (_, source) = example_files.first_where(((name, _)) => name == file) else panic("no such example")
  expect source.contains(before)
  write_file(file, source.replace(before, after))
}

// These run the command. `tables` names its files, as in "north south".

pub const arguments = "--products products --sales sales north south"
pub const year_arguments = "--products products --sales sales --year 2026"

pub fn run_on(tables: Str) -> CommandResult {
  run_command("--products products --sales sales --json {tables}")
}

pub fn refused(message: Str) -> CommandResult {
  CommandResult { exit_code: 1, stderr: "recycling-fees: {message}\n" }
}

pub fn declared(tables: Str) -> List<Declaration> {
  ended = run_on(tables)
  expect ended.stderr == "" and ended.exit_code == 0
  json.decode<List<Declaration>>(ended.stdout)
}

pub fn owed(tables: Str) -> List<fees.Money> { declared(tables).map(market => market.total) }

pub fn filed(tables: Str) -> List<fees.FiledYear> {
  ended = run_command("{year_arguments} --json {tables}")
  expect ended.stderr == "" and ended.exit_code == 0
  json.decode_strict<List<fees.FiledYear>>(ended.stdout)
}

pub fn filed_quarterly(rows: Str, north: FeeTable = northland()) -> fees.FiledYear {
  write_table(FeeTable { ..north, filing: :quarterly })
  write_dated_sales(rows)
  filed("north")[0]
}

pub fn period_totals(year: fees.FiledYear) -> List<fees.Money> {
  year.filings.map(filing => filing.total)
}
