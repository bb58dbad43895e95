// The command, which reads the files, calls the library and prints the declarations and filings.
import cli
import csv
import fees { Catalog, DatedSale, FeeTable, Sale }
import io
import json { Json }
import system
import ./report

// Works out the recycling fees for packaging, batteries and electronics in each market.
data Options {
  products: cli.File,      // what each product is made of, in JSON
  sales: cli.File,         // a CSV file with the columns market, product and units
  fee_tables: TableFiles,  // one market's fee table, in JSON
  year: FourDigits?,       // give this year's filings, from sales that also have a month
  json: Bool,              // print JSON, which always has the audit trail
  explain: Bool,           // also list where each part of each product went
}

type TableFiles = List<cli.File> where it.size > 0

type FourDigits = Text
  where it.size == 4 and it.bytes.all(byte => byte.is_digit()), "must be four digits"

Options is cli.Cli { fee_tables as "TABLE" }

// A DatedSale as it's read, so that an empty month isn't reported as a malformed one.
data DatedRow is csv.Csv { market: Text, product: Text, units: Int, month: fees.YearMonth? }
  where month is not none, "the month is missing"

// Each case holds the message for the user.
type Failure = refused(Text) | read_failed(Text) | write_failed(Text)

fn read_text(file: cli.File) -> Text {
  contents = io.read(file.path()) catch e { fail Failure.read_failed("{e}") }
  contents.into_text() else fail Failure.refused("{file}: it isn't UTF-8")
}

// A field that isn't known is refused, since a misspelled rate would otherwise count as 0.
fn read_json<T: Json + Owned>(file: cli.File) -> T {
  source = read_text(file)
  json.decode_strict<T>(source) catch e { fail Failure.refused("{file}: {describe(e)}") }
}

// The error's own text is meant for logs, so it hides the names of products and categories.
fn describe(error: json.Error) -> Text {
  if error.path.is_empty() { "{error.reason}" } else { "{error.path}: {error.reason}" }
}

fn read_sales<T: csv.Csv + Owned>(file: cli.File) -> List<T> {
  source = read_text(file)
  if first_line_break(source) is some(line) {
    fail Failure.refused(
      "{file}: a cell holds a line break, on line {line} (a row has to be on one line)"
    )
  }

  csv.decode<T>(source, ',') catch e { fail Failure.refused("{file}: {e}") }
}

// Returns the line where the first cell with a line break begins. CSV allows one, but then two
// stray quotes would hide the rows between them. Any other fault is left for `csv.decode` to
// report.
fn first_line_break(source: Str) -> Int? {
  if not source.has('"') { return none }

  // Up to that cell, each row is one line.
  var rows = csv.reader_with_blank_lines(source.trim_prefix("\u{feff}"), ','), line = 1
  loop {
    has_row = rows.next() catch e {
      return if e.line > line { line } else { none }
    }

    if not has_row { return none }
    if rows.row.any(cell => cell.has('\n') or cell.has('\r')) { return line }
    line += 1
  }
}

fn read_dated_sales(file: cli.File) -> List<DatedSale> {
  read_sales<DatedRow>(file).map(row => DatedSale {
    market: row.market,
    product: row.product,
    units: row.units,
    month: row.month else panic("a DatedRow has a month"),
  })
}

fn read_tables(files: [cli.File]) -> List<FeeTable> {
  var fee_tables = List<FeeTable>()
  for file in files { fee_tables.push(read_json<FeeTable>(file)) }
  fee_tables
}

fn plain_output(options: Options, catalog: Catalog) -> Text {
  sales = read_sales<Sale>(options.sales)
  fee_tables = read_tables(options.fee_tables)
  declarations = fees.declare_all(fee_tables, catalog, sales) catch e {
    fail Failure.refused("{e}")
  }

  if options.json { return json_output(declarations) }
  declarations.map(declared => report.text(declared, options.explain)).join("\n\n")
}

fn year_output(options: Options, catalog: Catalog, year: fees.Year) -> Text {
  sales = read_dated_sales(options.sales)
  fee_tables = read_tables(options.fee_tables)
  markets = fees.file_year(fee_tables, catalog, sales, year) catch e { fail Failure.refused("{e}") }

  if options.json { return json_output(markets) }
  markets.map(filed => report.year_text(filed, year, options.explain)).join("\n\n")
}

fn json_output<T: Json>(markets: List<T>) -> Text { json.pretty(json.encode(markets)) + "\n" }

fn run(options: Options) {
  catalog = read_json<Catalog>(options.products)
  output = if options.year is some(digits) {
    year_output(options, catalog, digits.to_int() else panic("four digits are a number"))
  } else {
    plain_output(options, catalog)
  }

  io.with_stdout(print => print(output)) catch e {
    fail Failure.write_failed("the output is incomplete: {e}")
  }
}

fn report_error(exit_code: u8, message: Str) -> u8 {
  io.report(exit_code, "recycling-fees: {system.unquoted_line(message)}")
}

fn main() -> u8 {
  options = cli.read<Options>("recycling-fees", reject_repeats: true) catch e {
    return cli.report(e)
  }

  run(options) catch failure {
    return match failure {
      :refused(message) => report_error(1, message)
      :read_failed(message) => report_error(2, message)
      :write_failed(message) => report_error(3, message)
    }
  }

  0
}
