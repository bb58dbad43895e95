// The command, which reads the files, calls the library and prints the declarations.
import cli
import csv
import fees { Catalog, FeeTable, Sale }
import io
import json { Json }
import system
import ./report

// Works out the recycling fees for packaging, batteries and electronics in each market.
data Options {
  products: cli.File,      // what each product is made of, in JSON
  sales: cli.File,         // a CSV file with the columns market, product and units
  fee_tables: TableFiles,  // one market's fee table, in JSON
  json: Bool,              // print JSON, which always has the audit trail
  explain: Bool,           // also list where each part of each product went
}

type TableFiles = List<cli.File> where it.size > 0

Options is cli.Cli { fee_tables as "TABLE" }

// Each case holds the message for the user.
type Failure = refused(Text) | read_failed(Text) | write_failed(Text)

fn read_text(file: cli.File) -> Text {
  contents = io.read(file.path()) catch e { fail Failure.read_failed("{e}") }
  contents.into_text() else fail Failure.refused("{file}: it isn't UTF-8")
}

// A field that isn't known is refused, since a misspelled rate would otherwise count as 0.
fn read_json<T: Json + Owned>(file: cli.File) -> T {
  source = read_text(file)
  json.decode_strict<T>(source) catch e { fail Failure.refused("{file}: {describe(e)}") }
}

// The error's own text is meant for logs, so it hides the names of products and categories.
fn describe(error: json.Error) -> Text {
  if error.path.is_empty() { "{error.reason}" } else { "{error.path}: {error.reason}" }
}

fn read_sales(file: cli.File) -> List<Sale> {
  source = read_text(file)
  csv.decode<Sale>(source, ',') catch e { fail Failure.refused("{file}: {e}") }
}

fn run(options: Options) {
  catalog = read_json<Catalog>(options.products)
  sales = read_sales(options.sales)
  var fee_tables = List<FeeTable>()
  for file in options.fee_tables { fee_tables.push(read_json<FeeTable>(file)) }

  declarations = fees.declare_all(fee_tables, catalog, sales) catch e {
    fail Failure.refused("{e}")
  }

  output = if options.json {
    json.pretty(json.encode(declarations)) + "\n"
  } else {
    declarations.map(declared => report.text(declared, options.explain)).join("\n\n")
  }

  io.with_stdout(print => print(output)) catch e {
    fail Failure.write_failed("the output is incomplete: {e}")
  }
}

fn report_error(exit_code: u8, message: Str) -> u8 {
  io.report(exit_code, "recycling-fees: {system.unquoted_line(message)}")
}

fn main() -> u8 {
  options = cli.read<Options>("recycling-fees", reject_repeats: true) catch e {
    return cli.report(e)
  }

  run(options) catch failure {
    return match failure {
      :refused(message) => report_error(1, message)
      :read_failed(message) => report_error(2, message)
      :write_failed(message) => report_error(3, message)
    }
  }

  0
}
