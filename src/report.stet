// Lays declarations and filings out for people to read.
import fees {
  Adjustment, CurrencyDecimals, Declaration, Entry, Filing, Grams, Kilograms, Money, Pieces,
}
import printf
import unicode { Align }

type Row = List<Text>

// With `explains`, it also lists where each part of each product went.
pub fn text(declared: Declaration, explains: Bool = false) -> Text {
  declaration_text(declared.market, declared, explains)
}

// Each filing in turn, and then the year's declaration, which is all that `explains` applies to.
pub fn year_text(filed: fees.FiledYear, year: fees.Year, explains: Bool) -> Text {
  declared = filed.declaration
  var parts = filed.filings.map(filing => filing_text(filing, declared))
  parts.push(declaration_text("{filed.market}, all of {year.zero_pad(4)}", declared, explains))
  parts.join("\n\n")
}

// The year's declaration gives the market and its currency.
fn filing_text(filing: Filing, declared: Declaration) -> Text {
  decimals = declared.currency_decimals
  heading("{declared.market} {filing.period}", filing.total, declared)
    + lines(filing.lines, decimals)
    + exemptions(filing.exemptions)
    + bills(filing.bills, decimals)
    + product_units(filing.products)
}

fn declaration_text(title: Str, declared: Declaration, explains: Bool) -> Text {
  decimals = declared.currency_decimals
  var out = heading(title, declared.total, declared)
    + lines(declared.lines, decimals)
    + exemptions(declared.exemptions)
    + bills(declared.bills, decimals)
    + unit_fees(declared)
  out += section(
    ["Features that the table doesn't use"],
    declared.unused_features.map(feature => [feature]),
    1,
  )
  if explains {
    header: Row = ["Product", "Part", "Counted as", "Goes to", "Adjustment", "kg", "Pieces"]
    out += section(header, declared.entries.map(entry_row), 4)
  }

  out
}

fn heading(title: Str, total: Money, declared: Declaration) -> Text {
  due = money(total, declared.currency_decimals)
  printf.replace_control_chars("{title}: {due} {declared.currency} due") + "\n"
}

fn lines(listed: [fees.Line], decimals: CurrencyDecimals) -> Text {
  rows: List<Row> = listed.map(line => [
    line.scheme,
    line.category,
    percent(line.adjustment_percent),
    kilograms(line.grams),
    pieces(line.pieces),
    money(line.fee, decimals),
  ])
  section(["Scheme", "Category", "Adjustment", "kg", "Pieces", "Fee"], rows, 2)
}

fn exemptions(listed: [fees.Exemption]) -> Text {
  rows: List<Row> = listed.map(exemption => [exemption.reason, kilograms(exemption.grams)])
  section(["Exempt", "kg"], rows, 1)
}

fn bills(listed: [fees.Bill], decimals: CurrencyDecimals) -> Text {
  var header: Row = ["Scheme", "Fees", "Top-up to minimum", "Due"]
  var rows: List<Row> = listed.map(bill => [
    bill.scheme,
    money(bill.fees, decimals),
    money(bill.top_up, decimals),
    money(bill.due, decimals),
  ])
  if listed.any(bill => bill.waived != 0) {
    header.insert(2, "Waived")
    for at, bill in listed { rows[at].insert(2, money(bill.waived, decimals)) }
  }

  section(header, rows, 1)
}

fn unit_fees(declared: Declaration) -> Text {
  rows: List<Row> = declared.unit_fees.map(row => [
    row.product,
    row.units.with_commas(),
    row.fee.text().with_commas(),
  ])
  section(["Product", "Units", "Fee per unit"], rows, 1)
}

fn product_units(listed: [fees.ProductUnits]) -> Text {
  rows: List<Row> =
    listed.map(row => [row.product, row.units.with_commas(), row.uncredited_returns.with_commas()])
  section(["Product", "Units", "Uncredited returns"], rows, 1)
}

fn entry_row(entry: Entry) -> Row {
  destination = match entry.destination {
    :category(name) => name
    :exempt(reason) => "exempt: {reason}"
  }

  [
    entry.product,
    entry.path,
    entry.subject.describe(),
    destination,
    percent(entry.adjustment_percent),
    kilograms(entry.grams),
    pieces(entry.pieces),
  ]
}

// A table whose first `text_columns` are words and whose others are numbers. It's left out if it
// has no rows.
fn section(header: Row, rows: List<Row>, text_columns: Int) -> Text {
  if rows.is_empty() { return "" }

  alignments =
    List<Align>.filled_by(header.size, at => if at < text_columns { :left } else { :right })
  "\n" + unicode.format_table([header] + rows, alignments)
}

// Amounts are whole coins, so the digits that are cut off are zeros.
fn money(amount: Money, decimals: CurrencyDecimals) -> Text {
  digits = amount.text().with_commas()
  digits[..digits.size - (Money.places - decimals)].trim_suffix(".")
}

fn kilograms(grams: Grams) -> Text { Kilograms.units(grams.units).text().with_commas() }

fn pieces(count: Pieces) -> Text { count.text().without_trailing_zeros().with_commas() }

fn percent(adjustment: Adjustment) -> Text {
  if adjustment == 0 { return "" }

  sign = if adjustment > 0 { "+" } else { "" }
  "{sign}{adjustment.text().without_trailing_zeros()}%"
}

expect money(1234.5, 2) == "1,234.50" and money(1230, 0) == "1,230" and money(0.125, 3) == "0.125"

expect money(-684.97, 2) == "-684.97"
  and money(-0.05, 2) == "-0.05"
  and money(-123_000, 0) == "-123,000"

expect kilograms(1_234_567.891) == "1,234.567891"
expect kilograms(-0.001) == "-0.000001" and pieces(-300) == "-300" and pieces(-0.25) == "-0.25"
expect pieces(1200) == "1,200" and pieces(0) == "0" and pieces(0.25) == "0.25"
expect percent(-12.5) == "-12.5%" and percent(100) == "+100%"

test "money that's in whole coins is printed in full" (coins: u32, decimals: CurrencyDecimals) {
  amount = Money.units(Int(coins) * 10.pow(3 - decimals))
  printed = money(amount, decimals)
  expect Money.read(printed.replace(",", "")) == amount
  expect (printed.cut('.').1 else "").size == decimals
}
