// Lays a declaration out for people to read.
import fees { Adjustment, CurrencyDecimals, Declaration, Entry, Grams, Kilograms, Money, Pieces }
import printf
import unicode { Align }

type Row = List<Text>

// With `explains`, it also lists where each part of each product went.
pub fn text(declared: Declaration, explains: Bool = false) -> Text {
  total = money(declared.total, declared.currency_decimals)
  var out =
    printf.replace_control_chars("{declared.market}: {total} {declared.currency} due") + "\n"
  out += lines(declared) + exemptions(declared) + bills(declared) + unit_fees(declared)
  out += section(
    ["Features that the table doesn't use"],
    declared.unused_features.map(feature => [feature]),
    1,
  )
  if explains {
    header: Row = ["Product", "Part", "Counted as", "Goes to", "Adjustment", "kg", "Pieces"]
    out += section(header, declared.entries.map(entry_row), 4)
  }

  out
}

fn lines(declared: Declaration) -> Text {
  rows: List<Row> = declared.lines.map(line => [
    line.scheme,
    line.category,
    percent(line.adjustment_percent),
    kilograms(line.grams),
    pieces(line.pieces),
    money(line.fee, declared.currency_decimals),
  ])
  section(["Scheme", "Category", "Adjustment", "kg", "Pieces", "Fee"], rows, 2)
}

fn exemptions(declared: Declaration) -> Text {
  rows: List<Row> =
    declared.exemptions.map(exemption => [exemption.reason, kilograms(exemption.grams)])
  section(["Exempt", "kg"], rows, 1)
}

fn bills(declared: Declaration) -> Text {
  decimals = declared.currency_decimals
  var header: Row = ["Scheme", "Fees", "Top-up to minimum", "Due"]
  var rows: List<Row> = declared.bills.map(bill => [
    bill.scheme,
    money(bill.fees, decimals),
    money(bill.top_up, decimals),
    money(bill.due, decimals),
  ])
  if declared.bills.any(bill => bill.waived != 0) {
    header.insert(2, "Waived")
    for at, bill in declared.bills { rows[at].insert(2, money(bill.waived, decimals)) }
  }

  section(header, rows, 1)
}

fn unit_fees(declared: Declaration) -> Text {
  rows: List<Row> = declared.unit_fees.map(row => [
    row.product,
    row.units.with_commas(),
    row.fee.text().with_commas(),
  ])
  section(["Product", "Units", "Fee per unit"], rows, 1)
}

fn entry_row(entry: Entry) -> Row {
  destination = match entry.destination {
    :category(name) => name
    :exempt(reason) => "exempt: {reason}"
  }

  [
    entry.product,
    entry.path,
    entry.subject.describe(),
    destination,
    percent(entry.adjustment_percent),
    kilograms(entry.grams),
    pieces(entry.pieces),
  ]
}

// A table whose first `text_columns` are words and whose others are numbers. It's left out if it
// has no rows.
fn section(header: Row, rows: List<Row>, text_columns: Int) -> Text {
  if rows.is_empty() { return "" }

  alignments =
    List<Align>.filled_by(header.size, at => if at < text_columns { :left } else { :right })
  "\n" + unicode.format_table([header] + rows, alignments)
}

// Amounts are whole coins, so the digits that are cut off are zeros.
fn money(amount: Money, decimals: CurrencyDecimals) -> Text {
  digits = amount.text().with_commas()
  digits[..digits.size - (Money.places - decimals)].trim_suffix(".")
}

fn kilograms(grams: Grams) -> Text { Kilograms.units(grams.units).text().with_commas() }

fn pieces(count: Pieces) -> Text { count.text().without_trailing_zeros().with_commas() }

fn percent(adjustment: Adjustment) -> Text {
  if adjustment == 0 { return "" }

  sign = if adjustment > 0 { "+" } else { "" }
  "{sign}{adjustment.text().without_trailing_zeros()}%"
}

expect money(1234.5, 2) == "1,234.50" and money(1230, 0) == "1,230" and money(0.125, 3) == "0.125"
expect kilograms(1_234_567.891) == "1,234.567891"
expect pieces(1200) == "1,200" and pieces(0) == "0" and pieces(0.25) == "0.25"
expect percent(-12.5) == "-12.5%" and percent(100) == "+100%"

test "money that's in whole coins is printed in full" (coins: u32, decimals: CurrencyDecimals) {
  amount = Money.units(Int(coins) * 10.pow(3 - decimals))
  printed = money(amount, decimals)
  expect Money.read(printed.replace(",", "")) == amount
  expect (printed.cut('.').1 else "").size == decimals
}
