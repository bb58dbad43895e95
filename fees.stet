// The library's entry point, which declares sales, or files a year, in every market. It uses no
// ports.
pub module

import time
import ./src/amounts { TooLarge }
import ./src/bonded
import ./src/declaration { UnknownProduct }
import ./src/entries
import ./src/filings
import ./src/goods
import ./src/periods
import ./src/products
import ./src/returns
import ./src/shipping
import ./src/slips { Slip }
import ./src/spares
import ./src/tables
import ./src/totals
import ./src/validation
import ./src/years

// Products and sales.
pub type Catalog = declaration.Catalog
pub type Product = products.Product
pub type Carton = products.Carton
pub type Level = products.Level
pub type Item = products.Item
pub type Packaging = products.Packaging
pub type Device = products.Device
pub type Battery = products.Battery
pub type Other = products.Other
pub type Materials = products.Materials
pub type Features = products.Features
pub type Count = products.Count
pub type Weight = products.Weight
pub type Grams = amounts.Grams
pub type Kilograms = amounts.Kilograms
pub type Sale = declaration.Sale
pub type Units = shipping.Units
pub type DatedSale = returns.DatedSale
pub type YearMonth = time.YearMonth
pub type Year = time.Year

// Fee tables.
pub type FeeTable = tables.FeeTable
pub type CurrencyDecimals = tables.CurrencyDecimals
pub type Frequency = periods.Frequency
pub type Policy = bonded.Policy
pub type Threshold = bonded.Threshold
pub type Fallback = bonded.Fallback
pub type Percent = bonded.Percent
pub type BuiltInBatteries = tables.BuiltInBatteries
pub type Scheme = tables.Scheme
pub type Minimum = tables.Minimum
pub type WeightLimit = tables.WeightLimit
pub type Category = tables.Category
pub type Rate = tables.Rate
pub type Adjustment = tables.Adjustment
pub type Rule = tables.Rule
pub type Condition = tables.Condition
pub type What = tables.What
pub type Destination = tables.Destination

// Declarations, filings and refusals.
pub type Declaration = declaration.Declaration
pub type FiledYear = years.FiledYear
pub type Filing = filings.Filing
pub type ProductUnits = returns.ProductUnits
pub type Line = totals.Line
pub type Exemption = totals.Exemption
pub type Bill = totals.Bill
pub type UnitFee = declaration.UnitFee
pub type Entry = entries.Entry
pub type Subject = tables.Subject
pub type Pieces = shipping.Pieces
pub type Money = tables.Money
pub type Price = tables.Price
pub type TableError = validation.TableError
pub type Uncovered = entries.Uncovered
pub type GoodsInShipping = goods.GoodsInShipping
pub type RepeatedBattery = spares.RepeatedBattery

// Why a market couldn't be declared.
pub data Refusal { market: Text, reason: Reason }

pub type Reason =
  | no_table
  | two_tables
  | bad_table(TableError)
  | unknown_product(Text)
  | another_year(product: Text, month: YearMonth)
  | uncovered(Uncovered)
  | goods_in_shipping(GoodsInShipping)
  | repeated_battery(RepeatedBattery)
  | too_large

Refusal is Shown {
  fn text(self) -> Text {
    why = match @reason {
      :no_table => "it has sales, but no fee table"
      :two_tables => "it has more than one fee table"
      :bad_table(:unknown_category(name)) => "a rule names the category {name}, which isn't defined"
      :bad_table(:unknown_scheme(name)) => "a category names the scheme {name}, which isn't defined"
      :bad_table(:minimum_too_fine(name)) =>
        "the minimum of {name} has more decimals than the currency"
      :bad_table(:renamed_material(name)) =>
        "a rule asks for {name}, which counts_as gives another name"
      :bad_table(:never_built_in(what)) =>
        "a rule for {what.name} asks for is_built_in, which is only true of batteries"
      :bad_table(:hidden_rule(place, hidden_by)) => "rule {place} is hidden by rule {hidden_by}"
      :bad_table(:fractional_threshold(percent)) => "threshold_percent is {percent.text().without_trailing_zeros()}, which looks like a fraction, "
        + "but 95% is written 95"
      :unknown_product(name) => "it has sales of {name}, which isn't among the products"
      :another_year(product, month) =>
        "it has sales of {product} in {month}, which is in another year"
      :uncovered(gap) => "no rule covers {gap.path} in {gap.product} ({gap.subject.describe()})"
      :goods_in_shipping(stray) =>
        "a shipping layer of {stray.product} has a device or a battery at {stray.path}, "
          + "but goods belong in the product's own items"
      :repeated_battery(repeat) =>
        "{repeat.product} has a battery at {repeat.path} with the name and chemistry of a built-in "
          + "one, but a real spare needs a name of its own"
      :too_large => "a weight, a count or a fee is too large to work out"
    }

    // A LogLine quotes a name that isn't one plain word, which shows up a stray space.
    market: LogLine = "market {@market}"
    "{market}: {why}"
  }
}

// The slip in a product that the reason names, if it's for one.
spec fn slip_in(reason: Reason) -> Slip? {
  match reason {
    :uncovered(gap) => :uncovered(gap)
    :goods_in_shipping(stray) => :goods_in_shipping(stray)
    :repeated_battery(repeat) => :repeated_battery(repeat)
    else => none
  }
}

// Whether the input really has the fault that the refusal names.
spec fn is_justified(
  refusal: Refusal,
  fee_tables: [FeeTable],
  catalog: Catalog,
  sales: [Sale],
) -> Bool {
  market = refusal.market
  table_count = fee_tables.count(fee_table => fee_table.market == market)
  match refusal.reason {
    :no_table => table_count == 0 and any sale in sales { sale.market == market }
    :two_tables => table_count > 1
    :bad_table(fault) => any fee_table in fee_tables {
      fee_table.market == market and validation.is_justified(fault, fee_table)
    }
    :unknown_product(name) => declaration.is_unknown(name, market, catalog, sales)
    :another_year(_, _) => false  // These sales have no months.
    :too_large => true            // Where the limits lie is only tested.
    else => slip_in(refusal.reason) is some(slip) and any fee_table in fee_tables {
      fee_table.market == market and declaration.is_slip_in_sales(slip, fee_table, catalog, sales)
    }
  }
}

// Returns a declaration for each table, in the same order.
pub fn declare_all(fee_tables: [FeeTable], catalog: Catalog, sales: [Sale]) -> List<Declaration>
    fails Refusal {
  // Each sale is in exactly one declaration.
  claim if succeeds {
    every sale in sales {
      fee_tables.count(fee_table => fee_table.market == sale.market) == 1
    }
  }

  claim if succeeds {
    result.size == fee_tables.size and every at in 0..result.size {
      declaration.is_declared(result[at], fee_tables[at], catalog, sales, tops_up: true)
    }
  }

  claim if succeeds {
    every fee_table in fee_tables { validation.has_nothing_misleading(fee_table) }
  }

  claim if fails Refusal(refusal) { is_justified(refusal, fee_tables, catalog, sales) }
  claim never panics except ["deep recursion"]
  claim terminates

  markets = markets_of(fee_tables)
  for sale in sales {
    if not markets.has(sale.market) { fail Refusal { market: sale.market, reason: :no_table } }
  }

  var declarations = List<Declaration>()
  for fee_table in fee_tables {
    declarations.push(
      in_market(fee_table.market, () => declaration.declare(fee_table, catalog, sales))
    )
  }

  declarations
}

spec fn sales_in(market: Text, sales: [DatedSale]) -> List<DatedSale> {
  sales.filter(sale => sale.market == market)
}

// Whether the rows, the tables or some period's units to date really have that fault.
spec fn is_justified_in_year(
  refusal: Refusal,
  fee_tables: [FeeTable],
  catalog: Catalog,
  sales: [DatedSale],
  year: Year,
) -> Bool {
  own = sales_in(refusal.market, sales)
  match refusal.reason {
    :no_table => not own.is_empty()
      and every fee_table in fee_tables { fee_table.market != refusal.market }
    :unknown_product(name) => not catalog.has(name) and any sale in own { sale.product == name }
    :another_year(product, month) => month.year != year
      and any sale in own { sale.product == product and sale.month == month }
    :two_tables | :bad_table(_) | :too_large => is_justified(refusal, fee_tables, catalog, [])
    else => slip_in(refusal.reason) is some(slip) and any fee_table in fee_tables {
      fee_table.market == refusal.market and years.is_slip_in_year(slip, fee_table, catalog, own)
    }
  }
}

// Returns the year's filings for each table, in the same order.
pub fn file_year(
  fee_tables: [FeeTable],
  catalog: Catalog,
  sales: [DatedSale],
  year: Year,
) -> List<FiledYear> fails Refusal {
  // Each row is in the year, and in exactly one market's filings.
  claim if succeeds {
    every sale in sales {
      sale.month.year == year
        and catalog.has(sale.product)
        and fee_tables.count(fee_table => fee_table.market == sale.market) == 1
    }
  }

  claim if succeeds { result.size == fee_tables.size }
  claim if succeeds {
    every filed in result {
      years.agrees_with_declaration(filed) and years.never_overcredits(filed.filings)
    }
  }

  // So the other claims and the lemmas about `years.file` hold here too.
  claim if succeeds {
    every at, fee_table in fee_tables {
      own = sales_in(fee_table.market, sales)
      years.file(fee_table, catalog, own, year) returns _
        and identical(result[at], years.file(fee_table, catalog, own, year))
    }
  }

  claim if fails Refusal(refusal) {
    is_justified_in_year(refusal, fee_tables, catalog, sales, year)
  }

  claim never panics except ["deep recursion"]
  claim terminates

  markets = markets_of(fee_tables)
  for sale in sales {
    if not markets.has(sale.market) { fail Refusal { market: sale.market, reason: :no_table } }
    if sale.month.year != year {
      fail Refusal { market: sale.market, reason: :another_year(sale.product, sale.month) }
    }
  }

  var filed = List<FiledYear>()
  for at, fee_table in fee_tables {
    invariant every done in fee_tables[..at] {
      every sale in sales {
        if sale.market == done.market { catalog.has(sale.product) }
      }
    }

    own = sales.filter(sale => sale.market == fee_table.market)
    filed.push(in_market(fee_table.market, () => years.file(fee_table, catalog, own, year)))
  }

  filed
}

// Fails if two tables are for one market.
fn markets_of(fee_tables: [FeeTable]) -> Set<Text> {
  claim if succeeds {
    every market: Text {
      fee_tables.count(fee_table => fee_table.market == market)
        == if result.has(market) { 1 } else { 0 }
    }
  }

  var markets = Set<Text>()
  for at, fee_table in fee_tables {
    invariant every market: Text {
      fee_tables[..at].count(done => done.market == market)
        == if markets.has(market) { 1 } else { 0 }
    }

    if markets.has(fee_table.market) {
      fail Refusal { market: fee_table.market, reason: :two_tables }
    }

    markets.add(fee_table.market)
  }

  markets
}

// Does one market's work, and turns its failure into a refusal that names the market.
fn in_market<T: Owned>(
  market: Text,
  work: fn() -> T fails TableError | UnknownProduct | Slip | TooLarge,
) -> T {
  work() catch e {
    reason: Reason = match e {
      TableError(error) => :bad_table(error)
      UnknownProduct(product) => :unknown_product(product.name)
      Slip(:uncovered(gap)) => :uncovered(gap)
      Slip(:goods_in_shipping(stray)) => :goods_in_shipping(stray)
      Slip(:repeated_battery(repeat)) => :repeated_battery(repeat)
      TooLarge(_) => :too_large
    }

    fail Refusal { market, reason }
  }
}
