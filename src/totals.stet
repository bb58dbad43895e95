// Adds entries up into the lines of a declaration, and those into what each scheme is owed.
import json { Json }
import ./amounts { Grams }
import ./entries { Entry }
import ./pricing
import ./shipping { Pieces }
import ./tables { Adjustment, CurrencyDecimals, FeeTable, Money, WeightLimit }

// All that's in one category with one adjustment.
pub data Line is Json {
  scheme: Text,
  category: Text,
  adjustment_percent: Adjustment,
  grams: Grams,
  pieces: Pieces,
  fee: Money,
}

pub data Exemption is Json { reason: Text, grams: Grams }

// `waived` is what a small producer is let off, and `top_up` is what it takes to bring the fees up
// to the scheme's minimum.
pub data Bill is Json { scheme: Text, fees: Money, waived: Money = 0, top_up: Money, due: Money }

data Load { grams: Grams = 0, pieces: Pieces = 0 }

spec fn charged_milligrams(entry: Entry) -> Int {
  if entry.destination is :category(_) { entry.grams.units } else { 0 }
}

spec fn exempt_milligrams(entry: Entry) -> Int {
  if entry.destination is :exempt(_) { entry.grams.units } else { 0 }
}

// Whether these are the totals of the entries that have this category and adjustment.
spec fn adds_up(
  grams: Grams,
  pieces: Pieces,
  entries: [Entry],
  category: Text,
  percent: Adjustment,
) -> Bool {
  grams.units
      == entries.sum(entry => if is_in(entry, category, percent) { entry.grams.units } else { 0 })
    and pieces.units
      == entries.sum(entry => if is_in(entry, category, percent) { entry.pieces.units } else { 0 })
}

spec fn is_in(entry: Entry, category: Text, percent: Adjustment) -> Bool {
  entry.destination is :category(name) and name == category and entry.adjustment_percent == percent
}

// Whether each line is the sum of its entries, and each entry that's charged is in just one line.
pub spec fn are_totals_of(priced: [Line], entries: [Entry]) -> Bool {
  (every line in priced {
    adds_up(line.grams, line.pieces, entries, line.category, line.adjustment_percent)
      and any entry in entries { is_in(entry, line.category, line.adjustment_percent) }
  })
    and (every entry in entries {
      if entry.destination is :category(_) {
        any line in priced { is_in(entry, line.category, line.adjustment_percent) }
      }
    })
    and priced.all_distinct(line => (line.category, line.adjustment_percent))
}

spec fn is_exempt_as(entry: Entry, reason: Text) -> Bool {
  entry.destination is :exempt(own) and own == reason
}

spec fn milligrams_exempt_as(entries: [Entry], reason: Text) -> Int {
  entries.sum(entry => if is_exempt_as(entry, reason) { entry.grams.units } else { 0 })
}

// Whether just the reasons that the entries give are listed, once each and with their own weights.
pub spec fn are_exemptions_of(listed: [Exemption], entries: [Entry]) -> Bool {
  (every exemption in listed {
    exemption.grams.units == milligrams_exempt_as(entries, exemption.reason)
      and any entry in entries { is_exempt_as(entry, exemption.reason) }
  })
    and (every entry in entries {
      if entry.destination is :exempt(reason) {
        any exemption in listed { exemption.reason == reason }
      }
    })
    and listed.all_distinct(exemption => exemption.reason)
}

// Whether the line's fee is what the table asks for its weight and pieces.
pub spec fn is_priced(line: Line, fee_table: FeeTable) -> Bool {
  fee_table.categories.get(line.category) is some(category)
    and line.scheme == category.scheme
    and line.fee >= 0
    and pricing.is_fee(
      line.fee, category, line.grams, line.pieces, line.adjustment_percent,
      fee_table.currency_decimals,
    )
}

// The table has to be the one that the entries were assigned by.
pub fn lines(entries: [Entry], fee_table: FeeTable) -> List<Line> {
  proved require every entry in entries { entry.grams >= 0 and entry.pieces >= 0 }
  proved require every entry in entries {
    if entry.destination is :category(name) { fee_table.categories.has(name) }
  }

  claim if succeeds {
    result.sum(line => line.grams.units) == entries.sum(entry => charged_milligrams(entry))
  }

  claim if succeeds {
    every line in result { is_priced(line, fee_table) }
  }

  claim if succeeds { are_totals_of(result, entries) }

  var priced = List<Line>()
  by_category = loads(entries)
  for (name, adjustment_percent), load in by_category {
    invariant every key: (Text, Adjustment) {
      priced.any(line => (line.category, line.adjustment_percent) == key)
        == (by_category.has(key) and not _rest.has(key))
    }

    category = fee_table.categories[name]
    priced.push(Line {
      scheme: category.scheme,
      category: name,
      adjustment_percent,
      grams: load.grams,
      pieces: load.pieces,
      fee: pricing.fee(
        category, load.grams, load.pieces, adjustment_percent, fee_table.currency_decimals,
      ),
    })
  }

  prove every entry in entries {
    if entry.destination is :category(name) { by_category.has((name, entry.adjustment_percent)) }
  }

  prove are_totals_of(priced, entries)
  priced.sort_by(line => (line.scheme[..], line.category[..], line.adjustment_percent))
  priced
}

fn loads(entries: [Entry]) -> Map<(Text, Adjustment), Load> {
  claim if succeeds {
    result.values().sum(load => load.grams.units) == entries.sum(entry => charged_milligrams(entry))
  }

  claim if succeeds {
    every key, load in result { adds_up(load.grams, load.pieces, entries, key.0, key.1) }
  }

  claim if succeeds {
    every key: (Text, Adjustment) {
      result.has(key) == entries.any(entry => is_in(entry, key.0, key.1))
    }
  }

  claim if succeeds and entries.all(entry => entry.grams >= 0 and entry.pieces >= 0) {
    every _, load in result { load.grams >= 0 and load.pieces >= 0 }
  }

  var by_category = Map<(Text, Adjustment), Load>()
  for at, entry in entries {
    invariant every key: (Text, Adjustment) {
      so_far = by_category.get(key) else Load {}
      adds_up(so_far.grams, so_far.pieces, entries[..at], key.0, key.1)
    }

    invariant every key: (Text, Adjustment) {
      by_category.has(key) == entries[..at].any(done => is_in(done, key.0, key.1))
    }

    :category(name) = entry.destination else continue
    edit load = by_category.get_or_insert((name, entry.adjustment_percent), Load {})
    load.grams = amounts.add(load.grams, entry.grams)
    load.pieces = amounts.add(load.pieces, entry.pieces)
  }

  by_category
}

pub fn exemptions(entries: [Entry]) -> List<Exemption> {
  claim if succeeds {
    result.sum(exemption => exemption.grams.units) == entries.sum(entry => exempt_milligrams(entry))
  }

  claim if succeeds { are_exemptions_of(result, entries) }

  var by_reason = Map<Text, Grams>()
  for at, entry in entries {
    invariant by_reason.values().sum(grams => grams.units)
      == entries[..at].sum(done => exempt_milligrams(done))
    invariant every key: Text {
      (by_reason.get(key) else Grams(0)).units == milligrams_exempt_as(entries[..at], key)
    }

    invariant every key: Text {
      by_reason.has(key) == entries[..at].any(done => is_exempt_as(done, key))
    }

    :exempt(reason) = entry.destination else continue
    edit grams = by_reason.get_or_insert(reason, 0)
    grams = amounts.add(grams, entry.grams)
  }

  listed = by_reason.entry_list().map(entry => Exemption { reason: entry.key, grams: entry.value })
  prove every reason, _ in by_reason {
    any exemption in listed { exemption.reason == reason }
  }

  prove every entry in entries {
    if entry.destination is :exempt(reason) { by_reason.has(reason) }
  }

  prove are_exemptions_of(listed, entries)
  listed.sorted_by(exemption => exemption.reason[..])
}

// Whether the bill is for the scheme's fees or its minimum, whichever is more, or for nothing if
// its lines are within its small-producer limit. There's no minimum without `tops_up`.
pub spec fn is_settled(bill: Bill, priced: [Line], fee_table: FeeTable, tops_up: Bool) -> Bool {
  fee_table.schemes.get(bill.scheme) is some(scheme)
    and bill.fees.units
      == priced.sum(line => if line.scheme == bill.scheme { line.fee.units } else { 0 })
    and bill.fees - bill.waived + bill.top_up == bill.due
    and if scheme.free_up_to_kg is some(limit)
        and milligrams_for(priced, bill.scheme) <= limit.units {
          bill.waived == bill.fees and bill.due == 0
        } else {
          bill.waived == 0
            and bill.due == if tops_up { max(bill.fees, scheme.minimum) } else { bill.fees }
        }
}

spec fn milligrams_for(priced: [Line], scheme: Text) -> Int {
  priced.sum(line => if line.scheme == scheme { line.grams.units } else { 0 })
}

pub spec fn is_payable(bill: Bill, decimals: CurrencyDecimals) -> Bool {
  tables.is_payable(bill.fees, decimals)
    and tables.is_payable(bill.waived, decimals)
    and tables.is_payable(bill.top_up, decimals)
    and tables.is_payable(bill.due, decimals)
}

pub proof fn settled_is_payable(bill: Bill, priced: [Line], fee_table: FeeTable, tops_up: Bool) {
  spec decimals = fee_table.currency_decimals

  require is_settled(bill, priced, fee_table, tops_up)
  require every line in priced { is_priced(line, fee_table) }
  require every _, scheme in fee_table.schemes { tables.is_payable(scheme.minimum, decimals) }

  claim is_payable(bill, decimals)

  fees_are_payable(priced, bill.scheme, decimals)
}

proof fn fees_are_payable(priced: [Line], scheme: Text, decimals: CurrencyDecimals) {
  require every line in priced { tables.is_payable(line.fee, decimals) }
  claim tables.is_payable(
    Money.units(priced.sum(line => if line.scheme == scheme { line.fee.units } else { 0 })),
    decimals,
  )

  if priced.size > 0 {
    fees_are_payable(priced[..priced.size - 1], scheme, decimals)
  }
}

// Returns a bill for each scheme that has a line.
pub fn bills(priced: [Line], fee_table: FeeTable, tops_up: Bool) -> List<Bill> {
  proved require every line in priced { line.fee >= 0 and fee_table.schemes.has(line.scheme) }

  claim if succeeds {
    every bill in result { is_settled(bill, priced, fee_table, tops_up) }
  }

  claim if succeeds {
    every line in priced { result.count(bill => bill.scheme == line.scheme) == 1 }
  }

  claim if succeeds {
    every bill in result {
      any line in priced { line.scheme == bill.scheme }
    }
  }

  claim if succeeds { result.all_distinct(bill => bill.scheme) }

  var found = List<Bill>()
  for line in priced {
    if found.any(bill => bill.scheme == line.scheme) { continue }
    found.push(bill_for(line.scheme, priced, fee_table, tops_up))
  }

  found
}

fn bill_for(scheme: Text, priced: [Line], fee_table: FeeTable, tops_up: Bool) -> Bill {
  claim if succeeds {
    result.scheme == scheme and is_settled(result, priced, fee_table, tops_up)
  }

  var fees = Money(0)
  for line in priced {
    if line.scheme == scheme { fees = amounts.add(fees, line.fee) }
  }

  terms = fee_table.schemes[scheme]
  if terms.free_up_to_kg is some(limit) and is_within(limit, scheme, priced) {
    return Bill { scheme, fees, waived: fees, top_up: 0, due: 0 }
  }

  due = if tops_up { max(fees, terms.minimum) } else { fees }
  Bill { scheme, fees, top_up: due - fees, due }
}

fn is_within(limit: WeightLimit, scheme: Text, priced: [Line]) -> Bool {
  claim result == (milligrams_for(priced, scheme) <= limit.units)

  // Together, the lines may weigh more than Grams can hold.
  priced.sum(line => if line.scheme == scheme { i128(line.grams.units) } else { 0 }) <= limit.units
}

pub fn total_due(billed: [Bill]) -> Money {
  claim if succeeds { result.units == billed.sum(bill => bill.due.units) }
  claim if succeeds {
    every decimals: CurrencyDecimals {
      if every bill in billed { tables.is_payable(bill.due, decimals) } {
        tables.is_payable(result, decimals)
      }
    }
  }

  var total = Money(0)
  for bill in billed { total = amounts.add(total, bill.due) }
  total
}
