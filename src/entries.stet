// Assigns each share of a product to a fee category or an exemption.
import json { Json }
import ./amounts { Grams }
import ./matching
import ./pricing
import ./products { Product }
import ./shipping { Pieces, Share, Units }
import ./slips { Slip }
import ./spares
import ./tables { Adjustment, Destination, FeeTable, Subject }

// One row of the audit trail: what something was taken for, and where it went.
pub data Entry is Json {
  product: Text,
  path: Text,
  subject: Subject,
  grams: Grams,
  pieces: Pieces,
  destination: Destination,
  adjustment_percent: Adjustment,
}

// No rule matches this. It isn't taken to be exempt, since a gap in a table would then underpay.
pub data Uncovered { product: Text, path: Text, subject: Subject }

// The table has to have been validated.
pub fn assign(name: Str, product: Product, units: Units, fee_table: FeeTable) -> List<Entry> {
  claim if succeeds {
    result.sum(entry => entry.grams.units) == shipping.shipped_milligrams(product, units)
  }

  // Nothing is exempt, or in a category, without a rule for its sort of thing that says so.
  claim if succeeds {
    every entry in result { has_rule(entry, fee_table) }
  }

  claim if succeeds {
    every entry in result { is_classified(entry, fee_table) }
  }

  claim if succeeds {
    every entry in result {
      entry.product == name and entry.grams >= 0 and entry.pieces >= 0
    }
  }

  claim if succeeds { are_entries_of(result, product, units, fee_table) }
  claim if succeeds { spares.has_no_repeat(product.items) }

  claim if fails Slip(slip) {
    slip.product() == name and slips.has_slip(product, slip, units, fee_table)
  }

  slips.check(name, product)

  var assigned = List<Entry>()
  shares = shipping.shares(product, units, fee_table)
  for at, share in shares {
    invariant identical(assigned.map(entry => entry.share()), shares[..at])

    destination = matching.destination(fee_table.rules, share.subject)
      else fail Slip.uncovered(Uncovered {
        product: name,
        path: share.path,
        subject: share.subject,
      })

    adjustment_percent: Adjustment = match destination {
      :category(category) =>
        pricing.adjustment(fee_table.categories[category], share.subject.features)
      :exempt(_) => 0
    }

    assigned.push(Entry {
      product: name,
      path: share.path,
      subject: share.subject,
      grams: share.grams,
      pieces: share.pieces,
      destination,
      adjustment_percent,
    })
  }

  assigned
}

pub spec fn has_rule(entry: Entry, fee_table: FeeTable) -> Bool {
  any rule in fee_table.rules {
    rule.then == entry.destination and matching.is_for(rule, entry.subject.what)
  }
}

// Whether the entry is where its first rule sends it, with the adjustment for its own features.
pub spec fn is_classified(entry: Entry, fee_table: FeeTable) -> Bool {
  matching.is_sent_to(entry.destination, entry.subject, fee_table.rules)
    and match entry.destination {
      :category(name) => fee_table.categories.get(name) is some(category)
        and entry.adjustment_percent.units == pricing.basis_points(category, entry.subject.features)
      :exempt(_) => entry.adjustment_percent == 0
    }
}

spec fn Entry.share(self) -> Share {
  Share { path: @path, subject: @subject, grams: @grams, pieces: @pieces }
}

// Whether there's one entry for each share of these units, and no other.
pub spec fn are_entries_of(
  found: [Entry],
  product: Product,
  units: Int,
  fee_table: FeeTable,
) -> Bool {
  shipping.are_shares_of(
    found.map(entry => entry.share()),
    product.items,
    product.shipping,
    units,
    fee_table,
  )
}

// Whether it's one of the product's shares, and meets the conditions of no rule.
pub spec fn is_gap(gap: Uncovered, product: Product, units: Int, fee_table: FeeTable) -> Bool {
  matching.is_uncovered(gap.subject, fee_table.rules) and any shares: List<Share> {
    shipping.are_shares_of(shares, product.items, product.shipping, units, fee_table)
      and any share in shares {
        share.path == gap.path and identical(share.subject, gap.subject)
      }
  }
}
