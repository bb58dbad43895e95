import ./tables { Destination, Subject }

const source = `
  {
    "market": "north", "currency": "EUR",
    "bonded": {"otherwise": "separately"}, "built_in_batteries": "as_batteries",
    "schemes": {"Loop": {"minimum": 10}, "Volt": {"minimum": 5}},
    "categories": {
      "paper": {"scheme": "Loop", "per_kg": 1},
      "glass": {"scheme": "Loop", "per_kg": 2},
      "cells": {"scheme": "Volt", "per_piece": 3}
    },
    "rules": []
  }
  `

fn market() -> FeeTable { json.decode_strict<FeeTable>(source) }

fn entry(destination: Destination, grams: Grams, adjustment_percent: Adjustment = 0) -> Entry {
  subject = Subject { what: :other, kind: none, level: :sales, features: Set(), grams_each: grams }
  Entry { product: "kit", path: "part", subject, grams, pieces: 1, destination, adjustment_percent }
}

test "entries are added up by category and adjustment before they're priced" {
  found = [
    entry(:category("paper"), 1000, 50),
    entry(:category("paper"), 3),
    entry(:exempt("manual"), 7),
    entry(:category("paper"), 3),
    entry(:exempt("crate"), 1),
    entry(:exempt("manual"), 2),
  ]
  expect lines(found, market()).map(line => "{line.grams} {line.pieces} {line.fee}")
    == ["6.000 2.000000 0.010", "1000.000 1.000000 1.500"]
  expect exemptions(found)
    == [Exemption { reason: "crate", grams: 1 }, Exemption { reason: "manual", grams: 9 }]
}

fn billed(found: [Entry]) -> List<Bill> { bills(lines(found, market()), market(), tops_up: true) }

test "a minimum applies to all of a scheme's lines together" {
  paper = entry(:category("paper"), 4000)
  expect billed([paper, entry(:category("glass"), 2995)])
    == [Bill { scheme: "Loop", fees: 9.99, top_up: 0.01, due: 10 }]
  expect billed([paper, entry(:category("glass"), 3005)])
    == [Bill { scheme: "Loop", fees: 10.01, top_up: 0, due: 10.01 }]
}

test "each scheme has its own minimum, which is owed only if something is declared to it" {
  expect billed([entry(:category("cells"), 1), entry(:category("paper"), 1, -100)]) == [
    Bill { scheme: "Loop", fees: 0, top_up: 10, due: 10 },
    Bill { scheme: "Volt", fees: 3, top_up: 2, due: 5 },
  ]
  expect billed([entry(:exempt("manual"), 1)]).is_empty()
}

fn billed_with_limit(limit: WeightLimit, found: [Entry]) -> List<Bill> {
  var fee_table = market()
  fee_table.schemes["Loop"].free_up_to_kg = limit
  bills(lines(found, fee_table), fee_table, tops_up: true)
}

test "a small-producer limit counts all of its own scheme's lines, and nothing else" {
  found = [
    entry(:category("paper"), 1000),
    entry(:category("glass"), 2000),
    entry(:category("cells"), 1),
    entry(:exempt("manual"), 1),
  ]
  volt = Bill { scheme: "Volt", fees: 3, top_up: 2, due: 5 }
  expect billed_with_limit(3, found)
    == [Bill { scheme: "Loop", fees: 5, waived: 5, top_up: 0, due: 0 }, volt]
  expect billed_with_limit(2.999999, found)
    == [Bill { scheme: "Loop", fees: 5, top_up: 5, due: 10 }, volt]
}

test "lines that weigh nothing are waived by a limit of 0, but not if there's no limit" {
  speck = Entry { ..entry(:category("paper"), 1), grams: 0 }
  expect billed_with_limit(0, [speck])[0].due == 0
  expect billed([speck])[0].due == 10
}

test "lines that together weigh more than any limit are billed" {
  most = Grams.units(Int.max_value())
  found = [entry(:category("paper"), most), entry(:category("glass"), most)]
  expect billed_with_limit(amounts.Kilograms.units(most.units), found)[0].waived == 0
}

test "a bill that was written with no `waived` can still be read" {
  expect json.decode_strict<Bill>(`{"scheme": "Loop", "fees": 4, "top_up": 6, "due": 10}`).waived
    == 0
}

test "before the year's last period, nothing is topped up" {
  expect bills(lines([entry(:category("paper"), 4000)], market()), market(), tops_up: false)
    == [Bill { scheme: "Loop", fees: 4, top_up: 0, due: 4 }]
}
