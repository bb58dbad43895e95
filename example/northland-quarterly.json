{
  "market": "Northland",
  "currency": "EUR",
  "filing": "quarterly",
  "counts_as": {"cardboard": "paper", "pe": "plastic", "pet": "plastic", "pp": "plastic"},
  "bonded": {"threshold_percent": 95, "otherwise": "composite"},
  "built_in_batteries": "as_batteries",
  "schemes": {"PackLoop": {"minimum": 75}, "CellBack": {"minimum": 1000}, "VoltCycle": {}},
  "categories": {
    "paper": {"scheme": "PackLoop", "per_kg": 0.21, "adjustments": {"recycled": -10}},
    "plastic": {"scheme": "PackLoop", "per_kg": 0.95, "adjustments": {"carbon_black": 50}},
    "composites": {"scheme": "PackLoop", "per_kg": 1.1},
    "small cells": {"scheme": "CellBack", "per_piece": 0.012},
    "large cells": {"scheme": "CellBack", "per_kg": 0.8},
    "small equipment": {"scheme": "VoltCycle", "per_kg": 0.14, "per_piece": 0.02}
  },
  "rules": [
    {"when": {"what": "packaging", "level": "transport", "feature": "reusable"}, "then": {"exempt": "reusable transport packaging"}},
    {"when": {"what": "packaging", "kind": "paper"}, "then": {"category": "paper"}},
    {"when": {"what": "packaging", "kind": "plastic"}, "then": {"category": "plastic"}},
    {"when": {"what": "composite"}, "then": {"category": "composites"}},
    {"when": {"what": "battery", "up_to_grams": 50}, "then": {"category": "small cells"}},
    {"when": {"what": "battery"}, "then": {"category": "large cells"}},
    {"when": {"what": "device"}, "then": {"category": "small equipment"}},
    {"when": {"what": "other", "kind": "leaflet"}, "then": {"exempt": "not packaging"}}
  ]
}
