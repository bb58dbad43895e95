{
  "market": "Southland",
  "currency": "JPY",
  "currency_decimals": 0,
  "counts_as": {"cardboard": "paper"},
  "bonded": {"otherwise": "separately"},
  "built_in_batteries": "with_device",
  "schemes": {"Green Ring": {"minimum": 20000}},
  "categories": {
    "fibre": {"scheme": "Green Ring", "per_kg": 22},
    "other packaging": {"scheme": "Green Ring", "per_kg": 63},
    "appliances": {"scheme": "Green Ring", "per_piece": 45}
  },
  "rules": [
    {"when": {"what": "packaging", "level": "transport"}, "then": {"exempt": "business packaging"}},
    {"when": {"what": "packaging", "kind": "paper"}, "then": {"category": "fibre"}},
    {"when": {"what": "packaging"}, "then": {"category": "other packaging"}},
    {"when": {"what": "other", "kind": "leaflet"}, "then": {"category": "fibre"}},
    {"when": {"what": "device"}, "then": {"category": "appliances"}}
  ]
}
