{
  "speaker": {
    "items": [
      {"type": "packaging", "name": "box", "materials": {"cardboard": 120, "pe": 4}, "contents": [
        {"type": "packaging", "name": "tray", "materials": {"pet": 18}, "features": ["carbon_black"]},
        {"type": "packaging", "name": "pouch", "materials": {"paper": 8, "pe": 1.5, "aluminium": 0.5}, "contents": [
          {"type": "device", "name": "speaker", "kind": "audio", "grams": 540, "batteries": [
            {"name": "pack", "chemistry": "lithium_ion", "grams": 90}
          ]}
        ]},
        {"type": "other", "name": "manual", "kind": "leaflet", "grams": 12}
      ]}
    ],
    "shipping": [
      {"holds": 12, "items": [
        {"type": "packaging", "name": "carton", "materials": {"cardboard": 650}, "features": ["recycled"]},
        {"type": "packaging", "name": "tape", "materials": {"pp": 5}}
      ]},
      {"holds": 40, "items": [
        {"type": "packaging", "name": "pallet", "materials": {"wood": 22000}, "features": ["reusable"]}
      ]}
    ]
  },
  "remote": {
    "items": [
      {"type": "packaging", "name": "blister", "materials": {"cardboard": 9, "pet": 6}, "is_separable": true, "contents": [
        {"type": "device", "name": "remote", "kind": "accessory", "grams": 62},
        {"type": "battery", "name": "AAA", "count": 2, "chemistry": "alkaline", "grams": 11.5}
      ]}
    ],
    "shipping": [
      {"holds": 50, "items": [{"type": "packaging", "name": "carton", "materials": {"cardboard": 400}}]}
    ]
  }
}
