{
  "operators": {
    "Coast": {
      "fares": [
        {"up_to_km": 3, "price": 140},
        {"up_to_km": 7, "price": 170},
        {"up_to_km": 15, "price": 230},
        {"up_to_km": 25, "price": 310},
        {"up_to_km": 40, "price": 450}
      ],
      "expresses": {
        "Seagull": {
          "lines": ["Shore"],
          "supplements": [{"up_to_km": 20, "price": 250}, {"up_to_km": 30, "price": 400}]
        }
      },
      "child_rounding": {"step": 10, "direction": "down"}
    },
    "Metro": {
      "fares": [
        {"up_to_km": 6, "price": 180},
        {"up_to_km": 11, "price": 210},
        {"up_to_km": 19, "price": 260},
        {"price": 300}
      ],
      "short_hops": [
        {"name": "Downtown", "up_to_stops": 2, "price": 110,
          "among": ["Market", "Central", "Museum", "Library"]},
        {"name": "One Stop", "up_to_stops": 1, "price": 130}
      ],
      "child_rounding": {"step": 10, "direction": "up"}
    },
    "Hill": {
      "fares": [
        {"up_to_km": 4, "price": 190},
        {"up_to_km": 9, "price": 250},
        {"up_to_km": 20, "price": 330}
      ]
    }
  },
  "lines": {
    "Shore": {
      "operator": "Coast",
      "stations": {"Harbor": 0, "Dunes": 8.4, "Saltworks": 15.1, "Canal": 19.6, "Westgate": 22.0}
    },
    "Red": {
      "operator": "Metro",
      "stations": {"Westgate": 0, "Market": 2.1, "Central": 4.5, "Museum": 5.7, "Eastgate": 9.0}
    },
    "Blue": {
      "operator": "Metro",
      "stations": {"Stadium": 0, "Central": 3.2, "Library": 5.0, "Northgate": 7.4}
    },
    "Ridge": {
      "operator": "Hill",
      "stations": {"Eastgate": 0, "North Square": 2.6, "Orchard": 4.1, "College": 9.9, "Summit": 16.3}
    }
  },
  "interchanges": [["Northgate", "North Square"]],
  "transfer_discounts": [
    {"shares": {"Coast": 20, "Metro": 10}},
    {"shares": {"Metro": 30, "Hill": 40}, "at": ["Eastgate"]}
  ]
}
