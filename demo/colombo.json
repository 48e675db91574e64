{
  "call": "MV Serendib Star, Colombo, voyage 12",
  "currency": "USD",
  "terms": {
    "tariffs": {
      "port dues": {"rate": 0.0455},
      "pilotage": {"rate": 310, "minimum": 620},
      "towage": {"rate": 600},
      "berth": {"rate": 100, "steps": [{"after": 48, "rate": 150}]},
      "fresh water": {"rate": 8}
    },
    "estimate": [
      {"service": "port dues", "quantity": 32110, "heading": "port"},
      {"service": "pilotage", "quantity": 4, "heading": "port"},
      {"service": "towage", "occasion": "arrival", "quantity": 2, "heading": "port"},
      {"service": "towage", "occasion": "departure", "quantity": 2, "heading": "port"},
      {"service": "berth", "quantity": 48},
      {"service": "fresh water", "quantity": 50, "heading": "crew"},
      {"service": "provisions", "price": 1800, "heading": "crew"}
    ],
    "agreement": {
      "owner": {"name": "Serendib Shipping", "tolerance": {"percent": 5, "at_least": 250}},
      "hirers": [
        {"name": "Baltic Charter", "tolerance": {"percent": 10}},
        {"name": "Kandy Tea", "tolerance": {"percent": 10}}
      ],
      "headings": {
        "port": {"Baltic Charter": 1},
        "berth": {"Baltic Charter": 25, "Kandy Tea": 75},
        "crew": {"Serendib Shipping": 1}
      },
      "causes": {
        "engine trouble": {"Serendib Shipping": 1},
        "late cargo": {"Kandy Tea": 1},
        "weather": {"Serendib Shipping": 1, "Baltic Charter": 1, "Kandy Tea": 1}
      }
    }
  },
  "entries": [
    {"type": "payment", "party": "Serendib Shipping", "reference": "TT-101", "amount": 2200},
    {"type": "payment", "party": "Baltic Charter", "reference": "TT-102", "amount": 7000},
    {"type": "payment", "party": "Kandy Tea", "reference": "TT-103", "amount": 3600},

    {"type": "actual", "id": "dues", "service": "port dues", "quantity": 32110},
    {"type": "actual", "id": "pilot", "service": "pilotage", "quantity": 4},
    {"type": "actual", "id": "tug-1", "service": "towage", "occasion": "arrival", "quantity": 2},
    {"type": "actual", "id": "tug-2", "service": "towage", "occasion": "shifting", "cause": "engine trouble"},
    {"type": "actual", "id": "tug-3", "service": "towage", "occasion": "departure", "quantity": 3, "cause": "weather"},
    {"type": "actual", "id": "berth", "service": "berth", "quantity": 58, "cause": "late cargo"},
    {"type": "actual", "id": "stores", "service": "provisions", "price": 1800},

    {"type": "bill", "vendor": "Ports Authority", "number": "7741", "charges": [
      {"id": "dues", "amount": 1461.01},
      {"id": "pilot", "amount": 1240},
      {"id": "berth", "amount": 6300}
    ]},
    {"type": "bill", "vendor": "Lanka Chandlers", "number": "C-88", "charges": [{"id": "stores", "amount": 1742.60}]},
    {"type": "issue"},

    {"type": "refund", "party": "Baltic Charter", "reference": "TT-140", "amount": 498.99},
    {"type": "consent", "party": "Kandy Tea", "reference": "e-mail of 12 January", "amount": 1340},
    {"type": "bill", "vendor": "Harbour Tugs", "number": "T-19", "charges": [
      {"id": "tug-1", "amount": 1200},
      {"id": "tug-2", "amount": 750},
      {"id": "tug-3", "amount": 1900}
    ]},
    {"type": "issue"}
  ]
}
