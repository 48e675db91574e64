{
  "call": "MV Lotus, Colombo",
  "currency": "USD",
  "terms": {
    "tariffs": {"towage": {"rate": 600}},
    "estimate": [{"service": "towage", "occasion": "arrival", "quantity": 2, "heading": "port"}],
    "agreement": {
      "owner": {"name": "Owner", "tolerance": {"at_least": 250}},
      "hirers": [{"name": "Hirer", "tolerance": {"percent": 10}}],
      "headings": {"port": {"Owner": 1, "Hirer": 3}},
      "causes": {"engine trouble": {"Owner": 1}}
    }
  },
  "entries": [
    {"type": "payment", "party": "Owner", "reference": "TT-1", "amount": 300},
    {"type": "payment", "party": "Hirer", "reference": "TT-2", "amount": 900},
    {"type": "actual", "id": "tugs", "service": "towage", "occasion": "arrival", "quantity": 3,
     "cause": "engine trouble"},
    {"type": "bill", "vendor": "Harbour Tugs", "number": "19",
     "charges": [{"id": "tugs", "amount": 1800}]},
    {"type": "issue"}
  ]
}
