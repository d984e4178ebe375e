{
  "records": {
    "as_of": "2026-07-01",
    "look_back_months": 24,
    "units": [
      {"name": "G1", "old_share": 62.0, "corrected_share": 62.0,
       "deeds": [{"owner": "Ana Ruiz", "from": "2015-04-01"}]},
      {"name": "G2", "old_share": 58.0, "corrected_share": 55.5,
       "deeds": [{"owner": "Ben Okafor", "from": "2012-09-15"},
                 {"owner": "Chloe Park", "from": "2025-05-01", "takes_over_past": true}]},
      {"name": "1A", "old_share": 80.0, "corrected_share": 80.0,
       "deeds": [{"owner": "Dev Shah", "from": "2019-02-01"}]},
      {"name": "2A", "old_share": 80.0, "corrected_share": 91.25,
       "deeds": [{"owner": "Eva Lind", "from": "2010-06-01"},
                 {"owner": "Femi Cole", "from": "2025-03-15"}]}
    ],
    "categories": {
      "general": {},
      "elevator": {"corrected_rule": {"exempt": ["G1", "G2"]}}
    },
    "budgets": [
      {"year": 2023, "costs": [{"category": "general", "amount": 11000.00}]},
      {"year": 2024, "costs": [{"category": "general", "amount": 12000.00},
                               {"category": "elevator", "amount": 2400.00}]},
      {"year": 2025, "costs": [{"category": "general", "amount": 12600.00},
                               {"category": "elevator", "amount": 2500.00},
                               {"category": "elevator", "amount": 900.00, "billed_as": "general"}]},
      {"year": 2026, "costs": [{"category": "general", "amount": 13000.00},
                               {"category": "elevator", "amount": 2600.00}]}
    ]
  },
  "installments": {"first_due": "2026-08-01", "count": 3, "minimum": 50.00},
  "journal": [
    {"type": "release", "date": "2026-07-20", "amount": 300.00},
    {"type": "payment", "date": "2026-08-01", "owner": "Dev Shah", "amount": 300.00},
    {"type": "payment", "date": "2026-08-03", "owner": "Femi Cole", "amount": 500.00},
    {"type": "refund_run", "date": "2026-08-10"},
    {"type": "write_off", "date": "2026-08-12", "owner": "Eva Lind", "amount": 200.00}
  ]
}
