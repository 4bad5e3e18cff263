{
  "as_of": "2021-12-31",
  "assessments": [
    { "year": 2019, "due": "2020-04-15", "tax": 12000 },
    { "year": 2020, "due": "2021-04-15", "tax": 3000 }
  ],
  "corrections": [{ "year": 2019, "change": -5000 }],
  "payments": [
    { "year": 2019, "effective": "2020-10-01", "amount": 13000 },
    { "year": 2020, "effective": "2021-06-30", "amount": 3000 }
  ],
  "refunds": [{ "year": 2019, "effective": "2020-12-31", "amount": 500 }],
  "rates": [
    { "from": "2020-01-01", "on_debt": 5, "on_credit": 3 },
    { "from": "2021-07-01", "on_debt": 6.5, "on_credit": 4.5 }
  ],
  "suspensions": [{ "from": "2020-04-16", "through": "2020-07-15" }],
  "penalty": { "monthly": 0.5, "cap": 25 }
}
