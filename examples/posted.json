{
  "as_of": "2021-12-31",
  "assessments": [{ "year": 2020, "due": "2021-04-15", "tax": 10000 }],
  "corrections": [{ "year": 2020, "change": -4000 }],
  "payments": [{ "year": 2020, "effective": "2021-10-01", "amount": 10000 }],
  "rates": [{ "from": "2021-01-01", "on_debt": 5, "on_credit": 3 }],
  "posted": [
    { "year": 2020, "item": "debt_interest", "through": "2021-06-30", "amount": 104.11 },
    { "year": 2020, "item": "debt_interest", "through": "2021-10-01", "amount": 127.40 }
  ]
}
