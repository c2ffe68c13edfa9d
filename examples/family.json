{
  "parent": "Arthur",
  "first_month": "2027-01",
  "assets": [
    {
      "name": "Family home",
      "kind": "home",
      "value": 250000,
      "joint": {
        "his_parts": 1,
        "co_owners": [{ "name": "Ann", "parts": 1 }, { "name": "Ben", "parts": 1 }],
        "documented": true
      }
    },
    { "name": "Savings", "kind": "savings", "value": 26000, "documented": true },
    {
      "name": "Joint account",
      "kind": "savings",
      "value": 12000,
      "joint": { "his_parts": 1, "co_owners": [{ "name": "Cara", "parts": 3 }] }
    },
    { "name": "Injury award", "kind": "compensation", "value": 5000, "acquired": "2026-05-20" },
    { "name": "Funeral plan", "kind": "funeral_plan", "value": 4000, "documented": true }
  ],
  "gifts": [
    { "to": "Ben", "relation": "child", "date": "2022-10-12", "value": 8000 },
    { "to": "Eli", "relation": "grandchild", "date": "2026-12-25", "value": 200 },
    { "to": "Ann", "relation": "child", "date": "2019-06-01", "value": 15000 }
  ],
  "income": [
    { "name": "State pension", "kind": "pension", "monthly": 960, "documented": true },
    { "name": "Work pension", "kind": "pension", "monthly": 540 }
  ],
  "household": [
    { "name": "Cara", "relation": "child", "born": "1976-02-03" },
    { "name": "Eli", "relation": "grandchild", "born": "2010-08-14" }
  ],
  "home_care": {
    "monthly_fees": 1400,
    "monthly_living_costs": 990,
    "started": "2026-09-07",
    "documented": true
  },
  "residential_care": { "monthly_fees": 4800, "monthly_living_costs": 130 }
}
