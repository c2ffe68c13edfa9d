{
  "name": "Example County (made up, and not any real place's rules)",
  "gifts": { "review_months": 60, "small_gift_limit": 250, "excused_recipients": ["partner"] },
  "equal_shares_unless_documented": ["savings"],
  "home_care": {
    "means_test": {
      "lower_limit": 14250,
      "upper_limit": 23250,
      "tariff": { "for_each": 250, "monthly": 4.33 },
      "income_allowance": 990,
      "ignored_income": ["earnings"]
    },
    "exemptions": [
      { "name": "He lives there", "kind": "home" },
      { "name": "Prepaid funeral", "kind": "funeral_plan" },
      { "name": "First year of an award", "kind": "compensation", "after_acquiring": { "months": 12 } }
    ]
  },
  "residential_care": {
    "means_test": {
      "lower_limit": 14250,
      "upper_limit": 23250,
      "tariff": { "for_each": 250, "monthly": 4.33 },
      "income_allowance": 130,
      "income_limit": 5000,
      "ignored_income": ["earnings"]
    },
    "exemptions": [
      { "name": "First 12 weeks", "kind": "home", "after_care_starts": { "weeks": 12 } },
      { "name": "Partner at home", "kind": "home", "lived_in_by": { "relations": ["partner"] } },
      {
        "name": "Older relative at home",
        "kind": "home",
        "lived_in_by": { "relations": ["child", "sibling"], "min_age": 60 }
      },
      {
        "name": "Child at home",
        "kind": "home",
        "lived_in_by": { "relations": ["child", "grandchild"], "under_age": 18 }
      },
      { "name": "Prepaid funeral", "kind": "funeral_plan" },
      { "name": "First year of an award", "kind": "compensation", "after_acquiring": { "months": 12 } }
    ]
  }
}
