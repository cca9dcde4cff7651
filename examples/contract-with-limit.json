{
  "reference": "NI-2027-014",
  "nickel": {
    "tolerance": 0.05,
    "range": { "from": 0.5, "to": 3 },
    "reject_below": 1.5,
    "usd_per_tonne": 16250.00,
    "payable": 19,
    "bonuses": [{ "above": 1.80, "step": 0.10, "usd_per_dry_tonne": 3.00 }]
  },
  "moisture": { "tolerance": 0.5, "range": { "from": 15, "to": 55 } },
  "impurities": [
    {
      "name": "Fe",
      "tolerance": 0.5,
      "range": { "from": 5, "to": 50 },
      "penalty": { "above": 18, "step": 1, "usd_per_dry_tonne": 0.50 }
    },
    {
      "name": "P",
      "tolerance": 0.002,
      "penalty": { "above": 0.01, "step": 0.001, "usd_per_dry_tonne": 0.20 }
    }
  ],
  "umpires": ["Jakarta Referee Lab", "Makassar Lab"],
  "provisional_share": 90
}
