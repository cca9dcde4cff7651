{
  "barge": "BG Sinar Laut 3001",
  "lots": [
    {
      "name": "A",
      "wet_kg": 4120350,
      "seller": {
        "laboratory": "Kendari Assay", "number": "KA-1101",
        "nickel": 1.86, "moisture": 33.10, "impurities": { "Fe": 18.60, "P": 0.006 }
      },
      "buyer": {
        "laboratory": "Smelter Lab", "number": "SL-7731",
        "nickel": 1.83, "moisture": 33.40, "impurities": { "Fe": 18.90, "P": 0.007 }
      }
    },
    {
      "name": "B",
      "wet_kg": 3385720,
      "seller": {
        "laboratory": "Kendari Assay", "number": "KA-1102",
        "nickel": 1.22, "moisture": 35.20, "impurities": { "Fe": 19.40, "P": 0.008 }
      },
      "buyer": {
        "laboratory": "Smelter Lab", "number": "SL-7732",
        "nickel": 1.18, "moisture": 35.60, "impurities": { "Fe": 19.70, "P": 0.008 }
      }
    }
  ]
}
