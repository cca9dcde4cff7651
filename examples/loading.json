{
  "barge": "BG Sinar Laut 3001",
  "lots": [
    {
      "name": "A",
      "wet_kg": 4120350,
      "seller": {
        "laboratory": "Kendari Assay", "number": "KA-1101",
        "nickel": 1.86, "moisture": 33.10, "impurities": { "Fe": 18.60, "P": 0.006 }
      }
    },
    {
      "name": "B",
      "wet_kg": 3385720,
      "seller": {
        "laboratory": "Kendari Assay", "number": "KA-1102",
        "nickel": 1.94, "moisture": 35.20, "impurities": { "Fe": 19.40, "P": 0.008 }
      }
    }
  ]
}
