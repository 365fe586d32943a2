{
  "opens": "2027-01-06T14:00:00-05:00",
  "limits": {
    "pulp_within": "8h",
    "ferment_at_least": "16h",
    "ferment_at_most": "20h",
    "spare": "30m"
  },
  "water": { "reservoir_litres": 2000, "litres": 1500, "spring_litres_per_hour": 120 },
  "pulper": { "grams_per_hour": 600000, "litres_per_tonne": 1000 },
  "washer": { "grams_per_hour": 800000, "litres_per_tonne": 2000 },
  "tanks": [
    { "name": "T1", "grams": 400000 },
    { "name": "T2", "grams": 400000 },
    { "name": "T3", "grams": 250000 }
  ],
  "beds": [
    { "name": "Patio", "grams": 600000 },
    { "name": "Roof", "grams": 450000 }
  ],
  "lots": [
    { "name": "Ridge", "variety": "Caturra", "grams": 662500, "picked": "11:00" },
    { "name": "Creek", "variety": "Geisha", "grams": 180250, "picked": "12:00" },
    { "name": "Gate", "variety": "Caturra", "grams": 90000, "picked": "12:30" },
    { "name": "Hollow", "variety": "Bourbon", "grams": 300000, "picked": "13:00" }
  ]
}
