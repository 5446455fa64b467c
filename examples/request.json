{
  "part": "Mounting bracket",
  "min_quantity": 25,
  "max_quantity": 50000,
  "min_margin_percent": 25,
  "break_quantities": [25, 100, 500, 2500, 10000],
  "separate_charges": true,
  "processes": [
    {
      "name": "Laser",
      "hourly_rate": 95.00,
      "setup_minutes": 15,
      "cycle_seconds": 70,
      "scrap_percent": 2,
      "sheet": { "cost": 38.00, "parts": 48 }
    },
    {
      "name": "Turret punch",
      "hourly_rate": 80.00,
      "setup_minutes": 75,
      "cycle_seconds": 28,
      "scrap_percent": 3.5,
      "sheet": { "cost": 38.00, "parts": 42 },
      "tool": { "cost": 140.00, "life": 6000 }
    },
    {
      "name": "Stamping die",
      "hourly_rate": 120.00,
      "setup_minutes": 180,
      "cycle_seconds": 1.5,
      "scrap_percent": 1,
      "sheet": { "cost": 38.00, "parts": 56 },
      "tool": { "cost": 5200.00, "life": 250000 }
    }
  ]
}
