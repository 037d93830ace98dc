{
  "bands": [
    { "name": "Good", "top_index": 50 },
    { "name": "Satisfactory", "top_index": 100 },
    { "name": "Moderate", "top_index": 200 },
    { "name": "Poor", "top_index": 300 },
    { "name": "Very Poor", "top_index": 400 },
    { "name": "Severe", "top_index": 500 }
  ],
  "limit": "Satisfactory",
  "min_pollutants": 3,
  "needs_one_of": ["PM2.5", "PM10"],
  "pollutants": [
    {
      "name": "PM2.5", "unit": "µg/m³", "breakpoints": [30, 60, 90, 120, 250, 380],
      "average_hours": 24, "daily": "closing", "min_hours_per_average": 16, "min_hours_per_day": 16,
      "max_possible": 2000, "stuck_hours": 6
    },
    {
      "name": "PM10", "unit": "µg/m³", "breakpoints": [50, 100, 250, 350, 430, 510],
      "average_hours": 24, "daily": "closing", "min_hours_per_average": 16, "min_hours_per_day": 16,
      "max_possible": 5000, "stuck_hours": 6
    },
    {
      "name": "NO2", "unit": "µg/m³", "breakpoints": [40, 80, 180, 280, 400, 520],
      "average_hours": 24, "daily": "closing", "min_hours_per_average": 16, "min_hours_per_day": 16,
      "max_possible": 2000, "stuck_hours": 8
    },
    {
      "name": "SO2", "unit": "µg/m³", "breakpoints": [40, 80, 380, 800, 1600, 2400],
      "average_hours": 24, "daily": "closing", "min_hours_per_average": 16, "min_hours_per_day": 16,
      "max_possible": 5000, "stuck_hours": 12
    },
    {
      "name": "CO", "unit": "mg/m³", "breakpoints": [1, 2, 10, 17, 34, 51],
      "average_hours": 8, "daily": "highest", "min_hours_per_average": 6, "min_hours_per_day": 16,
      "max_possible": 100, "stuck_hours": 12
    },
    {
      "name": "O3", "unit": "µg/m³", "breakpoints": [50, 100, 168, 208, 748, 1288],
      "average_hours": 8, "daily": "highest", "min_hours_per_average": 6, "min_hours_per_day": 16,
      "max_possible": 2000, "stuck_hours": 12
    }
  ]
}
