{
  "line": "Ashby to Wexcombe",
  "fallback_c": 53,
  "fresh_minutes": 1,
  "trend_minutes": 1,
  "forecast_minutes": 30,
  "patrol_minutes": 6,
  "restricted_patrol_minutes": 2,
  "join_gap_yards": 880,
  "sensor_reach_yards": 220,
  "cooling_margin_c": 2,
  "cooling_minutes": 1
}
