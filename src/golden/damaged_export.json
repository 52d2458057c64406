{
  "separator": ";",
  "decimal_comma": true,
  "time": "UTC",
  "time_unit": "clock",
  "latitude": "Lat",
  "longitude": "Lon",
  "height": "AGL",
  "height_unit": "ft",
  "speed": "IAS",
  "speed_unit": "kt",
  "on_ground": ["Ground"],
  "paused": "Frozen"
}
