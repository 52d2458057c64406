{
  "separator": ";",
  "decimal_comma": true,
  "time": "UTC",
  "time_unit": "clock",
  "latitude": "Lat",
  "longitude": "Lon",
  "height": "Alt",
  "height_unit": "m",
  "above_sea": true,
  "speed": "IAS",
  "speed_unit": "km/h",
  "on_ground": ["Nose", "Left", "Right"],
  "paused": "Frozen",
  "replaying": "Replay",
  "slewing": "Slew"
}
