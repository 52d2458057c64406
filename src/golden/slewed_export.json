{
  "time": "Time",
  "time_unit": "s",
  "latitude": "Lat",
  "longitude": "Lon",
  "height": "AGL",
  "height_unit": "ft",
  "speed": "IAS",
  "speed_unit": "kt",
  "on_ground": [
    "Ground"
  ],
  "paused": "Frozen",
  "replaying": "Replay",
  "slewing": "Slew"
}
