{
  "time": "Time",
  "time_unit": "ms",
  "latitude": "Lat",
  "longitude": "Lon",
  "height": "AGL",
  "height_unit": "ft",
  "speed": "IAS",
  "speed_unit": "mph",
  "on_ground": [
    "Ground"
  ],
  "paused": "Frozen",
  "replaying": "Replay",
  "slewing": "Slew"
}
