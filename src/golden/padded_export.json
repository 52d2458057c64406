{
  "separator": "|",
  "time": "_totl,_time",
  "time_unit": "s",
  "latitude": "__lat,__deg",
  "longitude": "__lon,__deg",
  "height": "__alt,ftmsl",
  "height_unit": "ft",
  "above_sea": true,
  "speed": "_Vind,_kias",
  "speed_unit": "kt",
  "on_ground": [
    "nose,lb",
    "left,lb",
    "right,lb"
  ]
}
