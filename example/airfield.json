{
  "name": "Meadow Field",
  "elevation_ft": 412.5,
  "runways": [
    {
      "name": "24",
      "threshold": { "latitude": 52.04, "longitude": -1.1 },
      "end": { "latitude": 52.035057, "longitude": -1.113883 },
      "width_m": 30,
      "circuit_side": "left",
      "circuit_height_ft": 1000
    },
    {
      "name": "06",
      "threshold": { "latitude": 52.035057, "longitude": -1.113883 },
      "end": { "latitude": 52.04, "longitude": -1.1 },
      "width_m": 30,
      "circuit_side": "right",
      "circuit_height_ft": 1000
    }
  ]
}
