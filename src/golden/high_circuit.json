{
  "name": "Meadow Field",
  "runways": [
    {
      "name": "09",
      "threshold": { "latitude": 52.0, "longitude": -1.0 },
      "end": { "latitude": 52.0, "longitude": -0.9825272 },
      "width_m": 30,
      "circuit_side": "left",
      "circuit_height_ft": 1500
    },
    {
      "name": "27",
      "threshold": { "latitude": 52.0, "longitude": -0.9825272 },
      "end": { "latitude": 52.0, "longitude": -1.0 },
      "width_m": 30,
      "circuit_side": "right",
      "circuit_height_ft": 1500
    }
  ]
}
