{
  "name": "Meadow Field",
  "runways": [
    {
      "name": "09",
      "threshold": { "latitude": 52.0, "longitude": -1.0 },
      "end": { "latitude": 52.0, "longitude": -0.9825272 },
      "width_m": 30,
      "circuit_side": "left",
      "circuit_height_ft": 1000
    },
    {
      "name": "27",
      "threshold": { "latitude": 52.0, "longitude": -0.9825272 },
      "end": { "latitude": 52.0, "longitude": -1.0 },
      "width_m": 30,
      "circuit_side": "right",
      "circuit_height_ft": 1000
    },
    {
      "name": "27R",
      "threshold": { "latitude": 52.0040443, "longitude": -0.9825264 },
      "end": { "latitude": 52.0040443, "longitude": -0.9970877 },
      "width_m": 30,
      "circuit_side": "left",
      "circuit_height_ft": 1000
    }
  ]
}
