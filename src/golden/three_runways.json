{
  "name": "Meadow Field",
  "runways": [
    {
      "name": "09",
      "threshold": { "latitude": 52.0, "longitude": -1.0 },
      "end": { "latitude": 52.0, "longitude": -0.9825272 },
      "width_m": 30,
      "circuit_side": "left",
      "circuit_height_ft": 1000
    },
    {
      "name": "27",
      "threshold": { "latitude": 52.0, "longitude": -0.9825272 },
      "end": { "latitude": 52.0, "longitude": -1.0 },
      "width_m": 30,
      "circuit_side": "right",
      "circuit_height_ft": 1000
    },
    {
      "name": "24",
      "threshold": { "latitude": 52.0008987, "longitude": -0.9781587 },
      "end": { "latitude": 51.9964051, "longitude": -0.9907693 },
      "width_m": 30,
      "circuit_side": "left",
      "circuit_height_ft": 1000
    }
  ]
}
