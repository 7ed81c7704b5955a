{
  "owner": "Ann Reyes",
  "email": "ann@example.com",
  "latitude": -0.18,
  "longitude": -78.47,
  "tilt": 10,
  "azimuth": 90,
  "peak_watts": 4000,
  "shading": [
    [0, 0, 0, 0, 0, 1, 1, 0.6, 0.2, 0, 0, 0, 0, 0, 0, 0, 0.1, 0.5, 1, 1, 0, 0, 0, 0]
  ]
}
