{
  "owner": "Ann Reyes",
  "email": "ann@example.com",
  "latitude": 39.74,
  "longitude": -104.99,
  "tilt": 30,
  "azimuth": 180,
  "peak_watts": 4000,
  "shading": [
    [0, 0, 0, 0, 0, 1, 1, 0.6, 0.2, 0, 0, 0, 0, 0, 0, 0, 0.1, 0.5, 1, 1, 0, 0, 0, 0]
  ]
}
