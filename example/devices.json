{
  "ports": 4,
  "devices": [
    {
      "port": 1,
      "descriptor": "12 34 00 01",
      "configurations": [
        {"descriptor": "01", "endpoints": [{"number": 1, "data": "00 15"}]}
      ]
    },
    {
      "port": 3,
      "descriptor": "12 34 00 02",
      "configurations": [
        {"descriptor": "02", "endpoints": [{"number": 1, "writable": true}]}
      ]
    }
  ]
}
