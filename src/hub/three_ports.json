{"ports": 3, "devices": [
  {"port": 1, "descriptor": "d1", "configurations": [
    {"descriptor": "c1", "endpoints": [
      {"number": 1, "data": "aa"}, {"number": 2, "data": "bb", "writable": true}]},
    {"descriptor": "c2"}]},
  {"port": 2, "descriptor": "d2", "configurations": [
    {"descriptor": "c3", "endpoints": [{"number": 2, "data": "cc", "writable": true}]}]},
  {"descriptor": "d3", "configurations": []}]}
