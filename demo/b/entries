{"pages": 1, "total": 6, "entries": [
  {"id": "e1", "formula": "Pt", "method": "SCAN", "energy": -50.0},
  {"id": "e2", "formula": "Al", "method": "SCAN", "energy": -7.0},
  {"id": "e3", "formula": "Al2 Pt6", "method": "SCAN", "energy": -319.52},
  {"id": "e4", "formula": "Al Pt", "method": "SCAN", "energy": -58.92},
  {"id": "e5", "formula": "Al4 Pt8", "method": "SCAN", "energy": -437.42},
  {"id": "e6", "formula": "Al2 Pt", "method": "HSE", "energy": -20.0}
]}
