{"pages": 1, "total": 6, "entries": [
  {"id": "e1", "formula": "Pt", "method": "PBE", "energy": -6.0},
  {"id": "e2", "formula": "Al4", "method": "PBE", "energy": -16.0},
  {"id": "e3", "formula": "Pt3Al", "method": "PBE", "energy": -24.8},
  {"id": "e4", "formula": "PtAl", "method": "PBE", "energy": -12.0},
  {"id": "e5", "formula": "Pt2Al", "method": "PBE", "energy": -18.37},
  {"id": "e6", "formula": "PtAl3", "method": "PBE", "energy": -19.6}
]}
