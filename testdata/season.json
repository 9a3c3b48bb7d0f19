{"concerts": [
  {"name": "Opening night",
   "desks": {"violin1": 6, "violin2": 5, "viola": 4, "cello": 3, "bass": 2},
   "spares": {"violin1": 2, "viola": 1},
   "works": ["serenade", "air.musicxml"]}
]}
