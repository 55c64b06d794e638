{
  "trail": {
    "season": {"first": "2027-07-01", "last": "2027-09-15"},
    "trailheads": {"South Gate": 0, "North Gate": 32},
    "camps": {
      "Alder Flat": {"km": 8, "capacity": 4},
      "Birch Creek": {"km": 16, "capacity": 4},
      "Cedar Pass": {"km": 24, "capacity": 4}
    }
  },
  "applications": [
    {"id": "A", "people": ["ann"], "party_size": 2, "max_daily_km": 20,
     "trips": [{"start": "South Gate", "first_night": "2027-07-10", "camps": ["Alder Flat", "Birch Creek"], "finish": "South Gate"}]},
    {"id": "B", "people": ["bo", "flo lee"], "party_size": 4, "max_daily_km": 20,
     "trips": [{"start": "South Gate", "first_night": "2027-07-10", "camps": ["Alder Flat", "Birch Creek"], "finish": "South Gate"}]},
    {"id": "C", "people": ["bo\u2800"], "party_size": 2, "max_daily_km": 20,
     "trips": [{"start": "South Gate", "first_night": "2027-07-20", "camps": ["Alder Flat", "Birch Creek"], "finish": "South Gate"}]},
    {"id": "D", "people": ["flo\ud834\udd59lee"], "party_size": 2, "max_daily_km": 20,
     "trips": [{"start": "South Gate", "first_night": "2027-07-22", "camps": ["Alder Flat", "Birch Creek"], "finish": "South Gate"}]},
    {"id": "E", "people": ["a\ufff9nn"], "party_size": 2, "max_daily_km": 20,
     "trips": [{"start": "South Gate", "first_night": "2027-07-24", "camps": ["Alder Flat", "Birch Creek"], "finish": "South Gate"}]}
  ],
  "updates": [
    {"on": "2027-06-01", "application":
      {"id": "F", "people": ["flo\u2800lee"], "party_size": 2, "max_daily_km": 20,
       "trips": [{"start": "South Gate", "first_night": "2027-07-26", "camps": ["Alder Flat", "Birch Creek"], "finish": "South Gate"}]}}
  ]
}
