{
  "trail": {
    "season": {"first": "2027-07-01", "last": "2027-09-15"},
    "trailheads": {"South Gate": 0, "North Gate": 32},
    "camps": {
      "Alder Flat": {"km": 8, "capacity": 4},
      "Birch Creek": {"km": 16, "capacity": 4},
      "Cedar Pass": {"km": 24, "capacity": 4}
    }
  },
  "applications": [
    {"id": "B", "people": ["bo"], "party_size": 2, "max_daily_km": 25,
     "trips": [{"start": "South Gate", "first_night": "2027-07-10", "camps": ["Alder Flat", "Birch Creek"], "finish": "South Gate"}]},
    {"id": "C", "people": ["cy"], "party_size": 2, "max_daily_km": 25,
     "trips": [{"start": "South Gate", "first_night": "2027-07-11", "camps": ["Birch Creek"], "finish": "South Gate"}]}
  ],
  "updates": [
    {"on": "2027-06-01", "change": {"id": "B", "people": ["bo", "CY"], "party_size": 5}}
  ]
}
