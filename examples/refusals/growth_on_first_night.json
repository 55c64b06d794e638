{
  "trail": {
    "season": {"first": "2027-07-01", "last": "2027-09-15"},
    "trailheads": {"South Gate": 0, "North Gate": 32},
    "camps": {
      "Alder Flat": {"km": 8, "capacity": 4},
      "Birch Creek": {"km": 16, "capacity": 4},
      "Cedar Pass": {"km": 24, "capacity": 4}
    }
  },
  "applications": [
    {"id": "B", "people": ["bo"], "party_size": 2, "max_daily_km": 25,
     "trips": [{"start": "South Gate", "first_night": "2027-07-10", "camps": ["Alder Flat", "Birch Creek"], "finish": "South Gate"}]}
  ],
  "updates": [
    {"on": "2027-07-09", "change": {"id": "B", "people": ["bo"], "party_size": 3}},
    {"on": "2027-07-10", "change": {"id": "B", "people": ["bo"], "party_size": 4}}
  ]
}
