{
  "trail": {
    "season": {"first": "2027-07-01", "last": "2027-09-15"},
    "trailheads": {"South Gate": 0, "North Gate": 32},
    "camps": {
      "Alder Flat": {"km": 8, "capacity": 4},
      "Birch Creek": {"km": 16, "capacity": 4},
      "Cedar Pass": {"km": 24, "capacity": 4}
    }
  },
  "crew_plans": [
    {"crew": "Saws", "size": 3, "camp": "Alder Flat", "nights": {"first": "2027-07-11", "last": "2027-07-11"}}
  ],
  "applications": [
    {"id": "A", "people": ["ann"], "party_size": 2, "max_daily_km": 25,
     "trips": [{"start": "South Gate", "first_night": "2027-07-10", "camps": ["Alder Flat", "Alder Flat"], "finish": "South Gate", "allows_neighbors": true}]}
  ]
}
