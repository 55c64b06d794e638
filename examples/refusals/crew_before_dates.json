{
  "trail": {
    "season": {"first": "2027-07-01", "last": "2027-09-15"},
    "trailheads": {"South Gate": 0, "North Gate": 32},
    "camps": {
      "Alder Flat": {"km": 8, "capacity": 4, "closures": [{"first": "2026-07-01", "last": "2026-07-02"}]},
      "Birch Creek": {"km": 16, "capacity": 4},
      "Cedar Pass": {"km": 24, "capacity": 4}
    }
  },
  "crew_plans": [
    {"crew": "Saws", "size": 3, "camp": "Cedar Pass", "nights": {"first": "2027-07-04", "last": "2027-07-06"}},
    {"crew": "Saws", "size": 2, "camp": "Cedar Pass", "nights": {"first": "2027-07-06", "last": "2027-07-08"}}
  ],
  "applications": [
    {"id": "B", "people": ["bo"], "party_size": 2, "max_daily_km": 25,
     "trips": [{"start": "South Gate", "first_night": "2027-07-10", "camps": ["Alder Flat", "Birch Creek"], "finish": "South Gate"}]}
  ],
  "updates": [
    {"on": "2027-06-02", "cancel": "Z"}
  ]
}
