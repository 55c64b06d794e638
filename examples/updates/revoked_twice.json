{
  "trail": {
    "season": {"first": "2027-07-01", "last": "2027-09-15"},
    "trailheads": {"South Gate": 0, "North Gate": 32},
    "camps": {
      "Alder Flat": {"km": 8, "capacity": 4},
      "Birch Creek": {"km": 16, "capacity": 4},
      "Cedar Pass": {"km": 24, "capacity": 4}
    }
  },
  "applications": [
    {"id": "A", "people": ["ann"], "party_size": 2, "max_daily_km": 25,
     "trips": [{"start": "South Gate", "first_night": "2027-07-09", "camps": ["Alder Flat", "Birch Creek", "Alder Flat"], "finish": "South Gate"}]},
    {"id": "B", "people": ["bo"], "party_size": 2, "max_daily_km": 25,
     "trips": [{"start": "South Gate", "first_night": "2027-07-11", "camps": ["Alder Flat", "Birch Creek", "Alder Flat"], "finish": "South Gate", "days_later": 2}]}
  ],
  "updates": [
    {"on": "2027-07-09", "closure": {"camp": "Alder Flat", "nights": {"first": "2027-07-11", "last": "2027-07-11"}}},
    {"on": "2027-07-10", "closure": {"camp": "Birch Creek", "nights": {"first": "2027-07-10", "last": "2027-07-13"}}},
    {"on": "2027-07-10", "cancel": "B"}
  ]
}
