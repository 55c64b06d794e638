{
  "trail": {
    "season": {"first": "2027-07-01", "last": "2027-09-15"},
    "trailheads": {"South Gate": 0, "North Gate": 52},
    "camps": {
      "Alder Flat": {"km": 11, "capacity": 6},
      "Birch Creek": {"km": 19.5, "capacity": 4, "nightly_capacity": {"2027-07-12": 2}},
      "Cedar Pass": {"km": 26, "capacity": 6},
      "Dipper Lake": {"km": 38.2, "capacity": 4, "closures": [{"first": "2027-07-01", "last": "2027-07-10"}]}
    }
  },
  "crew_plans": [
    {"crew": "Bridge repair", "size": 5, "camp": "Cedar Pass", "nights": {"first": "2027-07-09", "last": "2027-07-11"}}
  ],
  "applications": [
    {
      "id": "A-1", "people": ["ann", "bo"], "party_size": 4, "earlier_losses": 2, "max_daily_km": 20,
      "trips": [
        {"start": "South Gate", "first_night": "2027-07-10", "camps": ["Alder Flat", "Cedar Pass", "Dipper Lake"],
         "finish": "North Gate", "allows_neighbors": true}
      ]
    },
    {
      "id": "A-2", "people": ["cy"], "party_size": 2, "max_daily_km": 16,
      "trips": [
        {"start": "North Gate", "first_night": "2027-07-08", "camps": ["Dipper Lake"], "finish": "North Gate"},
        {"start": "South Gate", "first_night": "2027-07-10", "camps": ["Alder Flat", "Cedar Pass", "Dipper Lake"],
         "finish": "North Gate", "days_later": 2}
      ]
    },
    {
      "id": "A-3", "people": ["di", "ed", "flo"], "party_size": 3, "max_daily_km": 20,
      "trips": [
        {"start": "South Gate", "first_night": "2027-07-11", "camps": ["Alder Flat", "Birch Creek"], "finish": "South Gate"}
      ]
    },
    {
      "id": "A-4", "people": ["gus", "bo"], "party_size": 2, "max_daily_km": 25,
      "trips": [
        {"start": "South Gate", "first_night": "2027-08-02", "camps": ["Alder Flat"], "finish": "South Gate"}
      ]
    }
  ]
}
