{
  "drawn": [
    {
      "application": "A",
      "people": [
        "ann"
      ],
      "party_size": 2,
      "defeats": [],
      "permit": {
        "days_moved": 0,
        "start": "South Gate",
        "stays": [
          {
            "night": "2027-07-10",
            "camp": "Birch Creek",
            "in_place_of": "Alder Flat",
            "km_walked": 16.000
          },
          {
            "night": "2027-07-11",
            "camp": "Birch Creek",
            "in_place_of": "Alder Flat",
            "km_walked": 0.000
          }
        ],
        "finish": "South Gate",
        "km_walked_out": 16.000
      }
    }
  ],
  "set_aside": []
}
