{
  "drawn": [
    {
      "application": "B",
      "people": [
        "bo",
        "gus"
      ],
      "party_size": 2,
      "defeats": [],
      "permit": {
        "days_moved": 0,
        "start": "South Gate",
        "stays": [
          {
            "night": "2027-07-10",
            "camp": "Alder Flat",
            "km_walked": 8.000
          }
        ],
        "finish": "South Gate",
        "km_walked_out": 8.000
      }
    },
    {
      "application": "C",
      "people": [
        "cy"
      ],
      "party_size": 1,
      "defeats": [],
      "permit": {
        "days_moved": 0,
        "start": "South Gate",
        "stays": [
          {
            "night": "2027-07-10",
            "camp": "Birch Creek",
            "km_walked": 16.000
          }
        ],
        "finish": "South Gate",
        "km_walked_out": 16.000
      }
    }
  ],
  "set_aside": [],
  "after_draw": {
    "updates": [
      {
        "on": "2027-06-01",
        "revoked": [],
        "on_trail": [],
        "set_aside": [],
        "turns": []
      }
    ],
    "permits": [
      {
        "application": "B",
        "people": [
          "bo",
          "flo",
          "hal"
        ],
        "party_size": 3,
        "defeats": [],
        "permit": {
          "days_moved": 0,
          "start": "South Gate",
          "stays": [
            {
              "night": "2027-07-10",
              "camp": "Alder Flat",
              "km_walked": 8.000
            }
          ],
          "finish": "South Gate",
          "km_walked_out": 8.000
        }
      },
      {
        "application": "C",
        "people": [
          "cy"
        ],
        "party_size": 1,
        "defeats": [],
        "permit": {
          "days_moved": 0,
          "start": "South Gate",
          "stays": [
            {
              "night": "2027-07-10",
              "camp": "Birch Creek",
              "km_walked": 16.000
            }
          ],
          "finish": "South Gate",
          "km_walked_out": 16.000
        }
      }
    ],
    "waiting": []
  }
}
