{
  "drawn": [
    {
      "application": "B",
      "people": [
        "bo"
      ],
      "party_size": 4,
      "defeats": [],
      "permit": {
        "days_moved": 0,
        "start": "South Gate",
        "stays": [
          {
            "night": "2027-07-10",
            "camp": "Alder Flat",
            "km_walked": 8.000
          },
          {
            "night": "2027-07-11",
            "camp": "Alder Flat",
            "km_walked": 0.000
          }
        ],
        "finish": "South Gate",
        "km_walked_out": 8.000
      }
    },
    {
      "application": "A",
      "people": [
        "ann"
      ],
      "party_size": 2,
      "defeats": [
        {
          "night": "2027-07-10",
          "camp": "Alder Flat",
          "obstacle": "full"
        }
      ]
    }
  ],
  "set_aside": [],
  "after_draw": {
    "updates": [
      {
        "on": "2027-07-01",
        "revoked": [
          "B"
        ],
        "on_trail": [],
        "set_aside": [],
        "turns": [
          {
            "application": "B",
            "people": [
              "bo"
            ],
            "party_size": 4,
            "defeats": [
              {
                "night": "2027-07-11",
                "camp": "Alder Flat",
                "obstacle": "closed"
              }
            ]
          },
          {
            "application": "A",
            "people": [
              "ann"
            ],
            "party_size": 2,
            "defeats": [],
            "permit": {
              "days_moved": 0,
              "start": "South Gate",
              "stays": [
                {
                  "night": "2027-07-10",
                  "camp": "Alder Flat",
                  "km_walked": 8.000
                }
              ],
              "finish": "South Gate",
              "km_walked_out": 8.000
            }
          }
        ]
      },
      {
        "on": "2027-07-10",
        "revoked": [],
        "on_trail": [],
        "set_aside": [],
        "turns": [
          {
            "application": "L-1",
            "people": [
              "lu"
            ],
            "party_size": 1,
            "defeats": [
              {
                "night": "2027-07-10",
                "camp": "Alder Flat",
                "obstacle": "too_late"
              }
            ]
          }
        ]
      }
    ],
    "permits": [
      {
        "application": "A",
        "people": [
          "ann"
        ],
        "party_size": 2,
        "defeats": [],
        "permit": {
          "days_moved": 0,
          "start": "South Gate",
          "stays": [
            {
              "night": "2027-07-10",
              "camp": "Alder Flat",
              "km_walked": 8.000
            }
          ],
          "finish": "South Gate",
          "km_walked_out": 8.000
        }
      }
    ],
    "waiting": [
      "B",
      "L-1"
    ]
  }
}
