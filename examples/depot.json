{
  "today": "2026-02-04",
  "paid_through": "2026-02-01",
  "workers": [
    {
      "id": "Ada", "seniority_date": "2009-03-02",
      "qualifications": [{"route": "coast", "first_day": "2010-01-04"}],
      "held": [
        {"assignment": "Local", "first_day": "2025-06-02", "last_day": "2026-01-18"},
        {"assignment": "Yard", "first_day": "2026-01-19"}
      ],
      "pay": [
        {"first_day": "2026-01-05", "last_day": "2026-01-18", "amount": 2800.00},
        {"first_day": "2026-01-19", "last_day": "2026-02-01", "amount": 2300.00}
      ]
    },
    {
      "id": "Ben", "seniority_date": "2012-07-16",
      "qualifications": [{"route": "coast", "first_day": "2013-01-07"}],
      "held": [
        {"assignment": "Freight", "first_day": "2025-06-02", "last_day": "2026-01-04"},
        {"assignment": "Express", "first_day": "2026-01-05"}
      ],
      "pay": [
        {"first_day": "2026-01-05", "last_day": "2026-01-18", "amount": 3400.00},
        {"first_day": "2026-01-19", "last_day": "2026-02-01", "amount": 3450.00}
      ]
    },
    {
      "id": "Cruz", "seniority_date": "2016-10-03",
      "qualifications": [{"route": "coast", "first_day": "2017-04-03"}],
      "held": [
        {"assignment": "Yard", "first_day": "2025-06-02", "last_day": "2026-01-04"},
        {"assignment": "Freight", "first_day": "2026-01-05"}
      ],
      "pay": [
        {"first_day": "2026-01-05", "last_day": "2026-01-18", "amount": 3000.00},
        {"first_day": "2026-01-19", "last_day": "2026-02-01", "amount": 3050.00}
      ]
    },
    {
      "id": "Dee", "seniority_date": "2022-05-09",
      "held": [{"assignment": "Yard", "first_day": "2026-01-05", "last_day": "2026-01-18"}],
      "pay": [
        {"first_day": "2026-01-05", "last_day": "2026-01-18", "amount": 2300.00},
        {"first_day": "2026-01-19", "last_day": "2026-02-01", "amount": 1900.00}
      ]
    }
  ],
  "assignments": [
    {
      "id": "Express", "routes": ["coast"],
      "earnings": [
        {"first_day": "2026-01-05", "last_day": "2026-01-18", "amount": 3400.00},
        {"first_day": "2026-01-19", "last_day": "2026-02-01", "amount": 3450.00}
      ]
    },
    {
      "id": "Freight", "routes": ["coast"],
      "earnings": [
        {"first_day": "2026-01-05", "last_day": "2026-01-18", "amount": 3000.00},
        {"first_day": "2026-01-19", "last_day": "2026-02-01", "amount": 3050.00}
      ]
    },
    {
      "id": "Local", "routes": ["coast"], "last_day": "2026-01-18",
      "earnings": [{"first_day": "2026-01-05", "last_day": "2026-01-18", "amount": 2800.00}]
    },
    {
      "id": "Yard", "routes": [],
      "earnings": [{"first_day": "2026-01-05", "last_day": "2026-02-01", "amount": 4600.00}]
    }
  ],
  "spare_board_earnings": [{"first_day": "2026-01-05", "last_day": "2026-02-01", "amount": 3800.00}],
  "rounds": [
    {
      "date": "2026-01-05", "posted": ["Express"],
      "bids": {"Ada": ["Express"], "Ben": ["Express"], "Cruz": ["Freight", "Local"], "Dee": ["Local", "Yard"]}
    },
    {"date": "2026-01-19", "bids": {"Ada": ["Express", "Freight", "Yard"]}}
  ]
}
