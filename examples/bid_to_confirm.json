{
  "today": "2026-01-14",
  "paid_through": "2026-01-04",
  "workers": [
    {
      "id": "Ann",
      "seniority_date": "2010-01-01",
      "held": [{"assignment": "B", "first_day": "2026-01-12"}]
    }
  ],
  "assignments": [{"id": "A", "routes": []}, {"id": "B", "routes": []}],
  "rounds": [
    {"date": "2026-01-05", "bids": {"Ann": ["A"]}},
    {"date": "2026-01-12", "bids": {"Ann": ["B"]}}
  ]
}
