{
  "today": "2026-01-07",
  "paid_through": "2026-01-04",
  "workers": [
    {
      "id": "Ann",
      "seniority_date": "2010-01-01",
      "held": [{"assignment": "B", "first_day": "2026-01-01"}]
    },
    {
      "id": "Bo",
      "seniority_date": "2011-01-01",
      "held": [
        {"assignment": "C", "first_day": "2026-01-01", "last_day": "2026-01-04"},
        {"assignment": "A", "first_day": "2026-01-05"}
      ]
    },
    {
      "id": "Cy",
      "seniority_date": "2012-01-01",
      "held": [{"assignment": "C", "first_day": "2026-01-05"}]
    },
    {"id": "Di", "seniority_date": "2013-01-01"}
  ],
  "assignments": [{"id": "A", "routes": []}, {"id": "B", "routes": []}, {"id": "C", "routes": []}],
  "rounds": [{"date": "2026-01-05", "bids": {"Ann": ["A"], "Bo": ["A"], "Cy": ["C"]}}]
}
