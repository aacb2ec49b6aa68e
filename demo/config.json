{
  "currency": "EUR",
  "suppliers": [
    {"name": "quick", "url": "http://127.0.0.1:8900/quick", "quota": {"searches": 600, "per_seconds": 60}},
    {"name": "cheap", "url": "http://127.0.0.1:8900/cheap", "quota": {"searches": 600, "per_seconds": 60}},
    {"name": "sluggish", "url": "http://127.0.0.1:8900/sluggish", "quota": {"searches": 600, "per_seconds": 60}},
    {"name": "stuck", "url": "http://127.0.0.1:8900/stuck", "quota": {"searches": 600, "per_seconds": 60}},
    {"name": "broken", "url": "http://127.0.0.1:8900/broken", "quota": {"searches": 600, "per_seconds": 60}}
  ],
  "regions": [
    {
      "name": "europe",
      "suppliers": ["quick", "cheap", "sluggish", "stuck", "broken"],
      "trips": [
        {"from": "LHR", "to": "CDG", "days_ahead": 7},
        {"from": "AMS", "to": "FCO", "days_ahead": 30}
      ]
    },
    {
      "name": "pacific",
      "suppliers": ["stuck", "broken"],
      "trips": [{"from": "AKL", "to": "NAN", "days_ahead": 14}]
    }
  ],
  "patience": {"max_wait_ms": 2000, "value_of_second": 5},
  "sampling": {"round_every_seconds": 1, "min_rounds": 5}
}
