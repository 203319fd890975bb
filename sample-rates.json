{"plans": [
  {"processor": "acorn", "currency": "USD", "tiers": [{"from": 0, "fixed": 30, "percent": 2.2}]},
  {"processor": "birch", "currency": "USD", "tiers": [
    {"from": 0, "fixed": 5, "percent": 3.5},
    {"from": 100000, "fixed": 5, "percent": 1.5}
  ]},
  {"processor": "cedar", "currency": "USD", "tiers": [{"from": 0, "fixed": 30, "percent": 4}]},
  {"processor": "cedar", "currency": "EUR", "tiers": [
    {"from": 0, "fixed": 25, "percent": 1.4},
    {"from": 50000, "fixed": 20, "percent": 1.2}
  ]}
]}
