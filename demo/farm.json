{
  "year": 2027,
  "species": ["Fraser fir", "Balsam fir"],
  "fields": [
    {"name": "Hilltop"},
    {"name": "Creekside"},
    {"name": "Roadside", "cut_your_own": true}
  ],
  "counts": [
    {"field": "Hilltop", "species": "Fraser fir", "height": 6, "grade": "premium", "trees": 500, "growth": 1, "loss_percent": 5},
    {"field": "Hilltop", "species": "Fraser fir", "height": 7, "grade": "no_1", "trees": 200, "growth": 1, "loss_percent": 5},
    {"field": "Creekside", "species": "Fraser fir", "height": 4, "grade": "no_1", "trees": 300, "growth": 0.75, "loss_percent": 10},
    {"field": "Creekside", "species": "Balsam fir", "height": 6.5, "grade": "no_1", "trees": 250, "growth": 1, "loss_percent": 4},
    {"field": "Roadside", "species": "Fraser fir", "height": 7, "grade": "premium", "trees": 400, "growth": 1, "loss_percent": 5}
  ],
  "customers": [
    {"name": "Miller's Garden", "standing": 1},
    {"name": "City Lots", "standing": 2},
    {"name": "Scout Troop", "standing": 2}
  ],
  "contracts": [
    {"id": "C-1", "customer": "Miller's Garden", "year": 2029, "trees": 300, "accepts": [
      {"species": "Fraser fir", "min_height": 8, "max_height": 9, "grades": ["premium"]}
    ]},
    {"id": "C-2", "customer": "City Lots", "year": 2031, "trees": 250, "accepts": [
      {"species": "Fraser fir", "min_height": 7, "max_height": 8, "grades": ["premium", "no_1"]}
    ]}
  ]
}
