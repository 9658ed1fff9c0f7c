[
  {"id": "R-1", "customer": "Miller's Garden", "year": 2027, "trees": 400, "accepts": [
    {"species": "Fraser fir", "min_height": 6, "max_height": 7, "grades": ["premium", "no_1"]},
    {"species": "Balsam fir", "min_height": 6, "max_height": 7, "grades": ["premium", "no_1"]}
  ]},
  {"id": "R-2", "customer": "City Lots", "year": 2027, "trees": 200, "accepts": [
    {"species": "Balsam fir", "min_height": 6, "max_height": 8, "grades": ["no_1", "no_2"]}
  ]},
  {"id": "R-3", "customer": "Scout Troop", "year": 2027, "trees": 100, "accepts": [
    {"species": "Balsam fir", "min_height": 5, "max_height": 7, "grades": ["no_1", "no_2"]}
  ]}
]
