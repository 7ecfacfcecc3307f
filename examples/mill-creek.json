{
  "stretches": [
    {"name": "North Fork", "capacity": [40], "travel_hours": 2, "into": "Mill Creek"},
    {"name": "Mill Creek", "capacity": [60, 60, 60, 60, 60, 60, 45, 45, 60], "travel_hours": 1}
  ],
  "basins": [
    {"name": "Alder", "capacity": 400, "storage": 380, "outlet_limit": 35,
     "inflow": [10, 5, 0, 0, 20, 90, 60, 10], "into": "North Fork", "travel_hours": 1},
    {"name": "Birch", "capacity": 250, "storage": 240, "outlet_limit": 30,
     "inflow": [5, 0, 0, 0, 0, 20, 30, 5], "into": "North Fork", "travel_hours": 0},
    {"name": "Cedar", "capacity": 150, "storage": 150, "outlet_limit": 25,
     "inflow": [20, 10, 0, 0, 0, 70, 120, 15], "into": "Mill Creek", "travel_hours": 0}
  ]
}
