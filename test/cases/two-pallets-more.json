{
  "forecast_c": {"min": -4, "max": 9},
  "goods": [
    {"name": "milk", "pallets": 8, "range_c": {"min": 1, "max": 4}},
    {"name": "beer", "pallets": 6, "range_c": {"min": 2, "max": 20}},
    {"name": "onions", "pallets": 4, "range_c": {"min": 0, "max": 15}, "heat_w": 10},
    {"name": "apples", "pallets": 10, "range_c": {"min": 0, "max": 4}, "heat_w": 15},
    {"name": "tomatoes", "pallets": 1, "range_c": {"min": 10, "max": 13}, "heat_w": 35},
    {"name": "lettuce", "pallets": 3, "range_c": {"min": 0, "max": 2}, "heat_w": 60}
  ],
  "trailer": {
    "length_m": 13.4, "width_m": 2.5, "height_m": 2.6,
    "row_length_m": 0.8, "pallets_per_row": 2, "wall_thickness_m": 0.1,
    "insulation_w_m2k": {"body": 0.5, "doors": 0.8, "walls": 0.7}
  },
  "unit": {
    "running_time_percent": 85, "outside_c": [20, 35, 50], "inside_c": [-30, -20, 0, 15],
    "evaporators": [
      {"capacity_w": [[3000, 4400, 7800, 9000], [2400, 3700, 6800, 8000], [1600, 2700, 5300, 6400]]},
      {"capacity_w": [[2000, 3000, 5400, 6200], [1600, 2500, 4700, 5500], [1100, 1800, 3700, 4400]]},
      {"capacity_w": [[2000, 3000, 5400, 6200], [1600, 2500, 4700, 5500], [1100, 1800, 3700, 4400]]}
    ]
  }
}
