{
  "forecast_c": {"min": -6, "max": 9},
  "goods": [
    {"name": "chocolate", "pallets": 14, "range_c": {"min": 12, "max": 18}},
    {"name": "wine", "pallets": 9, "range_c": {"min": 8, "max": 18}},
    {"name": "pineapple", "pallets": 10, "range_c": {"min": 7.5, "max": 11}, "heat_w": 20},
    {"name": "onions", "pallets": 11, "range_c": {"min": 0, "max": 15}, "heat_w": 45},
    {"name": "peppers", "pallets": 8, "range_c": {"min": 7, "max": 12}, "heat_w": 45},
    {"name": "cucumber", "pallets": 3, "range_c": {"min": 10, "max": 12.5}, "heat_w": 50}
  ],
  "trailer": {
    "length_m": 13.4, "width_m": 2.5, "height_m": 2.6,
    "row_length_m": 0.72, "pallets_per_row": 3, "wall_thickness_m": 0.1,
    "insulation_w_m2k": {"body": 0.5, "doors": 0.8, "walls": 0.7}
  },
  "unit": {
    "running_time_percent": 85, "outside_c": [20, 35, 50], "inside_c": [-30, -20, 0, 15],
    "evaporators": [
      {"capacity_w": [[3000, 4400, 7800, 9000], [2400, 3700, 6800, 8000], [1600, 2700, 5300, 6400]]},
      {"capacity_w": [[2000, 3000, 5400, 6200], [1600, 2500, 4700, 5500], [1100, 1800, 3700, 4400]]},
      {"capacity_w": [[2000, 3000, 5400, 6200], [1600, 2500, 4700, 5500], [1100, 1800, 3700, 4400]]}
    ]
  }
}
