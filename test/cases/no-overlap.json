{
  "forecast_c": {"min": 16, "max": 32},
  "goods": [
    {"name": "milk", "pallets": 5, "range_c": {"min": 1, "max": 4}},
    {"name": "bananas", "pallets": 2, "range_c": {"min": 13, "max": 14.5}, "heat_w": 45}
  ],
  "trailer": {
    "length_m": 4.4, "width_m": 2.5, "height_m": 2.6,
    "row_length_m": 1.0, "pallets_per_row": 2, "wall_thickness_m": 0.1,
    "insulation_w_m2k": {"body": 0.5, "doors": 0.8, "walls": 1.5}
  },
  "unit": {
    "running_time_percent": 85, "outside_c": [20, 35, 50], "inside_c": [-30, -20, 0, 15],
    "evaporators": [
      {"capacity_w": [[3000, 4400, 7800, 9000], [2400, 3700, 6800, 8000], [1600, 2700, 5300, 6400]]}
    ]
  }
}
