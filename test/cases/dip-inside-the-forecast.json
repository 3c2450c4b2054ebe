{
  "forecast_c": {"min": 16, "max": 35},
  "goods": [
    {"name": "milk", "pallets": 26, "range_c": {"min": 1, "max": 4}}
  ],
  "trailer": {
    "length_m": 13.4, "width_m": 2.5, "height_m": 2.6,
    "row_length_m": 1.0, "pallets_per_row": 2, "wall_thickness_m": 0.1,
    "insulation_w_m2k": {"body": 0.5, "doors": 0.8, "walls": 1.5}
  },
  "unit": {
    "running_time_percent": 100, "outside_c": [20, 30, 50], "inside_c": [0],
    "evaporators": [
      {"capacity_w": [[3000], [1900], [9000]]}
    ]
  }
}
