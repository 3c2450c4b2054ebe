{
  "forecast_c": {"min": 0, "max": 26},
  "goods": [
    {"name": "produce 1", "pallets": 11, "range_c": {"min": 3.0, "max": 13.0}, "heat_w": 37},
    {"name": "produce 2", "pallets": 8, "range_c": {"min": 6.0, "max": 16.0}, "heat_w": 105},
    {"name": "produce 3", "pallets": 8, "range_c": {"min": 0.0, "max": 10.0}, "heat_w": 50},
    {"name": "produce 4", "pallets": 9, "range_c": {"min": 7.5, "max": 17.5}, "heat_w": 89},
    {"name": "produce 5", "pallets": 7, "range_c": {"min": 4.5, "max": 14.5}, "heat_w": 70},
    {"name": "produce 6", "pallets": 18, "range_c": {"min": 1.5, "max": 11.5}, "heat_w": 127}
  ],
  "trailer": {
    "length_m": 13.4, "width_m": 2.5, "height_m": 2.6,
    "row_length_m": 1.0, "pallets_per_row": 2, "wall_thickness_m": 0.1,
    "insulation_w_m2k": {"body": 0.5, "doors": 0.8, "walls": 2.5}
  },
  "unit": {
    "running_time_percent": 21.2, "outside_c": [20, 35, 50], "inside_c": [-30, -20, 0, 15],
    "evaporators": [
      {"capacity_w": [[3000, 4400, 7800, 9000], [2400, 3700, 6800, 8000], [1600, 2700, 5300, 6400]], "heating_w": 1275},
      {"capacity_w": [[2000, 3000, 5400, 6200], [1600, 2500, 4700, 5500], [1100, 1800, 3700, 4400]], "heating_w": 1263},
      {"capacity_w": [[2000, 3000, 5400, 6200], [1600, 2500, 4700, 5500], [1100, 1800, 3700, 4400]], "heating_w": 1712}
    ]
  }
}
