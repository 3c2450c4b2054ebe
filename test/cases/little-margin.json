{
  "forecast_c": {"min": -5, "max": 6},
  "goods": [
    {"name": "wine", "pallets": 15, "range_c": {"min": 8, "max": 18}},
    {"name": "fish", "pallets": 5, "range_c": {"min": -25, "max": -18}},
    {"name": "pharma", "pallets": 3, "range_c": {"min": 2, "max": 8}},
    {"name": "potatoes", "pallets": 4, "range_c": {"min": 7, "max": 10}, "heat_w": 20},
    {"name": "melon", "pallets": 6, "range_c": {"min": 7, "max": 13}, "heat_w": 30},
    {"name": "avocado", "pallets": 6, "range_c": {"min": 5, "max": 12}, "heat_w": 120}
  ],
  "trailer": {
    "length_m": 16, "width_m": 2.5, "height_m": 2.6,
    "row_length_m": 1.2, "pallets_per_row": 3, "wall_thickness_m": 0.1,
    "insulation_w_m2k": {"body": 0.5, "doors": 0.8, "walls": 1.5}
  },
  "unit": {
    "running_time_percent": 85, "outside_c": [20, 35, 50], "inside_c": [-30, -20, 0, 15],
    "thermostat_step_c": 0.5,
    "evaporators": [
      {"capacity_w": [[900, 1320, 2340, 2700], [720, 1110, 2040, 2400], [480, 810, 1590, 1920]]},
      {"capacity_w": [[600, 900, 1620, 1860], [480, 750, 1410, 1650], [330, 540, 1110, 1320]]},
      {"capacity_w": [[600, 900, 1620, 1860], [480, 750, 1410, 1650], [330, 540, 1110, 1320]]}
    ]
  }
}
