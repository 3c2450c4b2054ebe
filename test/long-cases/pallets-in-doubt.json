{
  "forecast_c": {"min": 7.8, "max": 24.0},
  "goods": [
    {"name": "melon", "pallets": 1, "range_c": {"min": 7, "max": 13}, "heat_w": 30},
    {"name": "juice", "pallets": 1, "range_c": {"min": 0, "max": 8}, "heat_w": 0},
    {"name": "wine", "pallets": 2, "range_c": {"min": 8, "max": 18}, "heat_w": 0},
    {"name": "frozen fish", "pallets": 4, "range_c": {"min": -25, "max": -18}, "heat_w": 0},
    {"name": "mango", "pallets": 2, "range_c": {"min": 11, "max": 14}, "heat_w": 90},
    {"name": "cans", "pallets": 4, "range_c": {"min": 2, "max": 30}, "heat_w": 0},
    {"name": "lettuce", "pallets": 2, "range_c": {"min": 0, "max": 2}, "heat_w": 60},
    {"name": "peppers", "pallets": 2, "range_c": {"min": 7, "max": 12}, "heat_w": 40},
    {"name": "bananas", "pallets": 4, "range_c": {"min": 13, "max": 14.5}, "heat_w": 45},
    {"name": "yogurt", "pallets": 3, "range_c": {"min": 2, "max": 6}, "heat_w": 0},
    {"name": "potatoes", "pallets": 2, "range_c": {"min": 7, "max": 10}, "heat_w": 20},
    {"name": "tomatoes", "pallets": 4, "range_c": {"min": 10, "max": 15}, "heat_w": 45},
    {"name": "beer", "pallets": 4, "range_c": {"min": 2, "max": 20}, "heat_w": 0},
    {"name": "pears", "pallets": 3, "range_c": {"min": -1.5, "max": 0.5}, "heat_w": 12},
    {"name": "broccoli", "pallets": 2, "range_c": {"min": 0, "max": 2}, "heat_w": 90},
    {"name": "cucumber", "pallets": 2, "range_c": {"min": 10, "max": 12.5}, "heat_w": 50},
    {"name": "carrots", "pallets": 3, "range_c": {"min": 0, "max": 5}, "heat_w": 30},
    {"name": "avocado", "pallets": 1, "range_c": {"min": 5, "max": 12}, "heat_w": 120}
  ],
  "trailer": {
    "length_m": 13.4, "width_m": 2.5, "height_m": 2.6,
    "row_length_m": 1.2, "pallets_per_row": 3, "wall_thickness_m": 0.1,
    "insulation_w_m2k": {"body": 0.65, "doors": 0.44, "walls": 1.0}
  },
  "unit": {
    "running_time_percent": 50, "outside_c": [20, 35, 50], "inside_c": [-30, -20, 0, 15],
    "evaporators": [
      {"capacity_w": [[900, 1320, 2340, 2700], [720, 1110, 2040, 2400], [480, 810, 1590, 1920]], "heating_w": 500},
      {"capacity_w": [[600, 900, 1620, 1860], [480, 750, 1410, 1650], [330, 540, 1110, 1320]], "heating_w": 500},
      {"capacity_w": [[600, 900, 1620, 1860], [480, 750, 1410, 1650], [330, 540, 1110, 1320]], "heating_w": 0}
    ]
  }
}
