{
  "forecast_c": {"min": -17, "max": -11},
  "goods": [
    {"name": "beer", "pallets": 1, "range_c": {"min": 2, "max": 20}},
    {"name": "mango", "pallets": 3, "range_c": {"min": 11, "max": 14}, "heat_w": 90},
    {"name": "wine", "pallets": 2, "range_c": {"min": 8, "max": 18}},
    {"name": "bananas", "pallets": 1, "range_c": {"min": 13, "max": 14.5}, "heat_w": 45},
    {"name": "lettuce", "pallets": 2, "range_c": {"min": 0, "max": 2}, "heat_w": 60},
    {"name": "pears", "pallets": 2, "range_c": {"min": -1.5, "max": 0.5}, "heat_w": 12},
    {"name": "onions", "pallets": 2, "range_c": {"min": 0, "max": 15}, "heat_w": 10},
    {"name": "carrots", "pallets": 4, "range_c": {"min": 0, "max": 5}, "heat_w": 30},
    {"name": "peppers", "pallets": 2, "range_c": {"min": 7, "max": 12}, "heat_w": 40},
    {"name": "cucumber", "pallets": 2, "range_c": {"min": 10, "max": 12.5}, "heat_w": 50},
    {"name": "juice", "pallets": 5, "range_c": {"min": 0, "max": 8}},
    {"name": "yogurt", "pallets": 1, "range_c": {"min": 2, "max": 6}},
    {"name": "frozen bread", "pallets": 3, "range_c": {"min": -22, "max": -15}},
    {"name": "potatoes", "pallets": 2, "range_c": {"min": 7, "max": 10}, "heat_w": 20}
  ],
  "trailer": {
    "length_m": 16, "width_m": 2.5, "height_m": 2.6,
    "row_length_m": 1.02, "pallets_per_row": 2, "wall_thickness_m": 0.1,
    "insulation_w_m2k": {"body": 0.5, "doors": 0.8, "walls": 1.5}
  },
  "unit": {
    "running_time_percent": 85, "outside_c": [20, 35, 50], "inside_c": [-30, -20, 0, 15],
    "thermostat_step_c": 2,
    "evaporators": [
      {"capacity_w": [[3000, 4400, 7800, 9000], [2400, 3700, 6800, 8000], [1600, 2700, 5300, 6400]], "heating_w": 250},
      {"capacity_w": [[2000, 3000, 5400, 6200], [1600, 2500, 4700, 5500], [1100, 1800, 3700, 4400]], "heating_w": 0},
      {"capacity_w": [[2000, 3000, 5400, 6200], [1600, 2500, 4700, 5500], [1100, 1800, 3700, 4400]], "heating_w": 500}
    ]
  }
}
