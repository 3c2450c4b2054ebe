{
  "forecast_c": {"min": 11.7, "max": 18.5},
  "goods": [
    {"name": "frozen fish", "pallets": 1, "range_c": {"min": -25, "max": -18}, "heat_w": 0},
    {"name": "melon", "pallets": 1, "range_c": {"min": 7, "max": 13}, "heat_w": 30},
    {"name": "carrots", "pallets": 2, "range_c": {"min": 0, "max": 5}, "heat_w": 30},
    {"name": "juice", "pallets": 1, "range_c": {"min": 0, "max": 8}, "heat_w": 0},
    {"name": "beer", "pallets": 2, "range_c": {"min": 2, "max": 20}, "heat_w": 0},
    {"name": "pharma", "pallets": 1, "range_c": {"min": 2, "max": 8}, "heat_w": 0},
    {"name": "bananas", "pallets": 5, "range_c": {"min": 13, "max": 14.5}, "heat_w": 45},
    {"name": "mango", "pallets": 2, "range_c": {"min": 11, "max": 14}, "heat_w": 90},
    {"name": "broccoli", "pallets": 5, "range_c": {"min": 0, "max": 2}, "heat_w": 90},
    {"name": "cucumber", "pallets": 4, "range_c": {"min": 10, "max": 12.5}, "heat_w": 50},
    {"name": "avocado", "pallets": 1, "range_c": {"min": 5, "max": 12}, "heat_w": 120},
    {"name": "frozen bread", "pallets": 5, "range_c": {"min": -22, "max": -15}, "heat_w": 0},
    {"name": "milk", "pallets": 3, "range_c": {"min": 1, "max": 4}, "heat_w": 0},
    {"name": "pears", "pallets": 5, "range_c": {"min": -1.5, "max": 0.5}, "heat_w": 12}
  ],
  "trailer": {
    "length_m": 13.4, "width_m": 2.5, "height_m": 2.6,
    "row_length_m": 1.0, "pallets_per_row": 2, "wall_thickness_m": 0.1,
    "insulation_w_m2k": {"body": 0.63, "doors": 0.89, "walls": 2.0}
  },
  "unit": {
    "running_time_percent": 50, "outside_c": [-10, 3, 50], "inside_c": [-30, -20, 0, 15],
    "evaporators": [
      {"capacity_w": [[2323, 2237, 1880, 2336], [1428, 1422, 374, 1009], [1865, 2335, 2019, 590]], "heating_w": 0},
      {"capacity_w": [[464, 1563, 673, 1656], [1878, 1901, 1481, 1687], [276, 2253, 1298, 2330]], "heating_w": 500},
      {"capacity_w": [[1332, 1711, 512, 1654], [702, 1597, 393, 1440], [1293, 2168, 668, 1103]], "heating_w": 3000}
    ]
  }
}
