Loaded 8 of 8 pallets, in 2 compartments.
Hottest weather: at least 50.0 °C, where the capacity table ends.
Coldest weather: -44.4 °C. At -44.5 °C, compartment 1 would be overchilled, to -25.1 °C.

=== Nose ===
Compartment 1, 3 m long
  Row 1  frozen fish  frozen fish
  Row 2  frozen fish  frozen fish
  Row 3  (empty)      (empty)
=== Wall, 3 m from the nose ===
Compartment 2, 2.2 m long
  Row 4  chocolate    chocolate
  Row 5  chocolate    chocolate
=== Doors ===

At the forecast's high of 8.0 °C:
Compartment         Safe range  Thermostat  Heats at  Settles at  Cooling  Heating  Running time
1            -25.0 to -18.0 °C    -18.0 °C       off    -18.0 °C    775 W      0 W        16.35%
2              12.0 to 18.0 °C     18.0 °C   12.0 °C     12.0 °C      0 W    359 W        14.33%
Total                                                                                     30.68%
Available                                                                                 85.00%

At the forecast's low of -5.0 °C:
Compartment         Safe range  Thermostat  Heats at  Settles at  Cooling  Heating  Running time
1            -25.0 to -18.0 °C    -18.0 °C       off    -18.0 °C    534 W      0 W        11.26%
2              12.0 to 18.0 °C     18.0 °C   12.0 °C     12.0 °C      0 W    572 W        22.87%
Total                                                                                     34.13%
Available                                                                                 85.00%

Left behind: nothing
