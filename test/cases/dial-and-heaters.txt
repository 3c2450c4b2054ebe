Loaded 8 of 8 pallets, in 2 compartments.
Hottest weather: at least 50.0 °C, where the capacity table ends.
Coldest weather: at least as low as -80.0 °C.

=== Nose ===
Compartment 1, 2 m long
  Row 1  bananas  bananas
  Row 2  bananas  bananas
=== Wall, 2 m from the nose ===
Compartment 2, 2.1 m long
  Row 3  lettuce  lettuce
  Row 4  lettuce  lettuce
=== Doors ===

At the forecast's high of 12.0 °C:
Compartment       Safe range  Thermostat  Heats at  Settles at  Cooling  Heating  Running time
1            13.3 to 14.4 °C     14.0 °C   13.3 °C     14.0 °C     46 W      0 W         0.52%
2              0.5 to 3.4 °C      3.0 °C    0.5 °C      3.0 °C    411 W      0 W         7.39%
Total                                                                                    7.91%
Available                                                                               85.00%

At the forecast's low of -15.0 °C:
Compartment       Safe range  Thermostat  Heats at  Settles at  Cooling  Heating  Running time
1            13.3 to 14.4 °C     14.0 °C   13.3 °C     13.3 °C      0 W    311 W         7.78%
2              0.5 to 3.4 °C      3.0 °C    0.5 °C      1.9 °C      0 W      0 W         0.00%
Total                                                                                    7.78%
Available                                                                               85.00%

Left behind: nothing
