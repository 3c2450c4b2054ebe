Loaded 8 of 8 pallets, in 1 compartment.
Hottest weather: at least 50.0 °C, where the capacity table ends.
Coldest weather: at least as low as -80.0 °C.

=== Nose ===
Compartment 1, 4.2 m long
  Row 1  milk  milk
  Row 2  milk  milk
  Row 3  milk  milk
  Row 4  milk  milk
=== Doors ===

At the forecast's high of 6.0 °C:
Compartment     Safe range  Thermostat  Heats at  Settles at  Cooling  Heating  Running time
1            1.0 to 4.0 °C      4.0 °C    1.0 °C      4.0 °C     60 W      0 W         0.74%
Total                                                                                  0.74%
Available                                                                             85.00%

At the forecast's low of -10.0 °C:
Compartment     Safe range  Thermostat  Heats at  Settles at  Cooling  Heating  Running time
1            1.0 to 4.0 °C      4.0 °C    1.0 °C      1.0 °C      0 W    329 W        10.96%
Total                                                                                 10.96%
Available                                                                             85.00%

Left behind: nothing
