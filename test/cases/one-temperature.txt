Loaded 4 of 4 pallets, in 2 compartments.
Hottest weather: at least 50.0 °C, where the capacity table ends.
Coldest weather: -65.1 °C. At -65.2 °C, the unit would have to run 85.06% of the time.

=== Nose ===
Compartment 1, 2 m long
  Row 1  fresh meat  fresh meat
  Row 2  fresh meat  fresh meat
=== Wall, 2 m from the nose ===
Compartment 2, 2.2 m long
  Row 3  (empty)     (empty)
  Row 4  (empty)     (empty)
=== Doors ===

At the forecast's high of 12.0 °C:
Compartment     Safe range  Thermostat  Heats at  Settles at  Cooling  Heating  Running time
1            0.0 to 0.0 °C      0.0 °C    0.0 °C      0.0 °C    235 W      0 W         3.02%
2                  (empty)         off       off      7.5 °C      0 W      0 W         0.00%
Total                                                                                  3.02%
Available                                                                             85.00%

At the forecast's low of -15.0 °C:
Compartment     Safe range  Thermostat  Heats at  Settles at  Cooling  Heating  Running time
1            0.0 to 0.0 °C      0.0 °C    0.0 °C      0.0 °C      0 W    294 W        19.57%
2                  (empty)         off       off     -9.5 °C      0 W      0 W         0.00%
Total                                                                                 19.57%
Available                                                                             85.00%

Left behind: nothing
