Loaded 8 of 8 pallets, in 2 compartments.
Hottest weather: at least 50.0 °C, where the capacity table ends.
Coldest weather: 14.3 °C. At 14.2 °C, compartment 2 would be overchilled, to 1.9 °C.

=== Nose ===
Compartment 1, 2 m long
  Row 1  frozen fish  frozen fish
  Row 2  frozen fish  frozen fish
=== Wall, 2 m from the nose ===
Compartment 2, 2.1 m long
  Row 3  cheese       cheese
  Row 4  cheese       cheese
=== Doors ===

At the forecast's high of 30.0 °C:
Compartment         Safe range  Thermostat  Settles at  Cooling  Running time
1            -25.0 to -17.8 °C    -18.0 °C    -18.0 °C    895 W        21.03%
2                2.0 to 7.7 °C      7.5 °C      7.5 °C    110 W         2.06%
Total                                                                  23.09%
Available                                                              85.00%

Left behind: nothing
