Loaded 8 of 8 pallets, in 2 compartments.
Hottest weather: at least 50.0 °C, where the capacity table ends.
Coldest weather: 12.7 °C. At 12.6 °C, compartment 2 would be overchilled, to 0.9 °C.

=== Nose ===
Compartment 1, 2 m long
  Row 1  frozen fish  frozen fish
  Row 2  frozen fish  frozen fish
=== Wall, 2 m from the nose ===
Compartment 2, 2.1 m long
  Row 3  milk         milk
  Row 4  milk         milk
=== Doors ===

At the forecast's high of 35.0 °C:
Compartment         Safe range  Thermostat  Settles at  Cooling  Running time
1            -25.0 to -17.0 °C    -18.0 °C    -18.0 °C    928 W        23.13%
2                1.0 to 4.9 °C      4.0 °C      4.0 °C    279 W         5.68%
Total                                                                  28.81%
Available                                                              85.00%

Left behind: nothing
