Loaded 24 of 24 pallets, in 3 compartments.
Hottest weather: 39.3 °C. At 39.4 °C, the unit would have to run 85.17% of the time.
Coldest weather: -45.9 °C. At -46.0 °C, the unit would have to run 85.18% of the time.

=== Nose ===
Compartment 1, 6 m long
  Row 1   frozen fish  frozen fish
  Row 2   frozen fish  frozen fish
  Row 3   frozen fish  frozen fish
  Row 4   frozen fish  frozen fish
  Row 5   frozen fish  frozen fish
  Row 6   (empty)      (empty)
=== Wall, 6 m from the nose ===
Compartment 2, 4 m long
  Row 7   milk         milk
  Row 8   milk         milk
  Row 9   milk         milk
  Row 10  milk         milk
=== Wall, 10.1 m from the nose ===
Compartment 3, 3.2 m long
  Row 11  bananas      bananas
  Row 12  bananas      bananas
  Row 13  bananas      bananas
=== Doors ===

At the forecast's high of 2.0 °C:
Compartment         Safe range  Thermostat  Heats at  Settles at  Cooling  Heating  Running time
1            -25.0 to -18.0 °C    -18.0 °C  -25.0 °C    -18.0 °C    863 W      0 W        18.20%
2                1.0 to 4.0 °C      4.0 °C    1.0 °C      1.0 °C      0 W     48 W         1.60%
3              13.0 to 14.5 °C     14.5 °C   13.0 °C     13.0 °C      0 W     84 W         2.80%
Total                                                                                     22.60%
Available                                                                                 85.00%

At the forecast's low of -10.0 °C:
Compartment         Safe range  Thermostat  Heats at  Settles at  Cooling  Heating  Running time
1            -25.0 to -18.0 °C    -18.0 °C  -25.0 °C    -18.0 °C    457 W      0 W         9.63%
2                1.0 to 4.0 °C      4.0 °C    1.0 °C      1.0 °C      0 W    293 W         9.76%
3              13.0 to 14.5 °C     14.5 °C   13.0 °C     13.0 °C      0 W    342 W        11.40%
Total                                                                                     30.79%
Available                                                                                 85.00%

Left behind: nothing
