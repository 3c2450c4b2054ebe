Loaded 24 of 24 pallets, in 3 compartments.
Hottest weather: 41.0 °C. At 41.1 °C, the unit would have to run 85.19% of the time.
Coldest weather: 6.8 °C. At 6.7 °C, compartment 3 would be overchilled, to 12.9 °C.

=== Nose ===
Compartment 1, 5 m long
  Row 1   frozen fish  frozen fish
  Row 2   frozen fish  frozen fish
  Row 3   frozen fish  frozen fish
  Row 4   frozen fish  frozen fish
  Row 5   frozen fish  frozen fish
=== Wall, 5 m from the nose ===
Compartment 2, 4 m long
  Row 6   milk         milk
  Row 7   milk         milk
  Row 8   milk         milk
  Row 9   milk         milk
=== Wall, 9.1 m from the nose ===
Compartment 3, 4.2 m long
  Row 10  bananas      bananas
  Row 11  bananas      bananas
  Row 12  bananas      bananas
  Row 13  (empty)      (empty)
=== Doors ===

At the forecast's high of 32.0 °C:
Compartment         Safe range  Thermostat  Settles at  Cooling  Running time
1            -25.0 to -18.0 °C    -18.0 °C    -18.0 °C   1652 W        39.75%
2                1.0 to 4.0 °C      4.0 °C      4.0 °C    460 W         9.09%
3              13.0 to 14.5 °C     14.5 °C     14.5 °C    634 W        11.29%
Total                                                                  60.13%
Available                                                              85.00%

Left behind: nothing
