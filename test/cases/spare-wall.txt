Loaded 10 of 10 pallets, in 2 compartments.
Hottest weather: at least 50.0 °C, where the capacity table ends.
Coldest weather: -25.0 °C. At -25.1 °C, compartment 1 would be overchilled, to -25.1 °C.

=== Nose ===
Compartment 1, 5 m long
  Row 1   frozen fish  frozen fish
  Row 2   frozen fish  frozen fish
  Row 3   frozen fish  frozen fish
  Row 4   frozen fish  frozen fish
  Row 5   frozen fish  frozen fish
=== Wall, 5 m from the nose ===
Compartment 2, 8.3 m long
  Row 6   (empty)      (empty)
  Row 7   (empty)      (empty)
  Row 8   (empty)      (empty)
  Row 9   (empty)      (empty)
  Row 10  (empty)      (empty)
  Row 11  (empty)      (empty)
  Row 12  (empty)      (empty)
  Row 13  (empty)      (empty)
=== Doors ===

At the forecast's high of 32.0 °C:
Compartment         Safe range  Thermostat  Settles at  Cooling  Running time
1            -25.0 to -18.0 °C    -18.0 °C    -18.0 °C   1843 W        44.33%
2                      (empty)         off     23.4 °C      0 W         0.00%
Total                                                                  44.33%
Available                                                              85.00%

Left behind: nothing
