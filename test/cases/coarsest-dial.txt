Loaded 10 of 24 pallets, in 3 compartments.
Hottest weather: 48.8 °C. At 48.9 °C, the unit would have to run 85.29% of the time.
Coldest weather: -25.0 °C. At -25.1 °C, compartment 1 would be overchilled, to -25.1 °C.

=== Nose ===
Compartment 1, 5 m long
  Row 1   frozen fish  frozen fish
  Row 2   frozen fish  frozen fish
  Row 3   frozen fish  frozen fish
  Row 4   frozen fish  frozen fish
  Row 5   frozen fish  frozen fish
=== Wall, 5 m from the nose ===
Compartment 2, 1 m long
  Row 6   (empty)      (empty)
=== Wall, 6.1 m from the nose ===
Compartment 3, 7.2 m long
  Row 7   (empty)      (empty)
  Row 8   (empty)      (empty)
  Row 9   (empty)      (empty)
  Row 10  (empty)      (empty)
  Row 11  (empty)      (empty)
  Row 12  (empty)      (empty)
  Row 13  (empty)      (empty)
=== Doors ===

At the forecast's high of 32.0 °C:
Compartment         Safe range  Thermostat  Settles at  Cooling  Running time
1            -25.0 to -18.0 °C    -20.0 °C    -20.0 °C   1785 W        46.48%
2                      (empty)         off      9.7 °C      0 W         0.00%
3                      (empty)         off     27.7 °C      0 W         0.00%
Total                                                                  46.48%
Available                                                              85.00%

Left behind:
  8 pallets of milk
    Not in compartment 1: there's no free slot.
    Not in compartment 2: the dial has no setting from 1.0 to 4.0 °C.
    Not in compartment 3: the dial has no setting from 1.0 to 4.0 °C.
  6 pallets of bananas
    Not in compartment 1: there's no free slot.
    Not in compartment 2: the dial has no setting from 13.0 to 14.5 °C.
    Not in compartment 3: the dial has no setting from 13.0 to 14.5 °C.

Rejected: 24 pallets, as frozen fish | milk | bananas
  In that plan, the dial has no setting from 1.0 to 4.0 °C.
