Loaded 20 of 24 pallets, in 3 compartments.
Hottest weather: 44.6 °C. At 44.7 °C, the unit would have to run 85.13% of the time.
Coldest weather: 8.4 °C. At 8.3 °C, compartment 3 would be overchilled, to 12.9 °C.

=== Nose ===
Compartment 1, 3 m long
  Row 1   frozen fish  frozen fish
  Row 2   frozen fish  frozen fish
  Row 3   frozen fish  frozen fish
=== Wall, 3 m from the nose ===
Compartment 2, 4 m long
  Row 4   milk         milk
  Row 5   milk         milk
  Row 6   milk         milk
  Row 7   milk         milk
=== Wall, 7.1 m from the nose ===
Compartment 3, 6.2 m long
  Row 8   bananas      bananas
  Row 9   bananas      bananas
  Row 10  bananas      bananas
  Row 11  (empty)      (empty)
  Row 12  (empty)      (empty)
  Row 13  (empty)      (empty)
=== Doors ===

At the forecast's high of 44.0 °C:
Compartment         Safe range  Thermostat  Settles at  Cooling  Running time
1            -25.0 to -18.0 °C    -18.0 °C    -18.0 °C   1365 W        40.38%
2                1.0 to 4.0 °C      4.0 °C      4.0 °C    704 W        16.39%
3              13.0 to 14.5 °C     14.5 °C     14.5 °C   1254 W        26.04%
Total                                                                  82.81%
Available                                                              85.00%

Left behind:
  4 pallets of frozen fish
    Not in compartment 1: there's no free slot.
    Not in compartment 2: there's no free slot.
    Not in compartment 3: the temperature ranges don't overlap.

Rejected: 24 pallets, as frozen fish | milk | bananas
  In that plan, the unit would have to run 95.28% of the time, in weather of 44.0 °C.
