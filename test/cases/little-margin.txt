Loaded 33 of 39 pallets, in 3 compartments.
Hottest weather: 22.8 °C. At 22.9 °C, the unit would have to run 85.39% of the time.
Coldest weather: -5.0 °C. At -5.1 °C, compartment 1 would be overchilled, to 7.9 °C.

=== Nose ===
Compartment 1, 12 m long
  Row 1   wine      wine      wine
  Row 2   wine      wine      wine
  Row 3   wine      wine      wine
  Row 4   wine      wine      wine
  Row 5   wine      wine      wine
  Row 6   potatoes  potatoes  potatoes
  Row 7   potatoes  melon     melon
  Row 8   melon     melon     melon
  Row 9   melon     avocado   avocado
  Row 10  avocado   avocado   avocado
=== Wall, 12 m from the nose ===
Compartment 2, 1.2 m long
  Row 11  pharma    pharma    avocado
=== Wall, 13.3 m from the nose ===
Compartment 3, 2.6 m long
  Row 12  (empty)   (empty)   (empty)
  Row 13  (empty)   (empty)   (empty)
=== Doors ===

At the forecast's high of 6.0 °C:
Compartment      Safe range  Thermostat  Settles at  Cooling  Running time
1            8.0 to 10.0 °C     10.0 °C     10.0 °C    583 W        22.59%
2             5.0 to 8.0 °C      8.0 °C      8.0 °C    115 W         6.56%
3                   (empty)         off      6.6 °C      0 W         0.00%
Total                                                               29.15%
Available                                                           85.00%

Left behind:
  5 pallets of fish
    Not in compartment 1: there's no free slot.
    Not in compartment 2: there's no free slot.
    Not in compartment 3: the unit would have to run 87.45% of the time, in weather of 6.0 °C.
  1 pallet of pharma
    Not in compartment 1: there's no free slot.
    Not in compartment 2: there's no free slot.
    Not in compartment 3: compartment 3 would be overchilled, to -1.2 °C, in weather of -5.0 °C.

Rejected: 38 pallets, as fish | wine | wine, pharma, potatoes, melon, avocado
  In that plan, compartment 2 would be overchilled, to -2.4 °C, in weather of 6.0 °C.
