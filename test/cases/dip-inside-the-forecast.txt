Loaded 0 of 26 pallets, in 1 compartment.
Hottest weather: at least 50.0 °C, where the capacity table ends.
Coldest weather: at least as low as -80.0 °C.

=== Nose ===
Compartment 1, 13.4 m long
  Row 1   (empty)  (empty)
  Row 2   (empty)  (empty)
  Row 3   (empty)  (empty)
  Row 4   (empty)  (empty)
  Row 5   (empty)  (empty)
  Row 6   (empty)  (empty)
  Row 7   (empty)  (empty)
  Row 8   (empty)  (empty)
  Row 9   (empty)  (empty)
  Row 10  (empty)  (empty)
  Row 11  (empty)  (empty)
  Row 12  (empty)  (empty)
  Row 13  (empty)  (empty)
=== Doors ===

At the forecast's high of 35.0 °C:
Compartment  Safe range  Thermostat  Settles at  Cooling  Running time
1               (empty)         off     35.0 °C      0 W         0.00%
Total                                                            0.00%
Available                                                      100.00%

Left behind:
  26 pallets of milk
    Not in any compartment: the unit would have to run 100.68% of the time, in weather of 30.3 °C.

Rejected: 26 pallets, as milk
  In that plan, the unit would have to run 100.68% of the time, in weather of 30.3 °C.
