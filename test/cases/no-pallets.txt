Loaded 0 of 0 pallets, in 1 compartment.
Hottest weather: at least 50.0 °C, where the capacity table ends.
Coldest weather: at least as low as -80.0 °C.

=== Nose ===
Compartment 1, 3 m long
  Row 1  (empty)  (empty)
  Row 2  (empty)  (empty)
  Row 3  (empty)  (empty)
=== Doors ===

At the forecast's high of 32.0 °C:
Compartment  Safe range  Thermostat  Settles at  Cooling  Running time
1               (empty)         off     32.0 °C      0 W         0.00%
Total                                                            0.00%
Available                                                       85.00%

Left behind: nothing
