Loaded 0 of 4 pallets, in 1 compartment.
Hottest weather: at least 50.0 °C, where the capacity table ends.
Coldest weather: at least as low as -80.0 °C.

=== Nose ===
Compartment 1, 2.2 m long
  Row 1  (empty)  (empty)
  Row 2  (empty)  (empty)
=== Doors ===

At the forecast's high of 6.0 °C:
Compartment  Safe range  Thermostat  Settles at  Cooling  Running time
1               (empty)         off      6.0 °C      0 W         0.00%
Total                                                            0.00%
Available                                                       85.00%

Left behind:
  4 pallets of milk
    Not in any compartment: compartment 1 would be overchilled, to -2.0 °C, in weather of -2.0 °C.

Rejected: 4 pallets, as milk
  In that plan, compartment 1 would be overchilled, to -2.0 °C, in weather of -2.0 °C.
