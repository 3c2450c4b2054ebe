Loaded 0 of 4 pallets, in 1 compartment.
Hottest weather: at least 50.0 °C, where the capacity table ends.
Coldest weather: at least as low as -80.0 °C.

=== Nose ===
Compartment 1, 2.2 m long
  Row 1  (empty)  (empty)
  Row 2  (empty)  (empty)
=== Doors ===

At the forecast's high of -2.0 °C:
Compartment  Safe range  Thermostat  Heats at  Settles at  Cooling  Heating  Running time
1               (empty)         off       off     -2.0 °C      0 W      0 W         0.00%
Total                                                                               0.00%
Available                                                                          85.00%

At the forecast's low of -10.0 °C:
Compartment  Safe range  Thermostat  Heats at  Settles at  Cooling  Heating  Running time
1               (empty)         off       off    -10.0 °C      0 W      0 W         0.00%
Total                                                                               0.00%
Available                                                                          85.00%

Left behind:
  4 pallets of bananas
    Not in any compartment: the dial has no setting from 13.2 to 13.8 °C.

Rejected: 4 pallets, as bananas
  In that plan, the dial has no setting from 13.2 to 13.8 °C.
