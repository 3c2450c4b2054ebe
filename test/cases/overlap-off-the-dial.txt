Loaded 4 of 7 pallets, in 1 compartment.
Hottest weather: at least 50.0 °C, where the capacity table ends.
Coldest weather: -1.0 °C. At -1.1 °C, compartment 1 would be overchilled, to -1.1 °C.

=== Nose ===
Compartment 1, 4.2 m long
  Row 1  fresh meat  fresh meat
  Row 2  fresh meat  fresh meat
  Row 3  (empty)     (empty)
  Row 4  (empty)     (empty)
=== Doors ===

At the forecast's high of 32.0 °C:
Compartment      Safe range  Thermostat  Settles at  Cooling  Running time
1            -1.0 to 1.8 °C      1.0 °C      1.0 °C    926 W        13.08%
Total                                                               13.08%
Available                                                           85.00%

Left behind:
  3 pallets of milk
    Not in any compartment: the dial has no setting from 1.2 to 1.8 °C.

Rejected: 7 pallets, as fresh meat, milk
  In that plan, the dial has no setting from 1.2 to 1.8 °C.
