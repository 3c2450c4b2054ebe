Loaded 5 of 7 pallets, in 1 compartment.
Hottest weather: at least 50.0 °C, where the capacity table ends.
Coldest weather: 1.0 °C. At 0.9 °C, compartment 1 would be overchilled, to 0.9 °C.

=== Nose ===
Compartment 1, 4.4 m long
  Row 1  milk     milk
  Row 2  milk     milk
  Row 3  milk     (empty)
  Row 4  (empty)  (empty)
=== Doors ===

At the forecast's high of 32.0 °C:
Compartment     Safe range  Thermostat  Settles at  Cooling  Running time
1            1.0 to 4.0 °C      4.0 °C      4.0 °C    865 W        11.82%
Total                                                              11.82%
Available                                                          85.00%

Left behind:
  2 pallets of bananas
    Not in any compartment: the temperature ranges don't overlap.
