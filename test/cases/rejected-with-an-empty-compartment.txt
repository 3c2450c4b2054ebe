Loaded 1 of 2 pallets, in 2 compartments.
Hottest weather: 34.3 °C. At 34.4 °C, the unit would have to run 12.01% of the time.
Coldest weather: -25.4 °C. At -25.5 °C, compartment 1 would be overchilled, to 0.9 °C.

=== Nose ===
Compartment 1, 1 m long
  Row 1  asparagus  (empty)
=== Wall, 1 m from the nose ===
Compartment 2, 3.3 m long
  Row 2  (empty)    (empty)
  Row 3  (empty)    (empty)
  Row 4  (empty)    (empty)
=== Doors ===

At the forecast's high of 32.0 °C:
Compartment     Safe range  Thermostat  Settles at  Cooling  Running time
1            1.0 to 4.0 °C      4.0 °C      4.0 °C    824 W        11.25%
2                  (empty)         off     23.4 °C      0 W         0.00%
Total                                                              11.25%
Available                                                          12.00%

Left behind:
  1 pallet of asparagus
    Not in compartment 1: the unit would have to run 16.71% of the time, in weather of 32.0 °C.
    Not in compartment 2: the unit would have to run 28.79% of the time, in weather of 32.0 °C.

Rejected: 2 pallets, as asparagus | (empty)
  In that plan, the unit would have to run 16.71% of the time, in weather of 32.0 °C.
