Loaded 19 of 61 pallets, in 3 compartments.
Hottest weather: 26.0 °C. At 26.1 °C, the unit would have to run 21.26% of the time.
Coldest weather: -12.9 °C. At -13.0 °C, the unit would have to run 21.64% of the time.

=== Nose ===
Compartment 1, 10 m long
  Row 1   produce 1  produce 1
  Row 2   produce 1  produce 1
  Row 3   produce 1  produce 1
  Row 4   produce 1  produce 1
  Row 5   produce 1  produce 1
  Row 6   produce 1  produce 4
  Row 7   produce 5  produce 5
  Row 8   produce 5  produce 5
  Row 9   produce 5  produce 5
  Row 10  produce 5  (empty)
=== Wall, 10 m from the nose ===
Compartment 2, 1 m long
  Row 11  (empty)    (empty)
=== Wall, 11.1 m from the nose ===
Compartment 3, 2.2 m long
  Row 12  (empty)    (empty)
  Row 13  (empty)    (empty)
=== Doors ===

At the forecast's high of 26.0 °C:
Compartment      Safe range  Thermostat  Heats at  Settles at  Cooling  Heating  Running time
1            7.5 to 13.0 °C     13.0 °C    7.5 °C     13.0 °C   1787 W      0 W        21.17%
2                   (empty)         off       off     18.8 °C      0 W      0 W         0.00%
3                   (empty)         off       off     22.4 °C      0 W      0 W         0.00%
Total                                                                                  21.17%
Available                                                                              21.20%

At the forecast's low of 0.0 °C:
Compartment      Safe range  Thermostat  Heats at  Settles at  Cooling  Heating  Running time
1            7.5 to 13.0 °C     13.0 °C    7.5 °C     13.0 °C    186 W      0 W         2.11%
2                   (empty)         off       off      7.1 °C      0 W      0 W         0.00%
3                   (empty)         off       off      3.5 °C      0 W      0 W         0.00%
Total                                                                                   2.11%
Available                                                                              21.20%

Left behind:
  8 pallets of produce 2
    Not in compartment 1: the unit would have to run 22.41% of the time, in weather of 26.0 °C.
    Not in compartment 2: the unit would have to run 23.82% of the time, in weather of 26.0 °C.
    Not in compartment 3: the unit would have to run 25.20% of the time, in weather of 26.0 °C.
  8 pallets of produce 3
    Not in compartment 1: the unit would have to run 24.65% of the time, in weather of 26.0 °C.
    Not in compartment 2: the unit would have to run 24.98% of the time, in weather of 26.0 °C.
    Not in compartment 3: the unit would have to run 26.66% of the time, in weather of 26.0 °C.
  8 pallets of produce 4
    Not in compartment 1: the unit would have to run 22.22% of the time, in weather of 26.0 °C.
    Not in compartment 2: the unit would have to run 23.09% of the time, in weather of 26.0 °C.
    Not in compartment 3: the unit would have to run 24.41% of the time, in weather of 26.0 °C.
  18 pallets of produce 6
    Not in compartment 1: the unit would have to run 24.11% of the time, in weather of 26.0 °C.
    Not in compartment 2: the unit would have to run 25.75% of the time, in weather of 26.0 °C.
    Not in compartment 3: the unit would have to run 27.37% of the time, in weather of 26.0 °C.

Rejected: 26 pallets, as produce 1, produce 4, produce 5 | produce 4
  In that plan, the unit would have to run 31.23% of the time, in weather of 26.0 °C.
