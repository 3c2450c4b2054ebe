Loaded 4 of 6 pallets, in 1 compartment.
Hottest weather: at least 50.0 °C, where the capacity table ends.
Coldest weather: -20.4 °C. At -20.5 °C, the unit would have to run 80.28% of the time.

=== Nose ===
Compartment 1, 4.2 m long
  Row 1  milk     milk
  Row 2  milk     milk
  Row 3  (empty)  (empty)
  Row 4  (empty)  (empty)
=== Doors ===

At the forecast's high of -5.0 °C:
Compartment     Safe range  Thermostat  Heats at  Settles at  Cooling  Heating  Running time
1            1.0 to 4.0 °C      4.0 °C    1.0 °C      1.0 °C      0 W    180 W        22.41%
Total                                                                                 22.41%
Available                                                                             80.00%

At the forecast's low of -20.0 °C:
Compartment     Safe range  Thermostat  Heats at  Settles at  Cooling  Heating  Running time
1            1.0 to 4.0 °C      4.0 °C    1.0 °C      1.0 °C      0 W    628 W        78.41%
Total                                                                                 78.41%
Available                                                                             80.00%

Left behind:
  2 pallets of cheese
    Not in any compartment: the unit would have to run 85.88% of the time, in weather of -20.0 °C.

Rejected: 6 pallets, as milk, cheese
  In that plan, the unit would have to run 85.88% of the time, in weather of -20.0 °C.
