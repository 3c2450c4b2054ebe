Loaded 22 of 46 pallets, in 3 compartments.
Hottest weather: 24.4 °C. At 24.5 °C, the unit would have to run 50.08% of the time.
Coldest weather: 1.1 °C. At 1.0 °C, compartment 3 would be overchilled, to 1.9 °C.

=== Nose ===
Compartment 1, 4.8 m long
  Row 1   melon     peppers   peppers
  Row 2   potatoes  potatoes  tomatoes
  Row 3   tomatoes  tomatoes  tomatoes
  Row 4   cucumber  cucumber  avocado
=== Wall, 4.8 m from the nose ===
Compartment 2, 2.4 m long
  Row 5   wine      wine      beer
  Row 6   beer      beer      beer
=== Wall, 7.3 m from the nose ===
Compartment 3, 6 m long
  Row 7   cans      cans      cans
  Row 8   cans      (empty)   (empty)
  Row 9   (empty)   (empty)   (empty)
  Row 10  (empty)   (empty)   (empty)
  Row 11  (empty)   (empty)   (empty)
=== Doors ===

At the forecast's high of 24.0 °C:
Compartment       Safe range  Thermostat  Heats at  Settles at  Cooling  Heating  Running time
1            10.0 to 10.0 °C     10.0 °C   10.0 °C     10.0 °C   1107 W      0 W        44.27%
2             8.0 to 18.0 °C     18.0 °C    8.0 °C     18.0 °C     78 W      0 W         4.29%
3             2.0 to 30.0 °C     30.0 °C       off     23.2 °C      0 W      0 W         0.00%
Total                                                                                   48.56%
Available                                                                               50.00%

At the forecast's low of 7.8 °C:
Compartment       Safe range  Thermostat  Heats at  Settles at  Cooling  Heating  Running time
1            10.0 to 10.0 °C     10.0 °C   10.0 °C     10.0 °C    460 W      0 W        17.82%
2             8.0 to 18.0 °C     18.0 °C    8.0 °C      8.3 °C      0 W      0 W         0.00%
3             2.0 to 30.0 °C     30.0 °C       off      7.8 °C      0 W      0 W         0.00%
Total                                                                                   17.82%
Available                                                                               50.00%

Left behind:
  1 pallet of juice
    Not in compartment 1: there's no free slot.
    Not in compartment 2: there's no free slot.
    Not in compartment 3: the unit would have to run 87.96% of the time, in weather of 24.0 °C.
  4 pallets of frozen fish
    Not in compartment 1: there's no free slot.
    Not in compartment 2: there's no free slot.
    Not in compartment 3: the temperature ranges don't overlap.
  2 pallets of mango
    Not in compartment 1: there's no free slot.
    Not in compartment 2: there's no free slot.
    Not in compartment 3: the unit would have to run 75.58% of the time, in weather of 24.0 °C.
  2 pallets of lettuce
    Not in compartment 1: there's no free slot.
    Not in compartment 2: there's no free slot.
    Not in compartment 3: the unit would have to run 111.94% of the time, in weather of 24.0 °C.
  4 pallets of bananas
    Not in compartment 1: there's no free slot.
    Not in compartment 2: there's no free slot.
    Not in compartment 3: the unit would have to run 71.75% of the time, in weather of 24.0 °C.
  3 pallets of yogurt
    Not in compartment 1: there's no free slot.
    Not in compartment 2: there's no free slot.
    Not in compartment 3: the unit would have to run 94.43% of the time, in weather of 24.0 °C.
  3 pallets of pears
    Not in compartment 1: there's no free slot.
    Not in compartment 2: there's no free slot.
    Not in compartment 3: the temperature ranges don't overlap.
  2 pallets of broccoli
    Not in compartment 1: there's no free slot.
    Not in compartment 2: there's no free slot.
    Not in compartment 3: the unit would have to run 113.81% of the time, in weather of 24.0 °C.
  3 pallets of carrots
    Not in compartment 1: there's no free slot.
    Not in compartment 2: there's no free slot.
    Not in compartment 3: the unit would have to run 99.59% of the time, in weather of 24.0 °C.

Rejected: 33 pallets, as melon, wine, mango, cans, bananas, tomatoes, beer | juice, yogurt, carrots | peppers, potatoes, cucumber
  In that plan, the unit would have to run 99.07% of the time, in weather of 24.0 °C.

There were too many plans to try them all, so another may take more pallets.
