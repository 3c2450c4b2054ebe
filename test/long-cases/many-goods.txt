Loaded 13 of 32 pallets, in 3 compartments.
Hottest weather: 31.7 °C. At 31.8 °C, the unit would have to run 85.05% of the time.
Coldest weather: -17.9 °C. At -18.0 °C, the unit would have to run 85.03% of the time.

=== Nose ===
Compartment 1, 9.18 m long
  Row 1   frozen bread  frozen bread
  Row 2   frozen bread  (empty)
  Row 3   (empty)       (empty)
  Row 4   (empty)       (empty)
  Row 5   (empty)       (empty)
  Row 6   (empty)       (empty)
  Row 7   (empty)       (empty)
  Row 8   (empty)       (empty)
  Row 9   (empty)       (empty)
=== Wall, 9.18 m from the nose ===
Compartment 2, 1.02 m long
  Row 10  (empty)       (empty)
=== Wall, 10.3 m from the nose ===
Compartment 3, 5.6 m long
  Row 11  lettuce       lettuce
  Row 12  pears         pears
  Row 13  onions        onions
  Row 14  carrots       carrots
  Row 15  carrots       carrots
=== Doors ===

At the forecast's high of -11.0 °C:
Compartment         Safe range  Thermostat  Heats at  Settles at  Cooling  Heating  Running time
1            -22.0 to -15.0 °C    -16.0 °C  -22.0 °C    -16.0 °C    323 W      0 W         6.35%
2                      (empty)         off       off     -8.7 °C      0 W      0 W         0.00%
3                0.0 to 0.5 °C      0.0 °C    0.0 °C      0.0 °C      0 W    172 W        34.31%
Total                                                                                     40.66%
Available                                                                                 85.00%

At the forecast's low of -17.0 °C:
Compartment         Safe range  Thermostat  Heats at  Settles at  Cooling  Heating  Running time
1            -22.0 to -15.0 °C    -16.0 °C  -22.0 °C    -16.0 °C     10 W      0 W         0.19%
2                      (empty)         off       off     -9.9 °C      0 W      0 W         0.00%
3                0.0 to 0.5 °C      0.0 °C    0.0 °C      0.0 °C      0 W    387 W        77.28%
Total                                                                                     77.47%
Available                                                                                 85.00%

Left behind:
  1 pallet of beer
    Not in compartment 1: the temperature ranges don't overlap.
    Not in compartment 2: compartment 2 would be overchilled, to -8.7 °C, in weather of -11.0 °C.
    Not in compartment 3: there's no free slot.
  3 pallets of mango
    Not in compartment 1: the temperature ranges don't overlap.
    Not in compartment 2: compartment 2 would be overchilled, to -5.0 °C, in weather of -11.0 °C.
    Not in compartment 3: there's no free slot.
  2 pallets of wine
    Not in compartment 1: the temperature ranges don't overlap.
    Not in compartment 2: compartment 2 would be overchilled, to -8.7 °C, in weather of -11.0 °C.
    Not in compartment 3: there's no free slot.
  1 pallet of bananas
    Not in compartment 1: the temperature ranges don't overlap.
    Not in compartment 2: compartment 2 would be overchilled, to -6.9 °C, in weather of -11.0 °C.
    Not in compartment 3: there's no free slot.
  2 pallets of peppers
    Not in compartment 1: the temperature ranges don't overlap.
    Not in compartment 2: compartment 2 would be overchilled, to -7.1 °C, in weather of -11.0 °C.
    Not in compartment 3: there's no free slot.
  2 pallets of cucumber
    Not in compartment 1: the temperature ranges don't overlap.
    Not in compartment 2: compartment 2 would be overchilled, to -6.7 °C, in weather of -11.0 °C.
    Not in compartment 3: there's no free slot.
  5 pallets of juice
    Not in compartment 1: the temperature ranges don't overlap.
    Not in compartment 2: compartment 2 would be overchilled, to -8.7 °C, in weather of -11.0 °C.
    Not in compartment 3: there's no free slot.
  1 pallet of yogurt
    Not in compartment 1: the temperature ranges don't overlap.
    Not in compartment 2: compartment 2 would be overchilled, to -8.7 °C, in weather of -11.0 °C.
    Not in compartment 3: there's no free slot.
  2 pallets of potatoes
    Not in compartment 1: the temperature ranges don't overlap.
    Not in compartment 2: compartment 2 would be overchilled, to -7.9 °C, in weather of -11.0 °C.
    Not in compartment 3: there's no free slot.

Rejected: 28 pallets, as frozen bread | beer, mango, wine, onions, peppers, cucumber | lettuce, pears, carrots, juice
  In that plan, compartment 2 would be overchilled, to -0.6 °C, in weather of -11.0 °C.
