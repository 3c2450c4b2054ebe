Loaded 12 of 38 pallets, in 3 compartments.
Hottest weather: 19.5 °C. At 19.6 °C, the unit would have to run 50.23% of the time.
Coldest weather: -0.1 °C. At -0.2 °C, compartment 1 would be overchilled, to 1.9 °C.

=== Nose ===
Compartment 1, 8 m long
  Row 1   beer      beer
  Row 2   (empty)   (empty)
  Row 3   (empty)   (empty)
  Row 4   (empty)   (empty)
  Row 5   (empty)   (empty)
  Row 6   (empty)   (empty)
  Row 7   (empty)   (empty)
  Row 8   (empty)   (empty)
=== Wall, 8 m from the nose ===
Compartment 2, 3 m long
  Row 9   melon     mango
  Row 10  cucumber  cucumber
  Row 11  cucumber  cucumber
=== Wall, 11.1 m from the nose ===
Compartment 3, 2.2 m long
  Row 12  bananas   bananas
  Row 13  bananas   bananas
=== Doors ===

At the forecast's high of 18.5 °C:
Compartment       Safe range  Thermostat  Heats at  Settles at  Cooling  Heating  Running time
1             2.0 to 20.0 °C     20.0 °C       off     17.3 °C      0 W      0 W         0.00%
2            11.0 to 12.5 °C     12.5 °C   11.0 °C     12.5 °C    525 W      0 W        28.86%
3            13.0 to 14.5 °C     14.5 °C   13.0 °C     14.5 °C    234 W      0 W        17.98%
Total                                                                                   46.84%
Available                                                                               50.00%

At the forecast's low of 11.7 °C:
Compartment       Safe range  Thermostat  Heats at  Settles at  Cooling  Heating  Running time
1             2.0 to 20.0 °C     20.0 °C       off     11.8 °C      0 W      0 W         0.00%
2            11.0 to 12.5 °C     12.5 °C   11.0 °C     12.5 °C    323 W      0 W        18.46%
3            13.0 to 14.5 °C     14.5 °C   13.0 °C     14.5 °C     99 W      0 W         7.30%
Total                                                                                   25.76%
Available                                                                               50.00%

Left behind:
  1 pallet of frozen fish
    Not in compartment 1: the temperature ranges don't overlap.
    Not in compartment 2: there's no free slot.
    Not in compartment 3: there's no free slot.
  2 pallets of carrots
    Not in compartment 1: the unit would have to run 135.33% of the time, in weather of 18.5 °C.
    Not in compartment 2: there's no free slot.
    Not in compartment 3: there's no free slot.
  1 pallet of juice
    Not in compartment 1: the unit would have to run 112.05% of the time, in weather of 18.5 °C.
    Not in compartment 2: there's no free slot.
    Not in compartment 3: there's no free slot.
  1 pallet of pharma
    Not in compartment 1: the unit would have to run 112.05% of the time, in weather of 18.5 °C.
    Not in compartment 2: there's no free slot.
    Not in compartment 3: there's no free slot.
  1 pallet of bananas
    Not in compartment 1: the unit would have to run 72.43% of the time, in weather of 18.5 °C.
    Not in compartment 2: there's no free slot.
    Not in compartment 3: there's no free slot.
  1 pallet of mango
    Not in compartment 1: the unit would have to run 81.13% of the time, in weather of 18.5 °C.
    Not in compartment 2: there's no free slot.
    Not in compartment 3: there's no free slot.
  5 pallets of broccoli
    Not in compartment 1: the unit would have to run 161.39% of the time, in weather of 18.5 °C.
    Not in compartment 2: there's no free slot.
    Not in compartment 3: there's no free slot.
  1 pallet of avocado
    Not in compartment 1: the unit would have to run 98.45% of the time, in weather of 18.5 °C.
    Not in compartment 2: there's no free slot.
    Not in compartment 3: there's no free slot.
  5 pallets of frozen bread
    Not in compartment 1: the temperature ranges don't overlap.
    Not in compartment 2: there's no free slot.
    Not in compartment 3: there's no free slot.
  3 pallets of milk
    Not in compartment 1: the unit would have to run 138.54% of the time, in weather of 18.5 °C.
    Not in compartment 2: there's no free slot.
    Not in compartment 3: there's no free slot.
  5 pallets of pears
    Not in compartment 1: the temperature ranges don't overlap.
    Not in compartment 2: there's no free slot.
    Not in compartment 3: there's no free slot.

Rejected: 26 pallets, as beer, bananas | carrots, juice, pharma, broccoli, milk | melon, beer, mango, cucumber
  In that plan, the unit would have to run 154.86% of the time, in weather of 18.5 °C.

There were too many plans to try them all, so another may need less running time.
