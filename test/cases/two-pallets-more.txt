Loaded 30 of 32 pallets, in 3 compartments.
Hottest weather: at least 50.0 °C, where the capacity table ends.
Coldest weather: -4.0 °C. At -4.1 °C, compartment 1 would be overchilled, to 0.9 °C.

=== Nose ===
Compartment 1, 8.8 m long
  Row 1   milk     milk
  Row 2   milk     milk
  Row 3   milk     milk
  Row 4   milk     milk
  Row 5   onions   onions
  Row 6   onions   apples
  Row 7   apples   apples
  Row 8   apples   apples
  Row 9   apples   apples
  Row 10  apples   apples
  Row 11  apples   lettuce
=== Wall, 8.8 m from the nose ===
Compartment 2, 3.2 m long
  Row 12  beer     beer
  Row 13  beer     beer
  Row 14  beer     onions
  Row 15  lettuce  lettuce
=== Wall, 12.1 m from the nose ===
Compartment 3, 1.2 m long
  Row 16  (empty)  (empty)
=== Doors ===

At the forecast's high of 9.0 °C:
Compartment     Safe range  Thermostat  Settles at  Cooling  Running time
1            1.0 to 2.0 °C      2.0 °C      2.0 °C    577 W         7.25%
2            2.0 to 2.0 °C      2.0 °C      2.0 °C    267 W         4.85%
3                  (empty)         off      6.9 °C      0 W         0.00%
Total                                                              12.10%
Available                                                          85.00%

Left behind:
  1 pallet of beer
    Not in compartment 1: there's no free slot.
    Not in compartment 2: there's no free slot.
    Not in compartment 3: compartment 3 would be overchilled, to -2.3 °C, in weather of -4.0 °C.
  1 pallet of tomatoes
    Not in compartment 1: there's no free slot.
    Not in compartment 2: there's no free slot.
    Not in compartment 3: compartment 3 would be overchilled, to 9.1 °C, in weather of 9.0 °C.

Rejected: 32 pallets, as milk, onions, apples | apples, lettuce | beer, onions, tomatoes
  In that plan, compartment 1 would be overchilled, to -0.2 °C, in weather of -4.0 °C.
