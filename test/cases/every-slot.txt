Loaded 54 of 55 pallets, in 3 compartments.
Hottest weather: 49.5 °C. At 49.6 °C, the unit would have to run 85.23% of the time.
Coldest weather: -6.0 °C. At -6.1 °C, compartment 1 would be overchilled, to 7.9 °C.

=== Nose ===
Compartment 1, 4.32 m long
  Row 1   wine       wine       wine
  Row 2   wine       wine       pineapple
  Row 3   pineapple  pineapple  pineapple
  Row 4   pineapple  pineapple  pineapple
  Row 5   pineapple  pineapple  pineapple
  Row 6   peppers    peppers    peppers
=== Wall, 4.32 m from the nose ===
Compartment 2, 6.48 m long
  Row 7   chocolate  chocolate  chocolate
  Row 8   chocolate  chocolate  chocolate
  Row 9   chocolate  chocolate  chocolate
  Row 10  chocolate  chocolate  chocolate
  Row 11  chocolate  onions     onions
  Row 12  onions     onions     onions
  Row 13  onions     onions     onions
  Row 14  onions     onions     onions
  Row 15  cucumber   cucumber   cucumber
=== Wall, 10.9 m from the nose ===
Compartment 3, 2.4 m long
  Row 16  wine       wine       wine
  Row 17  wine       peppers    peppers
  Row 18  peppers    peppers    peppers
=== Doors ===

At the forecast's high of 9.0 °C:
Compartment       Safe range  Thermostat  Settles at  Cooling  Running time
1             8.0 to 11.0 °C     11.0 °C     11.0 °C    292 W         3.36%
2            12.0 to 12.5 °C     12.5 °C     12.5 °C    521 W         8.58%
3             8.0 to 12.0 °C     12.0 °C     12.0 °C    175 W         2.90%
Total                                                                14.84%
Available                                                            85.00%

Left behind:
  1 pallet of chocolate
    Not in any compartment: there's no free slot.
