Loaded 7 of 8 pallets, in 1 compartment.
Hottest weather: 36.0 °C. At 36.1 °C, the unit would have to run 24.08% of the time.
Coldest weather: -21.0 °C. At -21.1 °C, compartment 1 would be overchilled, to -0.1 °C.

=== Nose ===
Compartment 1, 4.2 m long
  Row 1  broccoli  broccoli
  Row 2  broccoli  broccoli
  Row 3  broccoli  broccoli
  Row 4  broccoli  (empty)
=== Doors ===

At the forecast's high of 35.0 °C:
Compartment     Safe range  Thermostat  Settles at  Cooling  Running time
1            0.0 to 2.9 °C      2.0 °C      2.0 °C   1616 W        23.22%
Total                                                              23.22%
Available                                                          24.00%

Left behind:
  1 pallet of broccoli
    Not in any compartment: the unit would have to run 24.51% of the time, in weather of 35.0 °C.

Rejected: 8 pallets, as broccoli
  In that plan, the unit would have to run 24.51% of the time, in weather of 35.0 °C.
