Loaded 8 of 8 pallets, in 1 compartment.
Hottest weather: 35.1 °C. At 35.2 °C, the unit would have to run 24.04% of the time.
Coldest weather: -24.1 °C. At -24.2 °C, compartment 1 would be overchilled, to -0.1 °C.

=== Nose ===
Compartment 1, 4.2 m long
  Row 1  broccoli  broccoli
  Row 2  broccoli  broccoli
  Row 3  broccoli  broccoli
  Row 4  broccoli  broccoli
=== Doors ===

At the forecast's high of 35.0 °C:
Compartment     Safe range  Thermostat  Settles at  Cooling  Running time
1            0.0 to 2.9 °C      2.9 °C      2.9 °C   1679 W        23.88%
Total                                                              23.88%
Available                                                          24.00%

Left behind: nothing
