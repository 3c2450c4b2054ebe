Loaded 4 of 8 pallets, in 1 compartment.
Hottest weather: at least 50.0 °C, where the capacity table ends.
Coldest weather: -15.7 °C. At -15.8 °C, the unit would have to run 55.22% of the time.

=== Nose ===
Compartment 1, 2.2 m long
  Row 1  bananas  bananas
  Row 2  bananas  bananas
=== Doors ===

At the forecast's high of 0.0 °C:
Compartment       Safe range  Thermostat  Heats at  Settles at  Cooling  Heating  Running time
1            13.0 to 14.5 °C     14.5 °C   13.0 °C     13.0 °C      0 W     76 W        10.82%
Total                                                                                   10.82%
Available                                                                               55.00%

At the forecast's low of -12.0 °C:
Compartment       Safe range  Thermostat  Heats at  Settles at  Cooling  Heating  Running time
1            13.0 to 14.5 °C     14.5 °C   13.0 °C     13.0 °C      0 W    312 W        44.54%
Total                                                                                   44.54%
Available                                                                               55.00%

Left behind:
  4 pallets of chocolate
    Not in any compartment: there's no free slot.
