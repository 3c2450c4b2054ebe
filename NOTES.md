# Notes

## Rules that must always hold
1. Every pallet is in one slot or is listed as left behind, and no slot holds two.
2. Goods share a compartment only if their temperature ranges overlap.
3. The compartments and their walls fit in the trailer.
4. A plan holds from the coldest weather that's printed to the hottest, which takes in all of the
   forecast: nothing that's loaded gets too warm or too cold, and heating and cooling together never
   need more running time than the unit has. A loading that holds is never refused, so those two
   temperatures are the plan's real limits.
5. The printed page says what the plan does, slot by slot, and its figures are worked out from the
   thermostats that it shows.
6. Every thermostat is a setting that the dial has. The dial is named as a reason only for a safe
   range that really has no setting, and such a range is never blamed on the weather.
7. A heater runs only to hold its compartment at the bottom of its safe range.
8. Heaters never cost a pallet: a job loads at least as many as it would with no heaters.
9. A page with no warning shows a best plan: no other loads more pallets, or as many with less
   running time.

## Other rules
### The job
- Ranges include both ends, so two that only touch overlap.
- Goods can't be named `(empty)`, and two names that would be printed alike count as the same name.
  Upper and lower case differ, and so do letters of different alphabets that only look alike.
- A field that isn't known, a name that's used twice, a number with too many decimals and a forecast
  that's hotter than the capacity table are refused. So is a number that no trailer could have, such
  as a length over 30 m or a temperature beyond ±80 °C, and the message gives the range.

### The plan
- Walls stand right behind a row, and their thickness can cost a row. Any length that's left over
  goes to the compartment at the doors. A wall that isn't used takes no space.
- A compartment may be left empty, as a buffer or to cool less of the trailer. It's then neither
  cooled nor heated.
- Pallets of the same goods may be split among compartments, and each compartment fills from its
  front row. Axle weights aren't considered.
- A compartment's share for heating is the heat that it needs divided by its `heating_w`.
- Conductances, shares and watts are rounded up, and capacity and printed temperatures down.
- Of two plans with the same pallet count and running time, the one that's found first wins. Fewer
  compartments are tried first, and work is counted and not timed, so the same job always gives the
  same plan. With a heater, a tie goes to the plan with fewer compartments even if it's found later.
- A full trailer of six kinds of goods should get its fullest plan in a few seconds, with or without
  heaters.

### The page
- If any evaporator has a heater, even an unused one, the table is given for the forecast's low too,
  even if that equals the high.
- Where several things are in a pallet's way, the page gives the first of these: a full compartment,
  ranges that don't overlap, the dial, and trouble in some weather.
- The same trouble in other weather is another reason, and gets its own line.
