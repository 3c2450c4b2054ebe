# Notes

## Open questions about the spec
None.

## Rules that must always hold
1. Every pallet is in one slot or is listed as left behind, and no slot holds two.
2. Goods share a compartment only if their temperature ranges overlap.
3. Nothing that's loaded gets too warm or too cold, from the coldest weather that's printed to the
   hottest. That takes in all of the forecast.
4. In all of that weather, heating and cooling together never need more running time than the unit
   has.
5. The plan really withstands the hottest weather that's printed, and all weather between that and
   the forecast.
6. The compartments and their walls fit in the trailer.
7. A loading that keeps rules 3 and 4 is never refused, so the hottest and coldest weather that are
   printed are the plan's real limits.
8. The printed page says what the plan does, slot by slot.
9. A heater runs only to hold its compartment at the bottom of its safe range.
10. Heaters never cost a pallet: a job loads at least as many as it would with no heaters.
11. Every thermostat on the page is a setting that the dial has, and the page's figures are worked
    out from it.
12. A job with no `thermostat_step_c`, or a step of 0.1, has each thermostat at the very top of its
    safe range, and the dial costs it no speed.
13. A page with no warning shows a best plan: no other loads more pallets, or as many with less
    running time.
14. The dial is named as the reason only for a safe range that really has no setting, and such a
    range is never blamed on the weather.

## Other rules
- There are three compartments at most, and they use the first evaporators in the list. An empty one
  needs an evaporator too, though its table may be all zeros.
- The forecast has a low and a high, and a plan has to hold at both and all the way between.
- An evaporator has a heater if its `heating_w` is above 0, and it gives that much in any weather.
- A loaded compartment is cooled at the dial's warmest setting that isn't above the top of its safe
  range. If it has a heater, it's heated at the bottom of that range, whatever the dial's step. In
  between it drifts. It's never heated and cooled at once, and an empty one is neither.
- Goods aren't loaded where their compartment's safe range would have no setting, even in cold
  weather with a heater. That reason comes after a full compartment and ranges that don't overlap,
  and before any trouble in any weather. "Rejected" gives it for the frontmost such compartment.
- A compartment's share for heating is the heat that it needs divided by its `heating_w`.
- The best plan has the most pallets, and then the least running time at the forecast's high. If any
  evaporator has a heater, even an unused one, the greater of the totals at the high and at the low
  counts instead. No goods have priority.
- The search stops after a few seconds, and a hundred different ranges may be slow. If it stops
  while more pallets might fit, the page ends by saying just that. Otherwise, if it hasn't ruled out
  less running time, the page ends by saying so. A full trailer of six kinds of goods should get its
  fullest plan in a few seconds, with or without heaters.
- If any evaporator has a heater, the table has the columns "Heats at" and "Heating", and is given
  for the forecast's low too, even if that equals the high.
- Each trouble under "Left behind" or "Rejected", apart from the dial's, ends with its weather: the
  forecast's high if that fails, else its low, else the warmest weather between them that fails. The
  same trouble in other weather is another reason, and gets its own line.
- No heat passes through the strip of the body that a wall's edge covers.
- Walls stand right behind a row, and their thickness can cost a row. Any length that's left over
  goes to the compartment at the doors. A wall that isn't used takes no space.
- A compartment may be left empty, with its evaporator off, as a buffer or to cool less of the
  trailer. Axle weights aren't considered.
- Pallets of the same goods may be split among compartments. Each fills from its front row.
- Ranges include both ends, so two that only touch overlap.
- Capacity is interpolated in the table. In cooler weather or a warmer compartment than the table
  has, its edge is used. In a colder compartment there's no capacity, and a forecast that's hotter
  than the table is refused.
- Conductances, shares and watts are rounded up, and capacity and printed temperatures down.
- Of two plans with the same pallet count and running time, the one that's found first wins. Fewer
  compartments are tried first, and work is counted and not timed, so the same job always gives the
  same plan. With a heater, a tie goes to the plan with fewer compartments even if it's found later.
- Goods can't be named `(empty)`, and two names that would be printed alike count as the same name.
  Upper and lower case differ, and so do letters of different alphabets that only look alike.
- A field that isn't known, a name that's used twice and a number with too many decimals are
  refused. So is a number that no trailer could have, such as a length over 30 m or a temperature
  beyond ±80 °C, and the message gives the range.
