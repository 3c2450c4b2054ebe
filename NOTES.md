# Notes

## Open questions about the spec
- **Can the unit heat?** The spec speaks only of cooling, so it can't. Only the weather, produce
  heat and a warmer neighbor keep a compartment from getting too cold. In cold weather this leaves
  behind goods that a unit with heaters could carry.
- **How many compartments?** Up to three, from the title, and no more than there are evaporators.
- **Which plan is best?** The one that loads the most pallets, and among those the one that needs
  the least running time at the forecast's high. No goods have priority over others. With many kinds
  of produce the search may stop before it's sure, and the page only says so if more pallets might
  fit. Is about a second the right limit on that work?
- **Should heat through a wall's edge count?** None passes through the strip of the body that the
  edge covers, which errs on the unsafe side. Counting it would take the example's hottest weather
  from 41.0 to 40.7 °C.
- **Can the middle evaporator be skipped?** With fewer compartments than evaporators, the first ones
  in the list are used. Where the middle one is weak, the front and the rear could take a pallet
  more.
- **How many different temperature ranges does a job have?** The search is quick for a few dozen,
  but 100 can take over four minutes in frost.
- **Which weather must a plan hold in?** The job gives a forecast with a low and a high, since
  goods are overchilled at night and the unit runs out of time by day.

## Rules that must always hold
1. Every pallet is in one slot or is listed as left behind, and no slot holds two.
2. Goods share a compartment only if their temperature ranges overlap.
3. Nothing that's loaded gets too warm or too cold, in any weather that the forecast allows.
4. The evaporators together never need more running time than the unit has.
5. The plan really withstands the hottest weather that's printed, and all weather between that and
   the forecast.
6. The compartments and their walls fit in the trailer.
7. A loading that keeps rules 3 and 4 is never refused, so the hottest and coldest weather that are
   printed are the plan's real limits.
8. The printed page says what the plan does, slot by slot.

## Other rules
- Walls stand right behind a row, and their thickness can cost a row. Any length that's left over
  goes to the compartment at the doors. A wall that isn't used takes no space.
- A compartment may be left empty, with its evaporator off, as a buffer or to cool less of the
  trailer. Axle weights aren't considered.
- Pallets of the same goods may be split among compartments. Each fills from its front row.
- Ranges include both ends, so two that only touch overlap.
- Capacity is interpolated in the table. In cooler weather or a warmer compartment than the table
  has, its edge is used. In a colder compartment there's no capacity, and a forecast that's hotter
  than the table is refused.
- Conductances, shares and watts are rounded up, and capacity and printed temperatures down.
- Of two plans with the same pallet count and running time, the one that's found first wins. Fewer
  compartments are tried first, and work is counted and not timed, so the same job always gives the
  same plan.
- Goods can't be named `(empty)`, and two names that would be printed alike count as the same name.
  Upper and lower case differ, and so do letters of different alphabets that only look alike.
- A field that isn't known, a name that's used twice and a number with too many decimals are
  refused. So is a number that no trailer could have, such as a length over 30 m or a temperature
  beyond ±80 °C, and the message gives the range.
