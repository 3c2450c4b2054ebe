# Notes

## Open questions about the spec
- **Can the unit heat?** The spec speaks only of cooling, so it can't. Only the weather, produce
  heat and a warmer neighbor keep a compartment from getting too cold. In cold weather this leaves
  behind goods that a unit with heaters could carry.
- **How many compartments?** Up to three, from the title, and no more than there are evaporators.
- **Which plan is best?** The one that loads the most pallets, and among those the one that needs
  the least running time at the forecast's high. No goods have priority over others.
- **Which weather must a plan hold in?** The job gives a forecast with a low and a high, since
  goods are overchilled at night and the unit runs out of time by day.

## Rules that must always hold
1. Every pallet is in one slot or is listed as left behind, and no slot holds two.
2. Goods share a compartment only if their temperature ranges overlap.
3. Nothing that's loaded gets too warm or too cold, in any weather that the forecast allows.
4. The evaporators together never need more running time than the unit has.
5. The plan really withstands the hottest weather that's printed, and all weather between that and
   the forecast.
6. The compartments and their walls fit in the trailer.
