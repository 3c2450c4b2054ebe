# Reviews

## 2027-01-09, at 5375b36

One bug was found, and it's a small one. No plan broke a rule about temperature, slots or running
time, and nothing crashed.

### What was tried
- 16,000 random jobs of one to five kinds on short trailers, against an exhaustive search with exact
  physics that was written for this review. They had heaters, produce, dials of 0.1 to 5 and tables
  that dip. The pallets and the running time matched every time. On 4,000 of them, each printed
  thermostat was also checked against the dial.
- 3,300 full trailers of six or twelve kinds. Where there was no warning, shuffling the goods and
  offering fewer never loaded more. Then 28,000 of six kinds with no heater, of which 65 ended with
  the warning. Those were compared with the same job given a heater of 1 W.
- Odd input: a byte order mark, UTF-16, a file cut short or given twice, a field twice, nulls,
  exponents, odd names, a link, a folder, a full disk, and the program piped into itself. Each was
  read rightly or refused with the right exit code. The owner's 16 cases come out as given.
- Size: 33 ranges took up to 6 s, with a dial of 5 too. Six kinds in the largest trailer that's
  allowed, of 750 slots, took up to 44 s. No real trailer is that large. 100 ranges weren't timed.

### Bug 1: six kinds of goods with no heater get 28 pallets, where 30 can go
```json
{
  "forecast_c": { "min": -4, "max": 9 },
  "goods": [
    { "name": "tomatoes", "pallets": 1, "range_c": { "min": 10, "max": 13 }, "heat_w": 35 },
    { "name": "milk", "pallets": 8, "range_c": { "min": 1, "max": 4 } },
    { "name": "beer", "pallets": 6, "range_c": { "min": 2, "max": 20 } },
    { "name": "onions", "pallets": 4, "range_c": { "min": 0, "max": 15 }, "heat_w": 10 },
    { "name": "lettuce", "pallets": 3, "range_c": { "min": 0, "max": 2 }, "heat_w": 60 },
    { "name": "apples", "pallets": 10, "range_c": { "min": 0, "max": 4 }, "heat_w": 15 }
  ],
  "trailer": {
    "length_m": 13.4, "width_m": 2.5, "height_m": 2.6,
    "row_length_m": 0.8, "pallets_per_row": 2, "wall_thickness_m": 0.1,
    "insulation_w_m2k": { "body": 0.5, "doors": 0.8, "walls": 0.7 }
  },
  "unit": {
    "running_time_percent": 85,
    "outside_c": [20, 35, 50],
    "inside_c": [-30, -20, 0, 15],
    "evaporators": [
      { "capacity_w": [[3000, 4400, 7800, 9000], [2400, 3700, 6800, 8000], [1600, 2700, 5300, 6400]] },
      { "capacity_w": [[2000, 3000, 5400, 6200], [1600, 2500, 4700, 5500], [1100, 1800, 3700, 4400]] },
      { "capacity_w": [[2000, 3000, 5400, 6200], [1600, 2500, 4700, 5500], [1100, 1800, 3700, 4400]] }
    ]
  }
}
```

**The right answer** has at least 30 pallets. NOTES.md says "A full trailer of six kinds of goods
should get its fullest plan in a few seconds", and this loading holds with no heater:

| Compartment | Rows | Pallets | At -4 °C | At 9 °C |
|-|-|-|-|-|
| 1 | 11 | 8 milk, 3 onions, 1 lettuce, 10 apples | drifts to 1.07 °C | 2.0 °C, 7.25% |
| 2 | 4 | 5 beer, 1 onions, 2 lettuce | 2.0 °C, 0.16% | 2.0 °C, 4.85% |
| 3 | 1 | empty | | |

The heat at -4 °C was worked out by hand. The program prints this very plan if the first evaporator
is given `"heating_w": 1`, and shows 0 W of heating in both tables.

**The program** stops after half a second with "Loaded 28 of 32 pallets". It does end with "There
were too many mixes of produce to try them all", so the dispatcher is warned. Steps of 0.5, 1 and 2
give 28 too. It's rare: this was the only one of the 28,000 jobs that was seen to lose a pallet.

### For the owner to decide
These are gaps that README.md or NOTES.md names, or that could be meant. Each was seen.

1. **A much worse plan can be printed with no warning.** Start from examples/summer.json, and cut
   every capacity to 30%. Make the trailer 16 m, with rows of 1.2 m and 3 pallets, the dial 0.5 and
   the forecast -5 to 6 °C. Offer 15 wine (8 to 18 °C), 5 fish (-25 to -18), 3 pharma (2 to 8),
   6 melon (7 to 13, 30 W), 4 potatoes (7 to 10, 20 W) and 6 avocado (5 to 12, 120 W). The plan has
   33 pallets, runs 72.55% of the time and withstands 8.8 °C. Another has 33 pallets, runs 29.15%
   and withstands 22.8 °C. A heater of 1 W, which never runs, finds it. Of some 3,000 jobs of six
   kinds with no heater, 11 others were seen to miss running time, by about 3 points at most.
   Should the page say so?
2. **Walls that part nothing can get a load accepted,** since no heat passes through the strip under
   a wall's edge. In examples/summer.json, offer just 26 frozen fish, give all three evaporators the
   first one's table and allow 92%. As one compartment the load needs 92.39% and is refused. The
   program adds two walls between fish and fish, gets 91.16%, and loads all 26. If the strip does
   let heat through, that plan needs more time than the unit has.
3. **The page never names the dial as the reason.** With a step of 5, examples/summer.json leaves
   all of the milk and bananas behind, as "overchilled, to 0.0 °C, in weather of 32.0 °C". Nothing
   tells the dispatcher that the dial has no setting from 1 to 4 °C.
4. **A thermostat isn't always the nearest setting,** which the ticket's words ask for. With a step
   of 1, milk kept at 1 to 4.6 °C gets 4.0 °C and not 5.0 °C. That's the safe choice, and it's the
   first open question in NOTES.md.
5. **`Rejected:` passes over a loading that the table has no capacity for,** though README.md called
   it the fullest. In examples/summer.json, offer 8 frozen fish, the milk and 2 tuna (-60 to -40 °C),
   with a high of 44 °C and 50% running time. It shows 16 pallets, though all 18 have slots. The tuna
   is still explained under "Left behind". With capacity everywhere, it was the fullest in all of
   4,000 jobs.

## 2027-01-09, second review, at 1ec49a4

No new kind of bug was found. The first review's bug is still there, and it has a second input
below. No plan broke a rule, nothing crashed, and no pallet was seen to be lost without a warning.

### What was tried
- 20,000 jobs with numbers at the ends of their ranges: trailers from one row up, walls of 0 to 1 m,
  ±80 °C, tables of one entry or with zeros, one to three evaporators and any dial. About half
  loaded something. Each page was read back and checked with exact physics that was written for this
  review: the slots, the walls, both tables, both weather limits and the exit code. All were right.
- 12,200 full trailers of 6 to 33 kinds, with two or three evaporators, weak units, weak heaters,
  roll cages and double decks. Their pages were checked in the same way. A random search of this
  review's own matched the pallets in 85% of them, and found more in 15 jobs. Those 15 all had
  heaters, 16 or more kinds and the warning.
- Jobs that were changed a little at a time to make the search work hardest. Six kinds took up to
  1.6 s, and with heaters never had the warning. Twelve took up to 2.7 s, or 7 s with a table that
  dips in the middle of the forecast.
- Order books of up to 100 ranges or 2,000 lines, which are timed below.
- Names with right-to-left marks, line separators, escape codes and wide letters. No goods, ranges
  just below 0 °C, huge numbers and a million brackets. Each was read rightly or refused.

### Bug 1 again: six kinds of goods with no heater get 52 pallets, where 54 can go
In examples/summer.json, make the rows 0.72 m with 3 pallets, the walls' U-value 0.7 and the
forecast -6 to 9 °C, and offer these goods:

```json
[
  { "name": "chocolate", "pallets": 14, "range_c": { "min": 12, "max": 18 } },
  { "name": "onions", "pallets": 11, "range_c": { "min": 0, "max": 15 }, "heat_w": 45 },
  { "name": "cucumber", "pallets": 3, "range_c": { "min": 10, "max": 12.5 }, "heat_w": 50 },
  { "name": "pineapple", "pallets": 10, "range_c": { "min": 7.5, "max": 11 }, "heat_w": 20 },
  { "name": "peppers", "pallets": 8, "range_c": { "min": 7, "max": 12 }, "heat_w": 45 },
  { "name": "wine", "pallets": 9, "range_c": { "min": 8, "max": 18 } }
]
```

**The right answer** fills all 54 slots, since NOTES.md says that six kinds should get their fullest
plan. This loading holds with no heater at each tenth of a degree of the forecast, by this review's
physics. The program prints it too if the first evaporator is given `"heating_w": 1`, which never runs.

| Compartment | Rows | Pallets | At -6 °C | At 9 °C |
|-|-|-|-|-|
| 1 | 6 | 10 pineapple, 3 peppers, 5 wine | drifts to 8.0 °C | 11.0 °C, 3.36% |
| 2 | 9 | 13 chocolate, 11 onions, 3 cucumber | drifts to 12.3 °C | 12.5 °C, 8.58% |
| 3 | 3 | 5 peppers, 4 wine | drifts to 8.0 °C | 12.0 °C, 2.90% |

**The program** stops after half a second with "Loaded 52 of 55 pallets", and warns that there were
too many mixes. It took a hunt to find: none of the 5,500 random jobs of six kinds was seen to lose one.

### For the owner to decide
These are gaps that README.md or NOTES.md names, or that could be meant. Each was seen.

1. **An empty compartment needs an evaporator, though it never runs, and the page doesn't say so.**
   So a unit with one evaporator never gets a wall. In examples/summer.json, keep just the fish and
   the first evaporator. The program loads 0 of 10, as "the unit would have to run 92.39%". List a
   second evaporator whose table is all zeros, and it puts a wall at 5 m and loads all 10 at 44.33%.
   Likewise a unit with two never gets a buffer. With the fish, the bananas, the first two
   evaporators and a low of 5 °C, it loads 10 of 16, and all 16 with a table of zeros between them.
   Should walls be tried without an evaporator behind them?
2. **With heaters, the warning can stand for almost half of the load.** In examples/summer.json,
   make the trailer 16 m with rows of 1.02 m, the dial 2, the heaters 250, 0 and 500 W and the
   forecast -17 to -11 °C. Offer, in this order, 1 beer (2 to 20 °C), 3 mango (11 to 14, 90 W),
   2 wine (8 to 18), 1 bananas (13 to 14.5, 45 W), 2 lettuce (0 to 2, 60 W), 2 pears (-1.5 to 0.5,
   12 W), 2 onions (0 to 15, 10 W), 4 carrots (0 to 5, 30 W), 2 peppers (7 to 12, 40 W), 2 cucumber
   (10 to 12.5, 50 W), 5 juice (0 to 8), 1 yogurt (2 to 6), 3 frozen bread (-22 to -15) and
   2 potatoes (7 to 10, 20 W). It loads 7 and warns, after under 3 s. Offered just the lettuce,
   pears, onions, carrots and bread, it loads all 13. The dispatcher can't ask for a longer search.
3. **A long order book takes minutes in frost, and prints nothing meanwhile.** In
   examples/winter.json, make the rows 0.8 m and the forecast -20 to -8 °C. Line i, counted from 0,
   is one pallet kept at `i % 10` to `10 + i / 10` °C (rounded down), which gives off `i % 50` W.
   33 lines took 7 s, 50 took 33 s and 70 took 138 s. 100 were stopped unfinished after 500 s, with
   or without heaters. The trailer is full from 33 lines on. README.md gives only the number of
   ranges as the cause, but lines count too: with the first 30 ranges repeated, 30 lines took 5 s,
   300 took 39 s and 1,000 took 111 s. Four jobs ran at once, on four cores.
