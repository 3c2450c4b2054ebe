# reefer

reefer is a command for a dispatcher who has to send frozen, chilled and fresh goods in one
refrigerated trailer. The trailer has movable walls and one cooling unit, which may have heaters,
and a frozen compartment can overchill its neighbor. You describe the pallets, the trailer, the unit
and the forecast. reefer tells you where to put the walls and the pallets, what has to stay behind,
and the hottest and coldest weather that the plan withstands.

It tries each order of up to three compartments and each position of the walls. The best plan is the
one with the most pallets, and then the one that needs the least of the unit's running time at the
forecast's high. No goods have priority.

## Planning a load
Build the program and run it on the example job, from the top of this project:

    stet build -o tmp/reefer
    tmp/reefer examples/summer.json

```text
Loaded 24 of 24 pallets, in 3 compartments.
Hottest weather: 41.0 °C. At 41.1 °C, the unit would have to run 85.19% of the time.
Coldest weather: 6.8 °C. At 6.7 °C, compartment 3 would be overchilled, to 12.9 °C.

=== Nose ===
Compartment 1, 5 m long
  Row 1   frozen fish  frozen fish
  Row 2   frozen fish  frozen fish
  Row 3   frozen fish  frozen fish
  Row 4   frozen fish  frozen fish
  Row 5   frozen fish  frozen fish
=== Wall, 5 m from the nose ===
Compartment 2, 4 m long
  Row 6   milk         milk
  Row 7   milk         milk
  Row 8   milk         milk
  Row 9   milk         milk
=== Wall, 9.1 m from the nose ===
Compartment 3, 4.2 m long
  Row 10  bananas      bananas
  Row 11  bananas      bananas
  Row 12  bananas      bananas
  Row 13  (empty)      (empty)
=== Doors ===

At the forecast's high of 32.0 °C:
Compartment         Safe range  Thermostat  Settles at  Cooling  Running time
1            -25.0 to -18.0 °C    -18.0 °C    -18.0 °C   1652 W        39.75%
2                1.0 to 4.0 °C      4.0 °C      4.0 °C    460 W         9.09%
3              13.0 to 14.5 °C     14.5 °C     14.5 °C    634 W        11.29%
Total                                                                  60.13%
Available                                                              85.00%

Left behind: nothing
```

A compartment's safe range is the temperatures that suit all of its goods. The evaporators take
turns with one compressor, so their running times have to add up to no more than what's available.

The command exits with 0 if everything is loaded, 1 if any pallet is left behind, 2 if the job can't
be read and 3 if the plan can't be written.

### When pallets stay behind
With no file, reefer reads standard input. This plans the same job for a heat wave of 44 °C:

    sed 's/"max": 32/"max": 44/' examples/summer.json | tmp/reefer

It loads 20 of the 24 pallets, and the page ends like this:

```text
Left behind:
  4 pallets of frozen fish
    Not in compartment 1: there's no free slot.
    Not in compartment 2: there's no free slot.
    Not in compartment 3: the temperature ranges don't overlap.

Rejected: 24 pallets, as frozen fish | milk | bananas
  In that plan, the unit would have to run 95.28% of the time, in weather of 44.0 °C.
```

**"Left behind"** lists the pallets that stay on the dock. For each compartment, it says why one
more of them can't go there while the walls and the other pallets stay where they are. The
compartment may be full, the ranges may not overlap, the thermostat's dial may have no setting for
them, or the pallet may cause trouble in some weather. The weather that's named is the forecast's
high if that fails, else its low, else the warmest between them that fails.

**`Rejected:`** answers the next question, which is why the walls weren't moved to make room. It
shows the loading with the most pallets that the slots and the ranges allow, and why it won't do.
The goods are listed from the nose to the doors, with `|` for each wall. Here all 24 pallets would
fit, but the unit would have to run 95.28% of the time, and it only has 85%. The line is only
printed if that loading has more pallets than the plan, and it passes over any loading that the
capacity table has no capacity for.

### With heaters
[examples/winter.json](examples/winter.json) is the same load in frost, with heaters. If a unit has
any, the table has two more columns, and follows for the forecast's low too. Plans with as many
pallets are then compared by the greater of the two totals.

```text
At the forecast's low of -10.0 °C:
Compartment         Safe range  Thermostat  Heats at  Settles at  Cooling  Heating  Running time
1            -25.0 to -18.0 °C    -18.0 °C  -25.0 °C    -18.0 °C    457 W      0 W         9.63%
2                1.0 to 4.0 °C      4.0 °C    1.0 °C      1.0 °C      0 W    293 W         9.76%
3              13.0 to 14.5 °C     14.5 °C   13.0 °C     13.0 °C      0 W    342 W        11.40%
Total                                                                                     30.79%
Available                                                                                 85.00%
```

### Warnings and long waits
With produce or heaters, the plans can be too many to try, so that part of the search stops after a
few seconds. The page then ends with one of these warnings, and the exit code is the same:

    There were too many mixes of produce to try them all, so another plan may take more pallets.
    There were too many plans to try them all, so another may take more pallets.
    There were too many plans to try them all, so another may need less running time.

The first is for a unit with no heater, and the second for one with any. The last means that no plan
has more pallets, but another may leave more margin, and it can come when everything is loaded.

Of 2,600 random jobs of six kinds of goods, with and without heaters, none had a warning, and the
slowest took just over a second. With 14 kinds about 1% had one, and with 20 kinds about 6%.

With no heater, most jobs of a dozen kinds take under half a second. The time grows with the cube of
the number of different temperature ranges, and with the number of lines too. In frost, 33 ranges
took about 10 seconds, 50 took 45, and 100 take many minutes.

## Writing a job
Start from a copy of [examples/summer.json](examples/summer.json). Temperatures are in °C, to a
tenth of a degree.

| Field | Meaning |
|-|-|
| `forecast_c` | The trip's coldest and hottest weather. The plan has to hold in all of it. |
| `goods` | For each, a `name`, how many `pallets`, the `range_c` to keep them in, and for produce the `heat_w` that one pallet gives off. |
| `trailer` | Its inside size, the length of one row of pallets, the pallets in a row, and a movable wall's thickness. |
| `trailer.insulation_w_m2k` | The U-values of the `body`, the `doors` and the movable `walls`. |
| `unit.running_time_percent` | The time that's left for cooling and heating after defrosting and any reserve. It's 100 if left out. |
| `unit.thermostat_step_c` | The step of the thermostats' dial, from 0.1 to 5, in every compartment. Its settings are the multiples of that, above and below 0 °C. It's 0.1 if left out. |
| `unit.evaporators` | One to three, from front to rear. `capacity_w` is what each removes while it has the compressor to itself, with a row for each of `unit.outside_c` and a column for each of `unit.inside_c`. A plan with fewer compartments uses the first ones in the list. |
| `unit.evaporators[].heating_w` | The whole watts, 0 to 1,000,000, that it gives while heating, in any weather. If it's 0 or left out, it has no heater. |

Capacity is interpolated between the table's entries. In cooler weather or a warmer compartment than
the table has, its edge is used. In hotter weather or a colder compartment, there's no capacity.

### How the thermostats are set
Each thermostat is set as warm as its goods and the dial allow, and each heater as low as its goods
allow, so narrow a range to leave a margin. A compartment that loses more heat than it gains sinks
below its thermostat. A heater stops it at the bottom of its safe range, and takes running time to
do so. With no heater, it can be overchilled.

A thermostat is never above its safe range, even if that setting is nearer. With a step of 1, goods
kept at 1 to 4.4 °C get 4.0 °C, and so do goods kept at 1 to 4.9 °C. All of the page's figures
follow from the setting, so a coarse dial can cost a pallet. If the dial has no setting in a safe
range, the goods aren't loaded that way, and the page gives that as the reason: "the dial has no
setting from 1.0 to 4.0 °C". No other weather or heater would help. Heaters take tenths, whatever
the dial.

### Using a spare wall
A plan has at most one wall fewer than the evaporators that are listed, since the job doesn't say
how many walls are aboard. So a unit with one evaporator gets no wall, even where a wall behind the
load would let all of it go. To use a spare wall, list an evaporator whose table is all zeros where
the compartment has none:

```json
"evaporators": [
  {"capacity_w": [[3000, 4400, 7800, 9000], [2400, 3700, 6800, 8000], [1600, 2700, 5300, 6400]]},
  {"capacity_w": [[0, 0, 0, 0], [0, 0, 0, 0], [0, 0, 0, 0]]}
]
```

At the rear, as here, it closes off space that needn't be cooled. That takes
[ten pallets of frozen fish](test/cases/spare-wall.json) from none loaded to all ten. Between two
others it makes a buffer, such as between fish and bananas. It counts as one of the three, and its
compartment stays empty unless some goods can ride there with no cooling.

### What the model leaves out
The model is a steady state, with no sun, open doors, fan heat or warm goods to pull down. It counts
no heat through the strip of the body that a wall's edge covers. That adds about 0.3 °C to the
example's hottest weather, and a load at the unit's limit may only pass because of it.

## What is proved
The proofs start at the job that was read and stop at the plan that the search returns. They're
about the model above, at each tenth of a degree of weather, and not about the weather in between.

- **The pallets fit.** Every pallet is in one slot or is left behind, and no compartment has more
  pallets than slots. The compartments are long enough for their rows, and with their walls they fit
  the trailer. Goods share a compartment only if their ranges overlap, and its safe range is just
  that overlap.
- **The plan holds.** Every plan is checked from its coldest weather to its hottest, which takes in
  the forecast. None gets past that check unless each pallet is within its own range, each
  evaporator's share removes the heat that its compartment gains or makes up what it loses, and the
  shares together fit in the unit's running time.
- **The check asks no more than that.** It passes every loading that keeps those rules, with
  thermostats set as above and each share rounded up to a hundredth of a percent, though the search
  may not find every such loading. A tenth of a degree beyond its hottest or coldest weather, the
  plan fails, unless the limit is the table's end or -80 °C. Another plan may withstand more.
- **The reasons are true.** Each pallet that's left behind was tried by itself in every compartment,
  without moving a wall or another pallet, so another arrangement might still take it. The reason
  that's given is real, and any weather is named as described above. A `Rejected:` loading has more
  pallets than the plan, and really fails for its reason. The dial is named only for the frontmost
  safe range that has no setting, and a loading with such a range is never blamed on the weather.
- **The settings are right.** Each loaded compartment's thermostat is the dial's warmest setting in
  its safe range, and the plan's figures are worked out from it. With a step of 0.1, it's the top of
  the range. A heater runs only in a loaded compartment that's exactly at the bottom of its safe
  range, and never while that compartment is cooled.
- **Heaters do no harm.** A loading that passes with no heaters also passes with them, and a job
  with heaters loads at least as many pallets as the same job with none. One step of that is checked
  on every call: a search for less running time never finds a pallet that was ruled out.
- **The formulas are sound.** Heat is counted through a compartment's floor, roof, sides, and nose
  or doors, and from a neighbor through the whole wall. Each is rounded up, by less than 2 mW per
  degree. Capacity is the weighted average of the four table entries around it, rounded down, and
  lies between them. Beyond the table it's as described above. The compartments can settle at only
  one set of temperatures, and the solver always finds it, exactly and without overflow.

## What is only tested
- Reading the job, printing the plan and the exit code are only tested. Tests read printed plans
  back, compare them with the plan slot by slot, and check the rules above again with physics of
  their own. They also cover the units of heat, which the proofs share with the code.
- Tests show that the command ends with a plan. The proofs don't rule out a crash outside the solver
  and the capacity lookup.
- Tests show that the `Rejected:` loading has the most pallets, apart from any that the table has no
  capacity for.
- Tests show that a page with no warning has a best plan. It matches an exhaustive search on
  trailers of up to 16 rows, with four kinds of goods or three of produce. It's also as good as any
  random loading that a job is built around. With heaters or a coarser dial, the exhaustive search
  is of four kinds of goods or two of produce, and of three of produce on a short trailer. Six kinds
  are only checked to be searched to the end, and with heaters to match the random loading.
- Tests show that the page warns whenever the search has stopped early. They stop it after several
  amounts of work, and compare the page with the exhaustive search.

## Working on the code
`stet prove` proves the claims, and `stet test --scripts` runs the tests. [NOTES.md](NOTES.md) has
the rules that must always hold. Start reading at [src/search.stet](src/search.stet), which says
which search runs when, and at [src/plan.stet](src/plan.stet), which checks what they propose. To
add a case, put a job and its page in test/cases, as NAME.json and NAME.txt.
