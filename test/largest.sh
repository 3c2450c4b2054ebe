#!/bin/sh
# Runs the built program, $PROGRAM, on the largest jobs. It runs in an empty folder.
set -eu

# Prints a job. The arguments are its goods, its trailer and each number in its capacity tables,
# and then perhaps each heater's watts, the forecast's low and the dial's step.
job() {
  table="{\"capacity_w\": [[$3]], \"heating_w\": ${4:-0}}"
  dial=
  if [ $# -ge 6 ]; then dial="\"thermostat_step_c\": $6,"; fi
  cat <<END
{
  "forecast_c": {"min": ${5:-18}, "max": 32},
  "goods": [$1],
  "trailer": {$2},
  "unit": {
    $dial
    "outside_c": [80], "inside_c": [-80], "evaporators": [$table, $table, $table]
  }
}
END
}

# Plans job.json, which has more pallets than can go, and checks the plan's first line.
expect_headline() {
  code=0
  "$PROGRAM" job.json > out || code=$?
  [ "$code" = 1 ] || { echo "expected exit code 1, but got $code"; exit 1; }
  head -n 1 out | grep -qF -- "$1" || { echo "expected '$1', but got: $(head -n 1 out)"; exit 1; }
}

# Prints goods with this many lines of one pallet each, in this many different ranges.
order_book() {
  awk -v lines="$1" -v ranges="$2" 'BEGIN {
    for (i = 0; i < lines; i++) {
      low = -26 + i % ranges
      printf "%s{\"name\": \"order %d\", \"pallets\": 1, \"heat_w\": %d,", i ? "," : "", i, i % 50
      printf " \"range_c\": {\"min\": %d, \"max\": %d}}\n", low, low + 14
    }
  }'
}

usual='"length_m": 13.4, "width_m": 2.5, "height_m": 2.6, "row_length_m": 1.2,
  "pallets_per_row": 3, "wall_thickness_m": 0.1,
  "insulation_w_m2k": {"body": 0.5, "doors": 0.8, "walls": 1.5}'

# A pallet for each of 33 slots and one more, each with a range of its own.
job "$(order_book 34 34)" "$usual" 9000 > job.json
expect_headline 'Loaded 33 of 34 pallets'

job "$(order_book 2000 12)" "$usual" 9000 > job.json
expect_headline 'Loaded 33 of 2,000 pallets'

# Every number is at the end of its range. Cooling ten rows to 20 °C takes over 70 kW of the 1000,
# which leaves enough for 92 pallets.
largest='"length_m": 30, "width_m": 5, "height_m": 5, "row_length_m": 0.4,
  "pallets_per_row": 10, "wall_thickness_m": 0,
  "insulation_w_m2k": {"body": 50, "doors": 50, "walls": 50}'
hot='{"name": "hot", "pallets": 1000000, "range_c": {"min": -80, "max": 20}, "heat_w": 10000}'
job "$hot" "$largest" 1000000 > job.json
expect_headline 'Loaded 92 of 1,000,000 pallets'

# The same three with heaters, in frost. Nothing can be too cold for the last.
job "$(order_book 34 34)" "$usual" 9000 5000 -20 > job.json
expect_headline 'Loaded 33 of 34 pallets'

job "$(order_book 2000 12)" "$usual" 9000 5000 -20 > job.json
expect_headline 'Loaded 33 of 2,000 pallets'

job "$hot" "$largest" 1000000 1000000 -80 > job.json
expect_headline 'Loaded 92 of 1,000,000 pallets'

# With the coarsest dial, and with one that cools the hot pallets to 18 °C, which costs one of them.
job "$(order_book 34 34)" "$usual" 9000 0 18 5 > job.json
expect_headline 'Loaded 33 of 34 pallets'

job "$hot" "$largest" 1000000 1000000 -80 3 > job.json
expect_headline 'Loaded 91 of 1,000,000 pallets'
