#!/bin/sh
# Runs the built program, $PROGRAM, on the largest jobs. It runs in an empty folder.
set -eu

# Plans a job that has more pallets than can go, and checks the page's first line. That's the first
# argument, and the rest describe the job, each as NAME=VALUE. `capacity_w` is each number in the
# capacity tables, and all three evaporators are alike.
expect_headline() (
  headline=$1
  shift
  capacity_w=9000 heating_w=0 low_c=18 step_c=
  export "$@"

  evaporator="{\"capacity_w\": [[$capacity_w]], \"heating_w\": $heating_w}"
  dial=
  if [ -n "$step_c" ]; then dial="\"thermostat_step_c\": $step_c,"; fi
  cat > job.json <<END
{
  "forecast_c": {"min": $low_c, "max": 32},
  "goods": [$(cat "$goods")],
  "trailer": {$trailer},
  "unit": {
    $dial
    "outside_c": [80], "inside_c": [-80], "evaporators": [$evaporator, $evaporator, $evaporator]
  }
}
END

  code=0
  "$PROGRAM" job.json > out || code=$?
  [ "$code" = 1 ] || { echo "expected exit code 1, but got $code"; exit 1; }
  head -n 1 out | grep -qF -- "$headline" ||
    { echo "expected '$headline', but got: $(head -n 1 out)"; exit 1; }
)

# Prints goods with `lines` lines of one pallet each, in `ranges` different ranges.
order_book() {
  awk -v "$1" -v "$2" 'BEGIN {
    for (i = 0; i < lines; i++) {
      low = -26 + i % ranges
      printf "%s{\"name\": \"order %d\", \"pallets\": 1, \"heat_w\": %d,", i ? "," : "", i, i % 50
      printf " \"range_c\": {\"min\": %d, \"max\": %d}}\n", low, low + 14
    }
  }'
}

# This trailer has 33 slots.
usual='"length_m": 13.4, "width_m": 2.5, "height_m": 2.6, "row_length_m": 1.2,
  "pallets_per_row": 3, "wall_thickness_m": 0.1,
  "insulation_w_m2k": {"body": 0.5, "doors": 0.8, "walls": 1.5}'

# Every number is at the end of its range.
largest='"length_m": 30, "width_m": 5, "height_m": 5, "row_length_m": 0.4,
  "pallets_per_row": 10, "wall_thickness_m": 0,
  "insulation_w_m2k": {"body": 50, "doors": 50, "walls": 50}'

# Each list of goods is kept in a file, since one is too long for an exported variable.
order_book lines=34 ranges=34 > many-ranges
order_book lines=2000 ranges=12 > many-lines
echo '{"name": "hot", "pallets": 1000000, "range_c": {"min": -80, "max": 20}, "heat_w": 10000}' \
  > hot-pallets

expect_headline 'Loaded 33 of 34 pallets' goods=many-ranges trailer="$usual"
expect_headline 'Loaded 33 of 2,000 pallets' goods=many-lines trailer="$usual"

# Cooling ten rows to 20 °C takes over 70 kW of the 1000, which leaves enough for 92 pallets.
expect_headline 'Loaded 92 of 1,000,000 pallets' goods=hot-pallets trailer="$largest" \
  capacity_w=1000000

# The same three with heaters, in frost. Nothing can be too cold for the last.
expect_headline 'Loaded 33 of 34 pallets' goods=many-ranges trailer="$usual" \
  heating_w=5000 low_c=-20
expect_headline 'Loaded 33 of 2,000 pallets' goods=many-lines trailer="$usual" \
  heating_w=5000 low_c=-20
expect_headline 'Loaded 92 of 1,000,000 pallets' goods=hot-pallets trailer="$largest" \
  capacity_w=1000000 heating_w=1000000 low_c=-80

# With the coarsest dial, and with one that cools the hot pallets to 18 °C, which costs one of them.
expect_headline 'Loaded 33 of 34 pallets' goods=many-ranges trailer="$usual" step_c=5
expect_headline 'Loaded 91 of 1,000,000 pallets' goods=hot-pallets trailer="$largest" \
  capacity_w=1000000 heating_w=1000000 low_c=-80 step_c=3
