#!/bin/sh
# Checks that the built program, $PROGRAM, isn't slowed to a crawl by data that has many copies.
set -eu

# The limit is on each run's processor time, so a busy machine doesn't matter.
ulimit -t 20

# Runs 240 evenly worn drives with three-copy groups, and $1 more groups that have $2 copies each.
run_with() {
  awk -v wide="$1" -v copies="$2" 'BEGIN {
    count = 240
    printf "{\"start\": \"2027-01-01\", \"crew\": {\"every_days\": 7, \"drives_per_visit\": 5}, \"drives\": ["
    for (i = 0; i < count; i++)
      printf "%s{\"name\": \"d%d\", \"endurance_tb\": 1200, \"capacity_gb\": 1920}", i ? "," : "", i
    printf "], \"groups\": ["
    for (layer = 1; layer <= 8; layer++)
      for (i = 0; i < count; i += 3)
        printf "{\"name\": \"g%d-%d\", \"size_gb\": 100, \"writes_gb_per_day\": %d, \"on\": [\"d%d\", \"d%d\", \"d%d\"]},",
          layer, i, 5 * layer * layer, i, i + 1, i + 2
    for (w = 0; w < wide; w++) {
      printf "%s{\"name\": \"index-%d\", \"size_gb\": 1, \"writes_gb_per_day\": 1, \"on\": [", w ? "," : "", w
      for (i = 0; i < copies; i++) printf "%s\"d%d\"", i ? "," : "", (w * count / wide + i) % count
      printf "]}"
    }
    print "]}"
  }' > wide.json
  "$PROGRAM" wide.json --days 10 > out
  grep -Eq '^Extra wear from moving: [1-9]' out
}

run_with 1 240  # on every drive
run_with 4 120  # overlapping, and free to move
