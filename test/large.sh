#!/bin/sh
# Runs the built program, $PROGRAM, on a large fleet and on the largest numbers that it accepts.
set -eu

# 240 drives with perfectly even wear, and 640 groups of three copies.
awk 'BEGIN {
  count = 240
  printf "{\"start\": \"2027-01-01\", \"crew\": {\"every_days\": 7, \"drives_per_visit\": 5}, \"drives\": ["
  for (i = 0; i < count; i++)
    printf "%s{\"name\": \"d%d\", \"endurance_tb\": 1200, \"capacity_gb\": 1920}", i ? "," : "", i
  printf "], \"groups\": ["
  split("1 7 11 13 17 19 23 29", strides)
  for (layer = 1; layer <= 8; layer++)
    for (i = 0; i < count; i += 3)
      printf "%s{\"name\": \"g%d-%d\", \"size_gb\": 100, \"writes_gb_per_day\": %d, \"on\": [\"d%d\", \"d%d\", \"d%d\"]}",
        (layer > 1 || i) ? "," : "", layer, i, 5 * layer * layer,
        i * strides[layer] % count, (i + 1) * strides[layer] % count, (i + 2) * strides[layer] % count
  print "]}"
}' > large.json
"$PROGRAM" large.json > out
grep -Eq '^Risky groups +640 +0$' out
grep -Eq '^Late replacements +0 +0$' out
[ "$(grep -Ec '^20[0-9-]+ +d[0-9]+ ' out)" = 240 ]

# With a margin of 14 days, each of them has that many to spare.
sed 's/"every_days"/"margin_days": 14, &/' large.json > spare.json
"$PROGRAM" spare.json > out
grep -Eq '^Risky groups +640 +0$' out
[ "$(awk '/^20[0-9-]+ +d[0-9]+ / && $4 + 0 >= 14 && !/LATE/' out | wc -l)" -eq 240 ]

# No drive can have the longest margin, so each of the 13 visits is full.
sed 's/"every_days"/"margin_days": 36500, &/' large.json > hasty.json
"$PROGRAM" hasty.json > out
grep -Eq '^Drives replaced so far +65 +65$' out

# A busy group has one good exchange, behind 6,000 that would be refused.
awk 'BEGIN {
  printf "{\"start\": \"2027-01-01\", \"crew\": {\"every_days\": 90, \"first_visit_day\": 90, \"drives_per_visit\": 6}, \"drives\": ["
  split("590 590 570 570 0 0", written)
  for (i = 1; i <= 6; i++)
    printf "%s{\"name\": \"d%d\", \"endurance_tb\": 600, \"written_tb\": %d, \"capacity_gb\": 4000}", (i > 1) ? "," : "", i, written[i]
  printf "], \"groups\": [{\"name\": \"busy\", \"size_gb\": 10, \"writes_gb_per_day\": 500, \"on\": [\"d1\", \"d2\"]},"
  for (i = 0; i < 3000; i++)
    printf "{\"name\": \"idle-%d\", \"size_gb\": 1, \"writes_gb_per_day\": 0, \"on\": [\"d3\", \"d4\"]},", i
  print "{\"name\": \"good\", \"size_gb\": 10, \"writes_gb_per_day\": 0, \"on\": [\"d5\", \"d6\"]}]}"
}' > crowded.json
"$PROGRAM" crowded.json --days 30 --lost 0 --repeated 0 --late 0 --crashes 0 > out
grep -Eq '^Groups lost +1 +0$' out

# A century of the heaviest writes and the slowest copies, on the worst network.
cat > extreme.json <<'JSON'
{
  "start": "9990-01-01",
  "crew": {"every_days": 3650, "drives_per_visit": 100000},
  "copy_gb_per_hour": 0.001,
  "drives": [
    {"name": "a", "endurance_tb": 1000000, "capacity_gb": 1000000},
    {"name": "b", "endurance_tb": 1000000, "capacity_gb": 1000000},
    {"name": "c", "endurance_tb": 1000000, "capacity_gb": 1000000},
    {"name": "d", "endurance_tb": 0.000001, "capacity_gb": 1000000}
  ],
  "groups": [
    {"name": "busy", "size_gb": 500000, "writes_gb_per_day": 1000000, "on": ["a", "b"]},
    {"name": "quiet", "size_gb": 500000, "writes_gb_per_day": 0.001, "on": ["c", "d"]}
  ]
}
JSON
"$PROGRAM" extreme.json --days 36500 --seed -9223372036854775808 --repeated 100 --late 100 \
  --max-delay 1000000 --crashes 8760 --max-downtime 1 > out
grep -Eq '^Groups lost +1 +1$' out

# The same century, with a load change and a failure on every day, and every other visit missed.
{
  sed '$d' extreme.json
  awk 'BEGIN {
    printf ", \"surprises\": ["
    for (day = 36500; day >= 0; day--) {
      printf "{\"day\": %d, \"group\": \"quiet\", \"writes_gb_per_day\": %d},", day, day % 2 * 1000000
      if (day % 7300 == 3650) printf "{\"day\": %d, \"visit_missed\": true},", day
      printf "{\"day\": %d, \"drive_fails\": \"a\"}%s", day, day ? "," : "]}"
    }
  }'
} > surprising.json
"$PROGRAM" surprising.json --days 36500 --log --late 100 --max-delay 1000000 > out
grep -Eq '^Groups lost +2 +2$' out

# Each is in the log and in the list, but for the two on the day after the run.
[ "$(grep -Ec "(GB a day|a fails|the crew doesn't come)$" out)" = $((2 * (2 * 36500 + 5))) ]

# The same surprises with the longest margin, and a crew that comes every day.
sed 's/"every_days": 3650/"margin_days": 36500, "every_days": 1/' surprising.json > daily.json
"$PROGRAM" daily.json --days 3650 > out
grep -q 'every 1 day, with a margin of 36,500 days$' out
