#!/bin/sh
# Runs the largest range through the built program. Other tests run vector code a lane at a time,
# so this is where the processor's own instructions are compared with the plain version.
set -eu

same_as_plain() {
  "$PROGRAM" list "$1" > vector
  "$PROGRAM" list "$1" --plain > plain
  diff vector plain
}

sed 's/: 50000,/: 100000000,/' "$(dirname "$0")/../examples/bracket.json" > largest.json
same_as_plain largest.json
grep -q '^6,159 to 100,000,000  Stamping die$' vector
"$PROGRAM" order largest.json 100000000 | grep -q '^Price: 1.06 each'

# These two trade places every few parts, all the way up. The list still has to be short.
cat > rivals.json <<'JOB'
{
  "part": "Rivals", "max_quantity": 100000000, "min_margin_percent": 30,
  "processes": [
    { "name": "Twos", "hourly_rate": 60, "setup_minutes": 5, "cycle_seconds": 1,
      "scrap_percent": 1, "sheet": { "cost": 2, "parts": 2 } },
    { "name": "Threes", "hourly_rate": 60, "setup_minutes": 5, "cycle_seconds": 1,
      "scrap_percent": 1, "sheet": { "cost": 3, "parts": 3 } }
  ]
}
JOB
same_as_plain rivals.json
grep -q 'Twos or Threes' vector
test "$(wc -l < vector)" -le 25

# `costs` uses the lanes and `order` the plain version. They have to agree to the cent.
sed 's/"min_quantity": 1,/"min_quantity": 99999901,/' largest.json > top.json
"$PROGRAM" costs top.json | sed 1d | cut -d, -f3 > vector
for quantity in $(seq 99999901 100000000); do
  "$PROGRAM" order top.json "$quantity" | awk '/cheapest$/ { gsub(",", ""); print $(NF - 1) }'
done > plain
diff vector plain
test "$(wc -l < vector)" -eq 100
