#!/bin/sh
# Runs the largest range through the built program. Other tests run vector code a lane at a time,
# so this is where the processor's own instructions are compared with the plain version.
set -eu

same_as_plain() {
  "$PROGRAM" list "$1" > vector
  "$PROGRAM" list "$1" --plain > plain
  diff vector plain
}

sed 's/: 50000,/: 100000000,/' "$(dirname "$0")/../examples/bracket.json" > largest.json
same_as_plain largest.json
grep -q '^6,159 to 100,000,000  Stamping die$' vector
"$PROGRAM" order largest.json 100000000 | grep -q '^Price: 1.06 each'

# With separate charges, at the program's breaks and then at the most that a customer may name.
sed 's/"processes"/"separate_charges": true, &/' largest.json > separate.json
same_as_plain separate.json
named=$(seq -s, 1000000 1000000 100000000)
sed "s/\"processes\"/\"break_quantities\": [$named], &/" separate.json > named.json
same_as_plain named.json
"$PROGRAM" quote named.json > quotation
test "$(wc -l < quotation)" -eq $((3 + 101))
total=$(awk 'END { print $5 }' quotation)
"$PROGRAM" order named.json 100000000 | grep -qF "tooling, $total in all"

# The highest price is agreed for each of those 101 rows.
entries=$(printf '{"quantity": %s, "unit_price": 10000000},' 1 $(seq 1000000 1000000 100000000))
sed "s/\"processes\"/\"agreed_prices\": [${entries%,}], &/" named.json > agreed.json
same_as_plain agreed.json
test "$("$PROGRAM" quote agreed.json | grep -c ' 10,000,000.00 ')" -eq 101
"$PROGRAM" order agreed.json 100000000 |
  grep -qF ' 1,000,000,000,007,413.34 in all, for a margin of 99.99%'
"$PROGRAM" costs agreed.json | tail -1 | grep -q '^100000000,.*,10000000.00,480.00,6933.34,99.99$'

# One sheet makes every order, so every round quantity is worth a break. That's the longest
# search for breaks with separate charges.
cat > sheet.json <<'JOB'
{
  "part": "Sheet", "max_quantity": 100000000, "min_margin_percent": 99.99, "max_breaks": 100,
  "separate_charges": true,
  "processes": [
    { "name": "Etch", "hourly_rate": 60, "setup_minutes": 5, "cycle_seconds": 0,
      "scrap_percent": 0, "sheet": { "cost": 10000000, "parts": 100000000 } }
  ]
}
JOB
same_as_plain sheet.json
test "$("$PROGRAM" quote sheet.json | wc -l)" -eq $((3 + 78))

# These two trade places every few parts, all the way up. The list still has to be short.
cat > rivals.json <<'JOB'
{
  "part": "Rivals", "max_quantity": 100000000, "min_margin_percent": 30,
  "processes": [
    { "name": "Twos", "hourly_rate": 60, "setup_minutes": 5, "cycle_seconds": 1,
      "scrap_percent": 1, "sheet": { "cost": 2, "parts": 2 } },
    { "name": "Threes", "hourly_rate": 60, "setup_minutes": 5, "cycle_seconds": 1,
      "scrap_percent": 1, "sheet": { "cost": 3, "parts": 3 } }
  ]
}
JOB
same_as_plain rivals.json
grep -q 'Twos or Threes' vector
test "$(wc -l < vector)" -le 25

# `costs` uses the lanes and `order` the plain version. They have to agree to the cent.
sed 's/"min_quantity": 1,/"min_quantity": 99999901,/' largest.json > top.json
"$PROGRAM" costs top.json | sed 1d | cut -d, -f3 > vector
for quantity in $(seq 99999901 100000000); do
  "$PROGRAM" order top.json "$quantity" | awk '/cheapest$/ { gsub(",", ""); print $(NF - 1) }'
done > plain
diff vector plain
test "$(wc -l < vector)" -eq 100

# Twelve processes, with odd rates, tools that wear out, and two that keep trading places.
awk 'BEGIN {
  print "{ \"part\": \"Shop\", \"max_quantity\": 10000000, \"min_margin_percent\": 20, \"processes\": ["
  for (i = 0; i < 12; i++) {
    m = i < 11 ? i : 10
    parts = i < 10 ? 31 + 2 * i : 48 + 12 * (i - 10)
    printf "%s{ \"name\": \"P%d\", \"hourly_rate\": %.2f, \"setup_minutes\": %d, \"cycle_seconds\": %.2f,",
      i ? "," : "", i, 80 + 3.07 * m, 10 + 4 * m * m, 90 / (1 + m * m * m / 12)
    printf "\"scrap_percent\": %.2f, \"sheet\": { \"cost\": %.2f, \"parts\": %d },", 6 - 0.43 * m, 0.75 * parts, parts
    printf "\"tool\": { \"cost\": %d, \"life\": %d } }\n", 30 + 9 * m * m * m, 200 + 300 * m * m * m
  }
  print "] }"
}' > shop.json
same_as_plain shop.json
grep -q 'P10 or P11' vector

# Each of a million rows of its CSV has to be what awk works out. Its floats are exact this far.
sed 's/: 10000000,/: 1000000,/' shop.json > million.json
"$PROGRAM" list million.json | awk '/^$/ { n++ } n == 1 && /^[0-9]/ {
  gsub(/[,.]/, ""); print $1, ($2 == "to" ? $4 : $2) + 0
}' > prices
grep name million.json | sed 's/[^0-9.]/ /g' | awk '
  function up(a, b) { return int((a + b - 1) / b) }
  function units(x) { return int(x * 100 + 0.5) }
  function shown(n) { return sprintf("%d.%02d", int(n / 100), n % 100) }
  FILENAME == "prices" { from[$1] = $2; next }
  { rate[$1] = units($2); setup[$1] = units($3) * 60; cycle[$1] = units($4); good[$1] = 10000 - units($5)
    sheet[$1] = units($6); parts[$1] = $7; tool[$1] = units($8); life[$1] = $9 }
  END {
    print "quantity,process,cost,unit_price,margin_percent"
    for (q = 1; q <= 1000000; q++) {
      if (q in from) price = from[q]
      for (p = 0; p < 12; p++) {
        starts = up(q * 10000, good[p])
        cost = up((setup[p] + starts * cycle[p]) * rate[p], 360000)
        cost += up(starts, parts[p]) * sheet[p] + up(starts, life[p]) * tool[p]
        if (p == 0 || cost < least) { least = cost; best = p }
      }
      margin = 10000 - up(least * 10000, price * q)
      if (margin < 2000) exit 1
      printf "%d,P%d,%s,%s,%s\n", q, best, shown(least), shown(price), shown(margin)
    }
  }' prices - > plain
"$PROGRAM" costs million.json > vector
cmp vector plain
