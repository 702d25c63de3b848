#!/bin/sh
# Every stand is a neighbor of every other, and many aircraft are incompatible. The search has to
# keep to its effort, which takes a few seconds, though each of its steps costs far more than usual.
set -eu

awk 'BEGIN {
  print "stand,max_wingspan,tow_on,tow_off,neighbors" > "stands.csv"
  for (s = 0; s < 60; s++) {
    print "S" s ",80,10,5," earlier > "stands.csv"
    earlier = earlier " S" s
  }

  print "aircraft,beside" > "incompatible.csv"
  for (i = 0; i < 150; i++) print "T" (i % 40) ",T" (i * i % 37) > "incompatible.csv"

  print "flight,aircraft,wingspan,arrives,departs,preferred" > "flights.csv"
  for (f = 0; f < 400; f++) {
    hour = 6 + f * 7 % 15
    printf "F%d,T%d,36,2027-01-06 %02d:%02d,2027-01-06 %02d:30,S%d\n", \
      f, f % 40, hour, f * 13 % 60, hour + 2, f % 60 > "flights.csv"
  }
}'

code=0
timeout 60 "$PROGRAM" plan . > out || code=$?
[ "$code" = 1 ] || { echo "expected exit code 1, but got $code"; exit 1; }
grep -q 'an incompatible T' out
