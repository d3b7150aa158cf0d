#!/bin/sh
# Runs each command of the built program, $PROGRAM, on a table far larger than the supplied one.
set -eu

# Prints a table that has this many weight bands, and this many bands of length and of size.
banded_table() {
  awk -v weights="$1" -v shapes="$2" 'BEGIN {
    print "rule,surcharge,zones,weight_kg,length_cm,size_cm,price,reason"
    for (i = 0; i < weights; i++)
      printf "W%d,weight,any,over %.3f up to %.3f,any,any,%d,\n", i, 70 * i / weights, 70 * (i + 1) / weights, i
    for (i = 0; i < shapes; i++) {
      printf "L%d,length,any,any,over %d up to %d,any,%d,\n", i, 270 * i / shapes, 270 * (i + 1) / shapes, i
      printf "S%d,size,any,any,any,over %d up to %d,%d,\n", i, 810 * i / shapes, 810 * (i + 1) / shapes, i
    }
    print "surcharges,weight; length; size,,,,,,"
  }'
}

# Checks the exit code and the last line of the program's output.
expect_end() {
  expected_code=$1
  pattern=$2
  shift 2
  code=0
  "$PROGRAM" "$@" > out || code=$?
  if [ "$code" != "$expected_code" ] || ! tail -n 1 out | grep -qx -- "$pattern"; then
    echo "$*: expected $expected_code and '$pattern', but got $code and '$(tail -n 1 out)'"
    exit 1
  fi
}

banded_table 7000 270 > fine.csv
expect_end 0 'total  *7537\.00' quote fine.csv --to 1000 --kg 70 --cm 270x270x270
expect_end 0 'No gaps or conflicts\.' check fine.csv

grep -v '^W[0-9]*5,' fine.csv > holed.csv
expect_end 1 '700 gaps and 0 conflicts\.' check holed.csv

banded_table 35 5 > coarse.csv
expect_end 1 'Different: [0-9,]* of the [0-9,]* parcels tried\.' compare coarse.csv
grep -q '^Changed: W34 (row 36) charges 34.00 for weight, where the old code charged 25.00$' out
grep -q '^  reach: zone .*, weight 68.001 to 70 kg, length 1 to 270 cm, size 3 to 810 cm$' out

# The row that's shown for a missing list is whole, however many surcharges there are.
head -n 1 fine.csv > many.csv
awk 'BEGIN { for (i = 0; i < 2000; i++) printf "R%d,fee %d,any,any,any,any,1,\n", i, i }' >> many.csv
row=$("$PROGRAM" check many.csv 2>&1 | sed 's/.*Add this row: //')
echo "$row" >> many.csv
expect_end 0 'total  *2000\.00' quote many.csv --to 1000 --kg 1 --cm 1x1x1
expect_end 0 'No gaps or conflicts\.' check many.csv

# Prints a manifest of this many scans, of this many parcels. Each parcel has its own customer.
manifest() {
  awk -v scans="$1" -v parcels="$2" 'BEGIN {
    print "parcel,customer,to,kg,cm"
    for (i = 0; i < scans; i++) printf "P%d,C%d,1000,70,270x270x270\n", i % parcels, i % parcels
  }'
}

manifest 200000 200000 > day.csv
expect_end 0 'all,,,,6800000\.00,800000\.00,800000\.00,8400000\.00,8600000\.00,-200000\.00,200000 billed; 0 held' \
  bill coarse.csv day.csv --against old

manifest 200000 1 > stuck.csv
expect_end 0 'all,,,,34\.00,4\.00,4\.00,42\.00,1 billed; 0 held' bill coarse.csv stuck.csv

# The same 8,000 parcels on each of a month's 25 days are still billed once.
for day in $(seq 25); do manifest 8000 8000 > "month-$day.csv"; done
expect_end 0 'all,,,,272000\.00,32000\.00,32000\.00,336000\.00,8000 billed; 0 held' \
  bill coarse.csv month-*.csv

manifest 20 20 > few.csv
expect_end 0 'all,,,\(,20\.00\)*,40000\.00,150740\.00,-110740\.00,20 billed; 0 held' \
  bill many.csv few.csv --against fine.csv
