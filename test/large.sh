#!/bin/sh
# Runs the built program, $PROGRAM, on far more than any barge has: tables with a row for every
# millimetre, and then thousands of tanks.
set -eu

cp "$(dirname "$0")/../example/contract.csv" .

# Each tank holds 0.01 m3 for each mm, of fuel that weighs a tonne for each m3, and gives 1,000 mm.
deliver() {
  awk -v tanks="$1" -v spacing="$2" 'BEGIN {
    print "[vcf]\ntemperature,1000,1002\n10,1,1\n20,1,1"
    for (tank = 1; tank <= tanks; tank++) {
      print "[volume T" tank "]\ndepth,-1,0,1,2,3"
      for (depth = 0; depth <= 10000; depth += spacing) {
        v = depth / 100
        print depth "," v "," v "," v "," v "," v
      }
    }
  }' > tables.csv

  awk -v tanks="$1" 'BEGIN {
    for (closing = 0; closing <= 1; closing++) {
      print (closing ? "[closing]" : "[opening]") "\ntrim,0.5\nlist,0\ntank,depth,temperature,density"
      for (tank = 1; tank <= tanks; tank++) print "T" tank "," 4321 - 1000 * closing ",15,1001.1"
    }
  }' > readings.csv

  "$PROGRAM" tables.csv contract.csv readings.csv --customer readings.csv > out
  grep -Eq "delivered +$(($1 * 10))\.00  t" out
}

deliver 30 1
deliver 5000 1000

# The customer has every tank 100 mm deeper at the opening, and empty at the closing.
sed 's/trim,0.5/trim,1/; s/,4321,/,4421,/; s/,3321,/,empty,/' readings.csv > theirs.csv
code=0
"$PROGRAM" tables.csv contract.csv readings.csv --customer theirs.csv --reconcile > out || code=$?
test "$code" = 1
test "$(grep -Ec ' depth +4321 +4421 +\+1\.00$' out)" = 5000
test "$(grep -Ec ' depth +3321 +empty +\+33\.21$' out)" = 5000
grep -q '^Our 50000.00 t becomes 221050.00 t, a change of +171050.00 t.$' out

# Rounded down to 0.3 t, each tank's 10 t is 9.9, but the totals are 216,049.8 and 166,050.
sed 's/total,0.01,half_up/total,0.3,down/' contract.csv > coarse.csv
"$PROGRAM" tables.csv coarse.csv readings.csv --by-tank > out
test "$(grep -Ec '^T[0-9]+ +9\.9$' out)" = 5000
grep -q '^\[rounding\]    499\.8$' out
grep -q '^delivered   49999\.8$' out

# Of those 5,000 tanks, the odd ones are left out and the even ones are stripped.
sed '/^T[0-9]*[13579],/d; s/,3321,/,empty,/' readings.csv > stripped.csv
"$PROGRAM" tables.csv contract.csv stripped.csv --customer stripped.csv > out
grep -Eq 'delivered +108025\.00  t' out
test "$(grep -c '^Not gauged' out)" = 2500
grep -q 'agrees on all that it gives: 10004 of 37507 lines' out

# Every tank gains 1,000 mm.
sed 's/,3321,/,5321,/' readings.csv > gained.csv
"$PROGRAM" tables.csv contract.csv gained.csv > out
test "$(grep -c '^Gained 10\.000 t, so check its readings: T' out)" = 5000
