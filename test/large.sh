#!/bin/sh
# Fits three first-order curves with E = 75 kJ/mol and ln A = 15, of ROWS rows each.
set -e

rows=${ROWS:-100000}
for rate in 2 5 10; do
  awk -v rate=$rate -v rows="$rows" 'BEGIN {
    step = 300 / rows
    for (i = 0; i < rows; i++) {
      k = exp(15 - 75 / (8.314462618e-3 * (273.15 + i * step)))
      printf "%.8f,%.6f,%.9f\n", i * step / rate, i * step, 400 * k * exp(-exposure)
      exposure += k * step * 60 / rate
    }
  }' > $rate.csv
done

"$PROGRAM" --baseline zero --all-rows 2.csv 5.csv 10.csv > out
grep -q '^1\. F1: first order' out
awk '/^E \(kJ/ { energy = $3; exit } END { exit !(energy > 74.99 && energy < 75.01) }' out
test "$(sed '1,/^Residuals/d' out | wc -l)" -eq $((3 * rows + 1))

# Every model is fitted again, to the rows between the limits. The heats are 400 J/g.
"$PROGRAM" --baseline zero --all-rows --limits 30C:270C --heat-tolerance 1 2.csv 5.csv 10.csv > out
grep -q '^1\. F1: first order' out
test "$(awk '$1 ~ /csv$/ && $6 > 399.5 && $6 < 400.5' out | wc -l)" -eq 3
test "$(sed '1,/^Residuals/d' out | wc -l)" -eq $((3 * (rows * 4 / 5 + 1) + 1))

# A preamble that's as long as the curve moves each residual's line, and changes nothing else.
for rate in 2 5 10; do
  awk '{ print "Segment;" NR ";of the method" }' $rate.csv | cat - $rate.csv > export
  mv export $rate.csv
done

"$PROGRAM" --skip-lines "$rows" --baseline zero --all-rows --limits 30C:270C --heat-tolerance 1 \
  2.csv 5.csv 10.csv > skipped
moved_by() { awk -v by="$1" 'in_rows { $2 += by } $2 == "line" { in_rows = 1 } { $1 = $1; print }'; }
moved_by "$rows" < out > expected
moved_by 0 < skipped | cmp - expected
