#!/bin/sh
# Runs the built program, $PROGRAM, on the example curves. They were simulated with E = 68 kJ/mol,
# ln A = 12 and f(a) = (1 + 12 a^0.7) (1-a)^1.3, on a sloping baseline. The resin ones
# have noise, the raw ones need limits, and the instrument's have a preamble too.
set -e

cp "$(dirname "$0")"/../examples/* .

# Runs the program, saves what it prints in the files out and err, and checks its exit code.
expect_exit() {
  expected_code=$1
  shift
  code=0
  "$PROGRAM" "$@" > out 2> err || code=$?
  if [ "$code" != "$expected_code" ]; then
    echo "$*: expected exit code $expected_code, but got $code: $(cat err)"
    exit 1
  fi
}

expect_text() {
  grep -qF -- "$2" "$1" || { echo "expected '$2' in $1, but got: $(cat "$1")"; exit 1; }
}

expect_energy_within() {
  awk -v by="$1" '/^E \(kJ/ { off = $3 - 68; exit } END { exit !(off != "" && -by < off && off < by) }' out \
    || { echo "expected E = 68, but got: $(grep -m 1 '^E (kJ' out)"; exit 1; }
}

expect_exit 0 --baseline linear --noise 1 resin-*.csv
expect_text out '1. Cnm: autocatalytic'
expect_energy_within 0.2

# A level hold of 10 minutes, before or after each ramp, leaves E where it was.
for rate in 2 5 10 20; do
  awk -F, 'NR == 2 { for (i = -10; i < 0; i++) print i "," $2 "," $3 } { print }' \
    resin-$rate.csv > before-$rate.csv
  awk -F, '{ print; t = $1; rest = $2 "," $3 } END { for (i = 1; i <= 10; i++) print t + i "," rest }' \
    resin-$rate.csv > after-$rate.csv
done

for hold in before after; do
  expect_exit 0 --baseline linear --noise 1 $hold-*.csv
  expect_energy_within 0.2
done

expect_exit 2 --baseline linear resin-*.csv
expect_text err 'resin-5.csv is set aside: line 6: the conversion decreases'

sed '100s/,[^,]*$/,/' resin-20.csv > spoiled.csv
expect_exit 1 --baseline linear --noise 1 resin-2.csv resin-5.csv spoiled.csv
expect_text err 'spoiled.csv is set aside: line 100: field 3 is missing'
expect_text out '1. Cnm: autocatalytic'

cp resin-5.csv again.csv
expect_exit 2 --baseline linear --noise 1 resin-2.csv resin-5.csv again.csv
expect_text err 'the heating rate 5 K/min is repeated, in resin-5.csv and again.csv'

# README.md's example of limits.
expect_exit 2 --baseline linear --noise 1 raw-*.csv
expect_exit 0 --baseline linear --noise 1 --limits 60C:240C --limits raw-5.csv=62C:223C raw-*.csv
expect_text out '1. Cnm: autocatalytic'
expect_energy_within 0.5

# README.md's example of a preamble.
limits='--limits 60C:240C --limits instrument-5.txt=62C:223C'
expect_exit 2 --baseline linear --noise 1 $limits instrument-*.txt
expect_text err 'instrument-5.txt is set aside: line 1: the header names no time column'
expect_exit 0 --skip-lines 5 --baseline linear --noise 1 $limits instrument-*.txt
expect_text out '1. Cnm: autocatalytic'
expect_energy_within 0.5

expect_exit 0 --help
expect_text out usage
