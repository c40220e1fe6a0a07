# Reviews

## 2027-01-07, of 4fe8e72

One more bug. The code is that of the review below, so its bug is still there too.

### Bug: `--noise` doesn't leave out a tail that's on the same side of the baseline as the peak

These are curves of the model A3, with E = 150 kJ/mol, ln A = 31.62 and a heat of 400 J/g. Each sits
above its baseline by under 0.4% of its peak's height:

    for rate in 2 5 10 20; do awk -v r=$rate 'BEGIN { print "Time,Temp,DSC"
      for (c = 25; c <= 300; c += 0.25) {
        k = exp(31.62 - 150 / (8.314462618e-3 * (c + 273.15)))
        if (c > 25) g += (k + last) / 2 * 15 / r
        last = k; q = 1200 * k * g^2 * exp(-g^3) + 0.002 * r
        printf "%.6f,%.2f,%.6f\n", (c - 25) / r, c, q
      } }' > $rate.csv; done

    tmp/main -b zero --noise 1 --all-rows 2.csv 5.csv 10.csv 20.csv

**The right answer** has no heat in the tails. README.md and `--help` say that `--noise` leaves out
tails that stay within that percentage of the peak's height, and these are well within 1%. NOTES.md
says that their rows have a conversion of 0 or 1. The table's first row is what the program gives
once the rows within 1% have been set to 0 by hand.

**What the program did.** It left out nothing: `--noise` 0, 1 and 50 give the same report, byte for
byte. It exits with 0, and the first fit isn't marked. At 150 °C, which is 57 K below its peak,
2.csv has a conversion of 0.035. `--heat-tolerance 2` doesn't notice, since the heats agree.

| | Heat | Ranked first | Its E | Its ln A | Its residual | A3's rank |
|-|-|-|-|-|-|-|
| Tails set to 0 | 403 | Am, m = 2.98 | 150.03 | 31.63 | 0.0003 | 2 |
| `--noise 1` | **433** | **Cnm** | 150.3 | **30.52** | 0.0205 | **6** |

So nucleation-growth is reported as autocatalysis, with 8% too much heat. The other baselines do it
too, on the same curves without the `0.002 * r`:

- `-b linear --noise 1`, with a baseline that bows up by that much in the middle: the heat is 422,
  and Cnm is first.
- `-b flat --noise 1 5.csv 10.csv`, with just the first row of 10.csv low by 0.02, or 0.36% of its
  peak: that run's heat is 433, and Cnm is first, with **E = 155.2 ± 1.0**.

A test, "noise in the tails is left out, and the peak keeps its feet", keeps one such row on each
side. But here the first foot is about 160 K long, and neither README.md nor NOTES.md says that feet
are kept. Tails that are as far off on the other side of the baseline are left out.

### For the owner to decide

These are the resin examples again, whose E is 68, at 5 and 20 K/min with `--baseline linear
--noise 1`. The first three exit with 0, and the first fit isn't marked.

1. **One stray heat flow can spoil E, and a poor fit isn't marked.** With 5 in place of -0.1095 at
   100 °C in resin-5.csv, E is 58.7. With 50, SB is first, with 22.6 and a residual of 0.066. Only
   the heats and the residual show it.
2. **A remark can displace a header that's in a comment.** In seconds and kelvins, under
   `# Time (s),Temp (K),DSC` and then `# columns are time, temperature, DSC`, E is 185.9.
3. **Some names are misread, and not refused.** `Time (milli-seconds)` is read as seconds, and
   `Time (″)` as minutes. `1/T` and `ln T` are read as the temperature in °C.
4. **A comma inside quotes splits a name.** So the valid CSV header `"Time, s","Temp, K","Heat flow,
   mW"` sets the run aside, and the reason blames a sound row: "line 2: field 4 is missing".

### What else I tried

- 286 noiseless reactions from a separate simulator, over wider ranges than the tests': E from 40 to
  600, n from 0.3, m of SB up to 0.97, and K up to 9e6. All but 21 gave back their parameters. Four
  are Cnm with so large a K that SB ties with it. The other 17 have an infinite rate at a = 0, and
  were set aside for starting off the baseline.
- 300 series with white noise of 0.1%, under all three baselines. E was always within 0.6%. A model
  with more parameters often won, as NOTES.md allows.
- The residuals, standard errors and correlations of Fn, Am, Cn, SB and Cnm, which match those from
  that simulator and finite differences.
- A modulated ramp, a 10-hour hold before it, a reaction that ends in a hold, a cooling, Unix and
  negative times, rows 10 K apart, coarsely rounded columns, and a repeat that heats itself by 8 K.
- 60 random limits, whose fits and heats match those of trimmed files given in the other order.
- 20 odd fields, such as `nan`, `1e999` and `0x10`, about 35 more headers, byte order marks, heat
  flows from 1e-310 to 1e200, and odd values of `--noise`. Nothing panicked.
- Size: 297,000 noisy rows in four runs took 13 s, with a fit that doesn't converge.

## 2027-01-07, of ae88c41

One bug. `--skip-lines` does what its ticket asks.

### Bug: starting a run at the foot of its peak gives the wrong model and E, with no warning

These are noiseless curves of the model A3, with E = 70 kJ/mol, ln A = 14.58 and a heat of 400 J/g:

    for rate in 2 5 10 20; do awk -v r=$rate 'BEGIN { print "Time,Temp,DSC"
      for (c = 0; c <= 300; c += 0.25) {
        k = exp(14.58 - 70 / (8.314462618e-3 * (c + 273.15)))
        if (c > 0) g += (k + last) / 2 * 15 / r
        last = k; printf "%.6f,%.2f,%.6f\n", c / r, c, 1200 * k * g^2 * exp(-g^3)
      } }' > $rate.csv; done

    # (a) Whole.
    tmp/main -b zero 2.csv 5.csv 10.csv 20.csv
    # (b) One pair of limits. The earliest peak is at 130 °C, and has 1.2% of its height at 100 °C.
    tmp/main -b zero --heat-tolerance 1 --limits 100C:250C 2.csv 5.csv 10.csv 20.csv
    # (c) Each run begins where its heat flow is 0.1% of its peak's height.
    tmp/main -b zero --heat-tolerance 0.1 --limits 2.csv=88C:250C --limits 5.csv=101C:250C \
      --limits 10.csv=112C:250C --limits 20.csv=124C:250C 2.csv 5.csv 10.csv 20.csv

**The right answer** is the same for all three: A3 first, with E = 70 and ln A = 14.58, or else a
warning. Rule 6 in NOTES.md says that curves that follow a model give back its parameters. Every
window covers its peak, and its ends are far inside the 5% that README.md allows.

**What the program did.** Each exits with 0, and no fit is marked.

| | Least heat | Ranked first | Its E | Its ln A | A3's rank | A3's E | A3's residual |
|-|-|-|-|-|-|-|-|
| (a) | 399.995 | A3 | 69.9992 | 14.58 | 1 | 69.9992 | 0.0000 |
| (b) | 398.476 | **Cnm** | **64.04 ± 0.07** | **8.12** | **4** | **63.93** | 0.0097 |
| (c) | 399.862 | **Cnm** | 69.99 | **10.22** | **5** | 69.49 | 0.0073 |

In (c), leaving out 0.035% of the heat turns nucleation-growth into autocatalysis, with a residual
of only 0.0006. `--baseline linear --noise 1` does the same there, and files that are trimmed by
hand do the same as (b). Like curves of SB (m = 0.85, n = 1.2) from 100 °C lose only 0.001% of
their heat, and give E = 63.8. Those of Cn (K = 1000) give 63.9. Those of F1 keep their E.

### For the owner to decide

The program follows its documents in each of these, but each exits with 0 on a wrong answer. The
resin examples, whose E is 68, were run at 5 and 20 K/min with `--baseline linear --noise 1`.

1. **Units in a comment aren't read.** In seconds and kelvins, the examples give E = 185.9 under
   `Time,Temp,DSC` followed by `# s,K,W/g`. So they do with no header, under
   `# Time (s),Temp (K),Power (mW)`, or with one comment for each column.
2. **A unit before the quantity isn't read.** `Sample (K) temperature` and `Temperature (K) T` are
   taken as °C, and give 185.9 too.
3. **A `--skip-lines` that's one too large loses the header.** That gives 185.9 for seconds and
   kelvins, and 10.9 if the temperature comes first. If only one file's preamble is a line shorter,
   two runs of 10 K/min that are timed in seconds pass as 10 and 0.1667 K/min.
4. **One stray temperature can spoil E,** where README.md warns only of the rate. With 400 in place
   of 50 °C in 10.csv above, that file and 5.csv give 43.6. Beside its own unspoiled copy it isn't
   a repeat, and gives 0.24.
5. **Rows that are missing from the middle aren't noticed.** Without 150 to 200 °C at 20 K/min, the
   examples give 60.1. Only the heat, 230 against 401, shows it.

I also tried three gaps that the owner has settled, and they are as README.md says: a hold partway
up, a number before a unit's bracket, and a peak that's cut off under a linear baseline.

### What else I tried

- 400 random reactions of Fn, Am, Cn, Cnm and SB, from a separate simulator. All but 13 gave back
  their parameters. Twelve of those have a tail that outlasts the run, and one a very abrupt end.
- 1,200 series that follow no model, with spikes, two peaks, three rows or numbers near 1e150. None
  panicked or printed a NaN. In four, a model fitted worse than its own special case, which
  README.md allows.
- 30 preambles of random bytes, comments and mixed line endings, whose reports matched but for line
  numbers, and 17 odd values of `--skip-lines`. Odd limits and tolerances.
- About 35 headers, UTF-16, Latin-1, CR line endings, a file doubled, and one cut short at each of
  its last 8 bytes. A link, a folder, a pipe, the report fed back in, a full disk, odd file names,
  and the files in another order.
- Size: 4 runs of 100,000 rows took 15 s, and 100 runs of 1,000 took 4 s. test/large.sh passes with
  400,000 rows.
