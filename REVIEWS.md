# Reviews

## 2027-01-07, of ae88c41

One bug. `--skip-lines` does what its ticket asks.

### Bug: starting a run at the foot of its peak gives the wrong model and E, with no warning

These are noiseless curves of the model A3, with E = 70 kJ/mol, ln A = 14.58 and a heat of 400 J/g:

    for rate in 2 5 10 20; do awk -v r=$rate 'BEGIN { print "Time,Temp,DSC"
      for (c = 0; c <= 300; c += 0.25) {
        k = exp(14.58 - 70 / (8.314462618e-3 * (c + 273.15)))
        if (c > 0) g += (k + last) / 2 * 15 / r
        last = k; printf "%.6f,%.2f,%.6f\n", c / r, c, 1200 * k * g^2 * exp(-g^3)
      } }' > $rate.csv; done

    # (a) Whole.
    tmp/main -b zero 2.csv 5.csv 10.csv 20.csv
    # (b) One pair of limits. The earliest peak is at 130 °C, and has 1.2% of its height at 100 °C.
    tmp/main -b zero --heat-tolerance 1 --limits 100C:250C 2.csv 5.csv 10.csv 20.csv
    # (c) Each run begins where its heat flow is 0.1% of its peak's height.
    tmp/main -b zero --heat-tolerance 0.1 --limits 2.csv=88C:250C --limits 5.csv=101C:250C \
      --limits 10.csv=112C:250C --limits 20.csv=124C:250C 2.csv 5.csv 10.csv 20.csv

**The right answer** is the same for all three: A3 first, with E = 70 and ln A = 14.58, or else a
warning. Rule 6 in NOTES.md says that curves that follow a model give back its parameters. Every
window covers its peak, and its ends are far inside the 5% that README.md allows.

**What the program did.** Each exits with 0, and no fit is marked.

| | Least heat | Ranked first | Its E | Its ln A | A3's rank | A3's E | A3's residual |
|-|-|-|-|-|-|-|-|
| (a) | 399.995 | A3 | 69.9992 | 14.58 | 1 | 69.9992 | 0.0000 |
| (b) | 398.476 | **Cnm** | **64.04 ± 0.07** | **8.12** | **4** | **63.93** | 0.0097 |
| (c) | 399.862 | **Cnm** | 69.99 | **10.22** | **5** | 69.49 | 0.0073 |

In (c), leaving out 0.035% of the heat turns nucleation-growth into autocatalysis, with a residual
of only 0.0006. `--baseline linear --noise 1` does the same there, and files that are trimmed by
hand do the same as (b). Like curves of SB (m = 0.85, n = 1.2) from 100 °C lose only 0.001% of
their heat, and give E = 63.8. Those of Cn (K = 1000) give 63.9. Those of F1 keep their E.

### For the owner to decide

The program follows its documents in each of these, but each exits with 0 on a wrong answer. The
resin examples, whose E is 68, were run at 5 and 20 K/min with `--baseline linear --noise 1`.

1. **Units in a comment aren't read.** In seconds and kelvins, the examples give E = 185.9 under
   `Time,Temp,DSC` followed by `# s,K,W/g`. So they do with no header, under
   `# Time (s),Temp (K),Power (mW)`, or with one comment for each column.
2. **A unit before the quantity isn't read.** `Sample (K) temperature` and `Temperature (K) T` are
   taken as °C, and give 185.9 too.
3. **A `--skip-lines` that's one too large loses the header.** That gives 185.9 for seconds and
   kelvins, and 10.9 if the temperature comes first. If only one file's preamble is a line shorter,
   two runs of 10 K/min that are timed in seconds pass as 10 and 0.1667 K/min.
4. **One stray temperature can spoil E,** where README.md warns only of the rate. With 400 in place
   of 50 °C in 10.csv above, that file and 5.csv give 43.6. Beside its own unspoiled copy it isn't
   a repeat, and gives 0.24.
5. **Rows that are missing from the middle aren't noticed.** Without 150 to 200 °C at 20 K/min, the
   examples give 60.1. Only the heat, 230 against 401, shows it.

I also tried three gaps that the owner has settled, and they are as README.md says: a hold partway
up, a number before a unit's bracket, and a peak that's cut off under a linear baseline.

### What else I tried

- 400 random reactions of Fn, Am, Cn, Cnm and SB, from a separate simulator. All but 13 gave back
  their parameters. Twelve of those have a tail that outlasts the run, and one a very abrupt end.
- 1,200 series that follow no model, with spikes, two peaks, three rows or numbers near 1e150. None
  panicked or printed a NaN. In four, a model fitted worse than its own special case, which
  README.md allows.
- 30 preambles of random bytes, comments and mixed line endings, whose reports matched but for line
  numbers, and 17 odd values of `--skip-lines`. Odd limits and tolerances.
- About 35 headers, UTF-16, Latin-1, CR line endings, a file doubled, and one cut short at each of
  its last 8 bytes. A link, a folder, a pipe, the report fed back in, a full disk, odd file names,
  and the files in another order.
- Size: 4 runs of 100,000 rows took 15 s, and 100 runs of 1,000 took 4 s. test/large.sh passes with
  400,000 rows.
