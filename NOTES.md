# Notes

## Open questions about the spec
- Should a flat or linear baseline allow for a foot? Both go through the first row, so a run that begins at the foot of its peak loses that much heat flow, and the wrong model can still win. For now the baselines are unchanged, rule 6 is about the curve that's left once its baseline is subtracted, and README.md warns of it.
- Should a unit after a slash put the units in doubt? `Time/s` is how some instruments write a header, but the unit isn't alone in brackets or in a field. For now, skipping such a header isn't noticed, and README.md warns of it.

## Rules that must always hold
1. A run whose conversion ever decreases or goes above one never reaches a fit.
2. No row is skipped, even with `--skip-lines`. Only a header after the preamble shows that numbers in it aren't rows. A missing or non-numeric field rejects its run, with the line's number, even outside the window.
3. A fit uses at least two heating rates, all positive and distinct. A repeated rate is refused by name.
4. I'm told of every run that is set aside, and why, and the other runs are still fitted.
5. Models are ranked by residual, and a tie goes to the model with fewer parameters.
6. Curves that follow one of the models give me back its parameters, by exact derivatives, also from the foot of the peak.
7. However long I hold the sample before or after a straight ramp, its rate is the same, if its rows are at most 5% of the span apart.
8. Two runs with the same ramp are refused by name, whatever their holds before and after it, if their rows are at most 5% of the span apart.
9. The order of the files doesn't affect the fits.
10. A run that starts or ends further off its baseline than the limit never reaches a fit.
11. Under a linear baseline, a level hold before or after the ramp adds no heat.
12. Every fitted run's rate was measured on a ramp.
13. A run with limits gives the same numbers as a file of just its window's rows, apart from line numbers.
14. A run whose heat is outside the tolerance never reaches a fit.
15. Unless it's set aside for what its preamble holds, an export with that skipped gives the same numbers as the same export without a preamble, apart from line numbers.
16. With `--noise`, neither foot adds more than that percentage to the heat without them, and a foot that doesn't is kept whole.
17. A run whose temperature jumps never reaches a fit.
18. Minutes or °C are never assumed under a line that has seconds or kelvins alone in brackets or in a field.

## Other rules that a user would notice
- There is no tolerance for a decrease in the conversion. `--noise` leaves out the tails, and the rule is just as strict inside the peak.
- A repeated rate stops the command. A run that was set aside, even for its heat, doesn't count as a repeat.
- Rates within 2% of the higher one are the same. So are two that are just 2% apart, give or take rounding (a billionth of the higher one).
- Residuals tie when their root mean squares agree to four decimal places, as printed. Outside a tie, a model's extra parameters cost it nothing.
- A run is also set aside if its file can't be read, it has fewer than three rows, its time goes back or never moves, a temperature isn't above absolute zero, its rate isn't positive, it has no net heat, or its numbers overflow.
- Only a run's first fault is reported. A skipped row comes first, then a bad header or field, then units in doubt, and then not heating through its limits. A jump in temperature comes after the reasons about too few rows, time and absolute zero, and before those about the rate. Ending too cool for a linear baseline comes after the reasons about the rate, and before those about heat and conversion. Being off its baseline is the last of its own checks, and names the first row if both ends are off. The heats are compared after that.
- Runs that are set aside are named both on standard error and in the report, in the order of the files, whatever the reason.
- Every row has as many fields as the header, or three if there's none. A column that isn't used has to be numeric too.
- A first row with no number in it is a header. It has to name each quantity once: `time` or `t`; `temp…` or `T`; and `heat flow`, `DSC`, `HF` or `q`.
- A comment names a quantity by those same words, so one in prose that has all three can set aside a file with no header. A file with no rows has no comment read.
- The last word of the time or temperature column's name is its unit, which overrides the option. An unknown unit rejects the run. Letters that are joined to `temp` or `temperature` are such a word too, as in `TempK`. `température`, `temperatur` and `temperatura` are whole names.
- In the name of the time or temperature column, a digit anywhere after a `(`, `[` or `/` makes the unit unknown. Raised digits, those of other scripts and full-width brackets count too. Any other number is a label, as in `Temperature 1 (°C)`.
- In the search for units in doubt, a line is split as the rows are, and also by its own tabs, semicolons or commas. So its spaces only separate fields if the rows' do. Brackets are round, square or curly. A unit is still alone with quotes, a `#`, a full stop or a degree sign, as in `sec.` and `°K`.
- A header's words may be in any alphabet, so `µs` and `秒` are unknown units, and `ΔT` isn't `T`. `℃` is `°C`.
- A file is UTF-8 or Latin-1, with decimal points. A decimal comma is non-numeric.
- A preamble may hold any bytes, and doesn't decide the encoding of the rest, which may begin with a byte order mark. Its lines end with LF or CR LF, as the others do.
- If no row follows the preamble, each skipped line is split by its own separator, to see whether it's a row.
- `--skip-lines` takes decimal digits, with or without a sign, so `5.0` and `1e1` are refused. So is a number that doesn't fit in 64 bits, as out of range.
- A temperature that misses one of the limits for the window, a jump, the heating rate or a linear baseline by no more than rounding (1e-9 K) is on it.
- A limit's `C` or `K` is a capital, with no space before it. FROM has to be below TO by more than rounding (1e-9 K), so `0.2C:273.35K` is refused. Two `--limits` for the same runs are refused even if they agree.
- A time that goes back, or a temperature that isn't above absolute zero, isn't a bad field, so it doesn't matter outside the window.
- The median of an even number of steps is the mean of the middle two.
- A heat that's past the tolerance by no more than rounding (a billionth of the median) is on it. If the median is 0, every run is set aside.
- The fit follows the measured temperatures, so a ramp needn't be straight. One with a hold partway up is accepted, and so is a stray reading that's too small to be a jump.
- Conversion is the share of the run's own area, by the trapezoid rule. A heat flow that's off a linear baseline by no more than floating-point rounding, or than the baseline changes in 1e-9 K, is on it.
- With `--noise`, the rows in the tails stay in the fit, at a conversion of 0 or 1. So do those of a foot that's left out.
- A foot that's past its limit by no more than rounding (a billionth of the heat) is on it. So is a row that's past the noise by a billionth of that.
- Every row has the same weight, so a run with more rows counts for more.
- Models that tie on both residual and number of parameters come in a fixed order.
- A prefactor above about 1e308 or below about 1e-308 is printed as a power of e, as in `exp(836.06)`.
- Heating from cold begins at absolute zero. A negative E would have finished the reaction there, so for such a fit the rate constant before the run is taken to be the first row's.
- Parameters aren't held to a physical range. A fit that didn't converge, or whose E isn't positive, is marked, and is still ranked by its residual.
