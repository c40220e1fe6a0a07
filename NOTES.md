# Notes

## Rules that must always hold
1. A run whose conversion ever decreases or goes above one never reaches a fit.
2. Nor does a run whose temperature jumps, that starts or ends further off its baseline than the limit, or whose heat is outside the tolerance.
3. No row is skipped, even with `--skip-lines`. Only a header after the preamble shows that numbers in it aren't rows. A missing or non-numeric field rejects its run, with the line's number, even outside the window.
4. Minutes or °C are never assumed under a line that has seconds or kelvins alone in brackets or in a field.
5. A fit uses at least two heating rates, all positive and distinct, and each measured on a ramp. A repeated rate is refused by name.
6. However long I hold the sample before or after a straight ramp, its rate is the same, if its rows are at most 5% of the span apart. So no such hold hides a repeat.
7. I'm told of every run that is set aside, and why, and the other runs are still fitted.
8. Models are ranked by residual, and a tie goes to the model with fewer parameters.
9. Curves that follow one of the models once their baseline is subtracted give me back its parameters, by exact derivatives, also from the foot of the peak.
10. The order of the files doesn't affect the fits.
11. Under a linear baseline, a level hold before or after the ramp adds no heat.
12. With `--noise`, neither foot adds more than that percentage to the heat without them, and a foot that doesn't is kept whole.
13. Apart from line numbers, a run with limits or a skipped preamble gives the same numbers as a file of just its window's rows, or with no preamble, unless it's set aside for what the rest of its file holds.

## Other rules that a user would notice

### Options
- `--skip-lines` takes decimal digits, with or without a sign, so `5.0` and `1e1` are refused. So is a number that doesn't fit in 64 bits, as out of range.
- `--limits` is refused if a limit is missing, malformed or not above absolute zero, if FROM isn't below TO, if FILE isn't one of the files, or if there are two for the same runs, even if they agree. A limit's `C` or `K` is a capital, with no space before it. FILE is spelled as in the list of files, and ends at the last `=`.

### Files
- Every row has as many fields as the header, or three if there's none. A column that isn't used has to be numeric too, and a decimal comma is non-numeric.
- A preamble may hold any bytes, and what follows it may begin with a byte order mark. To see whether a skipped line is a row, it's split as the rows are, or by its own separator if no row follows. A comment is never a row, and a header in a comment counts as one that follows.
- A first row with no number in it is a header. It has to name each quantity once: `time` or `t`; `temp…` or `T`; and `heat flow`, `DSC`, `HF` or `q`.
- A comment names a quantity by those same words, so one in prose that has all three can set aside a file with no header. A file with no rows has no comment read.
- A header's words may be in any alphabet, so `µs` and `秒` are unknown units, and `ΔT` isn't `T`. `℃` is `°C`.

### Units
- The last word of the time or temperature column's name is its unit, and an unknown one rejects the run. Letters that are joined to `temp` or `temperature` are such a word too, as in `TempK`. `température`, `temperatur` and `temperatura` are whole names.
- In such a name, a digit anywhere after a `(`, `[` or `/` makes the unit unknown. Raised digits, those of other scripts and full-width brackets count too. Any other number is a label, as in `Temperature 1 (°C)`.
- In the search for units in doubt, a line is split as the rows are, and also by its own tabs, semicolons or commas. So its spaces only separate fields if the rows' do. Brackets are round, square or curly. A unit is still alone with quotes, a `#`, a full stop or a degree sign, as in `sec.` and `°K`.

### Runs that are set aside
- A run is also set aside if its file can't be read, its time never moves, or its numbers overflow. If the median heat is 0, `--heat-tolerance` sets every run aside.
- A time that goes back, or a temperature that isn't above absolute zero, isn't a bad field, so it doesn't matter outside the window.
- Only a run's first fault is reported. The order is: a skipped row; a bad header or field; units in doubt; not heating through its limits; too few rows, time and absolute zero; a jump; the rate; ending too cool for a linear baseline; heat and conversion; and being off its baseline, which names the first row if both ends are off. The heats are compared after that.
- Runs that are set aside are named in the order of the files, whatever the reason. None counts as a repeat, even if it was set aside for its heat.
- A jump is named by its later row. A run that spans less than 1 K has a rate of 0. If no row begins a ramp, or no time passes in it, the reason is that no ramp was found if the slope over all the rows is positive, and otherwise that this slope isn't.
- The median of an even number of heats or steps is the mean of the middle two. That of the heats is found once, and not again after a run is set aside.

### Rounding
- A number that misses a limit by no more than rounding is on it. For a temperature, that's 1e-9 K, so FROM isn't below TO in `0.2C:273.35K`. For a percentage, it's a billionth of the whole: the higher rate, the median heat, the heat without feet, or the peak's height. But a row is only on the limit of the noise within a billionth of that limit. A heat flow is on a linear baseline within floating-point rounding, and as much as the baseline changes in 1e-9 K.

### Fits
- Conversion is integrated by the trapezoid rule. With `--noise`, the rows in the tails, and those of a foot that's left out, stay in the fit, at a conversion of 0 or 1.
- The fit follows the measured temperatures, so a ramp needn't be straight. Every row has the same weight, so a run with more rows counts for more.
- Parameters aren't held to a physical range, and a fit that's marked is still ranked by its residual. Models that tie on both residual and number of parameters come in a fixed order.
- Heating from cold begins at absolute zero. A negative E would have finished the reaction there, so for such a fit the rate constant before the run is taken to be the first row's.
- A prefactor above about 1e308 or below about 1e-308 is printed as a power of e, as in `exp(836.06)`.
