# Notes

## Open questions about the spec
- **Should noise be allowed to lower the conversion?** The spec rejects a run whose conversion "ever decreases", so there is no tolerance. Noise in the flat tails is then enough to reject most real exports, so `--noise` lets the analyst integrate the peak alone. It is off by default, and the rule is just as strict inside the peak.
- **Does a repeated rate stop the command, or set one run aside?** It stops the command, since nothing says which of the two runs to believe. A run that was already set aside doesn't count as a repeat.
- **When are two rates the same?** A rate is measured from its file, so two runs of one program never agree exactly. Rates within 2% of the higher one count as the same.
- **When do two residuals tie?** When they print the same: the root mean square, to four decimal places of conversion, which is finer than a calorimeter measures. Outside a tie, a model's extra parameters cost it nothing.

## Rules that must always hold
1. A run whose conversion ever decreases or goes above one never reaches a fit.
2. No row is skipped. A missing or non-numeric field rejects its run, with the line's number.
3. A fit uses at least two heating rates, all positive and distinct. A repeated rate is refused by name.
4. I'm told of every run that is set aside, and why, and the other runs are still fitted.
5. Models are ranked by residual, and a tie goes to the model with fewer parameters.
6. Curves that follow one of the models give me back its parameters, by exact derivatives.
