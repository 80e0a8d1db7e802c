# Notes

## Open questions
- SPEC.md gives no file formats. I chose CSV for both the log and the labeled examples.
- Is a run that has no name appliance energy, or unexplained? I count it as an appliance's, on a
  line of its own, so that "unexplained" is only what no run accounts for.

## Rules that must always hold
1. The watt-hours printed for appliances, background and unexplained add up to the metered total.
2. No share is negative: the appliances are never blamed for more than the meter measured.
3. Each step in the power is used at most once.
4. A switch-on is only paired with a later switch-off of similar size.
5. One appliance never runs twice at the same time.
6. A pattern that fits two appliances equally well stays unnamed.
