# Notes

## Open questions

- Does a part leave before or after its phase's burn? Here it's after, which never understates the
  propellant. To drop something first, give it an earlier phase, which may have no Δv.
- Is there one tank? Here all burns draw on one pool, and "tank size" is its capacity at launch.
  Releasing a part that's a tank doesn't shrink it, so an upper stage's own tank isn't checked.
- What are the allowances? The spec gives none. They start at 25, 15, 8, 3 and 0%, and can be edited.
- Does the customer's payload get an allowance? Here it doesn't.

## Rules that must always hold

- Each part's growth allowance is applied once, and a less mature part's is larger.
- Dry mass subtotals add up exactly in grams.
- Released hardware never weighs on later burns.
- The reported payload capacity respects both the tank size and the launch limit.

## Other rules

- A line's allowance and a burn's propellant are each rounded up to a gram.
- The margins, the chart and the propellant are for the booked payload, and not the largest one.
- A margin of exactly zero fits.
- The whole payload leaves after one phase, or stays aboard.
- Unusable propellant counts against the tank, and is carried to the end.
- When a phase is removed, what left after it leaves after the one before. If it was the first, the
  next takes over, and if it was the only one, those things stay aboard.
- Clearing a "Leaves after" cell means that the part stays aboard.
- If two phases have the same name, all are numbered wherever one is chosen.
- A quantity of 0 keeps a line in the list and out of the sums.
- A mass is up to 1,000,000 kg, a quantity up to 9,999, a phase's Δv up to 8,000 m/s, its Isp from
  50 to 10,000 s, and the reserve up to 25%. There are at most 2,000 parts and 30 phases.
- Over a million tonnes of propellant is shown as "off the scale".
- A paste with any bad cell changes nothing. A pasted list adds to the parts, and the growth and dry
  mass columns of an export are ignored.
- Undo has 200 steps, and forgets them at a reload or when another tab changes the lander.
