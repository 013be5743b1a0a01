# Notes

## Open questions about the spec
SPEC.md is a brief, so these are decided here. The owner may want them otherwise.

- **What does the chooser pay for a part?** The brief doesn't say. If parts were free, a deed would
  be worth less than its expected rent, since its holder would soon have to give half of it away,
  and the server would judge good play as bad. So the chooser pays half of what the two parts are
  worth together, and everyone pays for the deeds that they're dealt. Those prices are expected
  values, so they stay on a sealed bill until the end. A result is then exactly judgment plus luck.
- **Whose deed, and whose chips?** The cutter's own, in both cases.
- **Does a place pay on the roll that fills it?** No. Rent is paid after the sixes have left.

## Rules that must always hold
1. Every unfilled place belongs to exactly one deed, and a filled place belongs to none.
2. Dividing a deed neither loses nor duplicates a place or a chip. The chooser gets the part that
   they chose, and the cutter keeps the other.
3. A place pays its holder one chip for each roll that leaves it unfilled, and nothing from the roll
   that fills it onward.
4. Each choice is judged only by the dice remaining when it was made. Taking the better part never
   counts against you.
5. My result is exactly my judgment plus my luck.
6. Nobody is shown an expected value until the last die has left.
7. No other player can move for me or spend my chips, and nobody can hold up my game for ever.
