# Notes

## Open questions about the spec
- **Is endless switching among three or more providers allowed?** The spec's rule on margins only stops it between two. A margin may be zero or less, so A to B, B to C and C to A can all be due on the same readings while each pair still adds up to more than zero. We took the safer side, and added one exception to when the package switches: the device leaves a provider for one that reads no higher only once, until that provider's reading changes.
- **What if a switch is never reported as over?** It stays in progress. A timeout would let a second switch start while the device may still be making the first.
- **Should a margin drift back when all goes well?** The spec only tunes by early, late and misdirected switches, so it doesn't.

## Rules that must always hold
1. I'm never told to start a switch while another is in progress.
2. I'm told to switch only when a rival has led by that pair's margin for that pair's waiting time, and then I am told.
3. One failure is blamed on at most one decision, and changes only that decision's pair.
4. The margins for the two directions of a pair always add up to more than zero.
5. Steady readings never keep my device switching forever.
6. No margin or waiting time is adjusted without an explanation that gives the true numbers, or goes beyond the limits that I set.
