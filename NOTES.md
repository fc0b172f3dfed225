# Notes

## Open questions for the owner
- **What is "the measured roll"?** Here it's the length that the inspector has reported so far, and it's final once they report the roll's end. The length on the mill's ticket is only evidence for a claim.
- **Is an order counted in pieces or in meters?** Here it's a number of pieces of one length. A short piece that the buyer tolerates counts as one of them, and its missing length isn't made up.
- **What is a flaw allowance?** Here it's points per 100 square meters of each piece, at the piece's narrowest width. A buyer may also limit the points of any one flaw. There's no cap on the points in one meter, though some mills' contracts have one.
- **Does a shade group mean the same on every roll?** Here it does, for one fabric, so an order in one shade may be filled from several rolls.

## Rules that must always hold
1. Pieces, waste and the remainder add up to the measured roll, in whole centimeters.
2. No piece includes cloth that nobody has inspected, and no cloth is cut twice.
3. No piece has more flaws than its buyer allows.
4. All the pieces for an order that requires one shade come from the same shade group.
5. No buyer gets more pieces, shorter pieces, more short pieces or narrower cloth than they agreed to.
6. A cut that has been recorded is never lost or changed, so its label stays true.
7. The service never advises a cut that it would refuse, or a plan that scraps more sound cloth than it sells.
