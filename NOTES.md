# Notes

README.md explains the words that are used here, such as ticket, loose end and sound cloth.

## Rules that must always hold
1. Pieces, waste and the remainder add up to the measured roll, in whole centimeters. What's left of offcuts is part of the remainder, and adding a flaw changes none of them.
2. No piece includes cloth that nobody has inspected, and no cloth is cut twice. Each centimeter of an offcut is in exactly one place: a piece, waste, or what's left of that offcut.
3. Every piece, from a roll or an offcut, meets its order's terms, and its label stays true.
   - No buyer gets more flaws, more pieces, shorter pieces, more short pieces or narrower cloth than they agreed to, or two shade groups in an order that requires one.
   - A recorded cut is never lost or changed, and nor are the flaws recorded in its cloth or a piece's fabric. Waste and what's left of an offcut may gain flaws, but a piece never does.
4. A roll and an order agree about their pieces. Each piece on a roll is in its order, once, and each piece in an order is a cut on a roll of that fabric.
5. A flaw that's accepted is in the claim once, and on the tag of each offcut whose remaining cloth it touches. A rewind keeps it whole or takes it back whole. The known limit is a rewind to the loose end, which may part a flaw and so miscount it.
6. Each flaw in an accepted report touches that report's stretch.
7. The service never advises a cut that it would refuse, or a plan that scraps more sound cloth than it sells. Nor does following it along a roll scrap more than that, so long as the orders stay open, nobody else cuts for them, and no report is corrected. That second part has a known limit, and README.md has a case of it.
8. No advice, for a roll or an offcut, scraps a sound length in one shade that's as long as the shortest offcut.
9. No advised removal holds 10 m in one shade that's within its ticket's points. If a longer piece is planned behind it, that piece's length may take the place of the 10 m.
10. On a roll of up to 400 pieces, with cuts to spare, no plan scraps a full piece that an order would still want once that plan is cut.
11. A refused request changes nothing.

## Other rules
Rolls and orders
- The measured roll is the length that the inspector has reported so far, and it's final once they report the roll's end. The length on the ticket is only evidence for a claim.
- An order is a number of pieces of one length, which may be as long as a roll. A short piece that the buyer tolerates counts as one of them, and its missing length isn't made up.
- An order's terms never change. The clerk closes it and places another.
- A flaw allowance is points per 100 square meters of each piece, at the piece's narrowest width. There's no cap on the points in one meter.
- A shade group means the same on every roll of a fabric, so an order in one shade may be filled from several rolls. If it doesn't name its shade, it takes its first piece's.

Flaws
- A flaw is scored by its larger dimension, with the points table that's in force when it's reported. A later table doesn't rescore it.
- A flaw that runs along the roll scores again for each meter that it starts, and each meter is listed as a flaw. For a rewind it's still one flaw.
- A flaw that a cut goes through counts in full on both sides.
- A report with a flaw that the table can't score is refused whole. So is one with a flaw outside its stretch, though any other refusal comes first.
- A missed flaw counts wherever it would have if it had been reported in time.
- A missed flaw that touches a piece is refused even if it scores no points. If it starts in waste or an offcut, any other refusal comes first. The part that's outside the piece is scored by its own size.

Cuts and offcuts
- No piece crosses a change of shade, whatever its order.
- An offcut can't be set aside from another offcut.
- A roll that has 2,000 cuts can't record any from its offcuts either, so no order's list has them.
- Pieces and waste from a roll's offcuts count in what that roll has sold and lost.

What a plan aims for
- A plan aims to sell the most cloth, less the sound cloth that it scraps. A short piece counts for its length times its share of a full one.
- Between equal plans, it prefers fewer short pieces, then less cloth set aside, then cutting before removing, then the older order.
- It weighs an order's first short piece, and each later one that's longer than all before it, until it has passed four full pieces' length of sound cloth that it would scrap. On a roll with a shortest offcut, it weighs at most 12 of those later ones.
- To start an order in a better shade, it may scrap or set aside cloth that the order could use.
- A plan on a long roll may stop after 200 pieces, and goes on as they're cut. The cloth that it passes over is searched again for pieces that an order still wants, and each that it would have scrapped or that adds to its worth is cut, unless the roll is running out of cuts.
- A plan has no more cuts than the roll can still record. A roll that can't record any is still inspected to its end, for the claim.
- No plan goes past its last piece, so a roll's tail is its remainder, however short or flawed.

Setting aside
- Once a shortest offcut is set, a roll's plan sets aside each whole unbroken sound length in one shade that it would have removed, if it's at least that long. That cloth is neither sold nor scrapped, so the limits on scrapping ignore it.
- Such a plan may pass over cloth that an order could use, to keep whole a length that a piece would leave too short to set aside. For two 30 m pieces from 34 m, a hole and 60 m, with a shortest offcut of 5 m, it sets the 34 m aside and doesn't scrap 4.
- An offcut is planned as an ended roll would be, except that nothing is set aside. So a length that rule 8 protects is stock there.

Stock, which no removal may hold
- Rule 9 judges a length of just 10 m, or just the piece's length, as a piece would be judged for a buyer with the ticket's allowance and no least width. So 15 m that's within its ticket only as a whole may be removed to reach a 10 m piece.
- A removal is measured against the next piece. It may be measured against the longest inspected one behind it instead, but only to cut wanted pieces out of cloth that the plan would have passed over anyway, or to start an order in one shade. If it holds stock both ways, the plan stops before it.
- Two removals in a row aren't added together for rule 9. They are for rule 8, where a wanted piece fits just behind the first: no second is advised that would bring a sound length in that waste up to the shortest offcut.
- If stock stops an order's first short piece, the plan doesn't go past it to a longer or a full one. If no plan is left, the roll is kept for another order.

When the advice waits
- Where there's a choice of order or length, the inspector first looks one longest piece past the next cut. Removing or setting aside is only advised once the piece behind it has been inspected.
- While a roll has lost more sound cloth as waste than it has sold, whoever chose to remove it, nothing more is removed or set aside until the pieces in sight outweigh the difference, or the roll ends.
- If no pieces in sight can outweigh it, a wanted piece that fits at the loose end is still advised, after the usual look ahead. A short one doesn't wait for a longer one behind a removal. If some can, but the best plan needs cloth that hasn't been seen to do so, the advice is to inspect farther.
- A roll that has 2,000 reports, or is 5 km long, is planned as if it had ended, since no more of it can be reported.

Staff
- If every owner's password is lost, start the server with a new `OWNER_NAME`.

Claims
- The grounds are any length or width under the ticket's, more points than it allows over the measured area, and more than one shade group. Length and points count only once the roll has ended.
