# Notes

## Open questions for the owner
- **Should a length be protected if it's within its ticket as a whole, but no 10 m of it is?** Here it isn't, since the ticket names the length to judge. So 15 m with three slubs close together in the middle may be removed to reach a 10 m piece. The alternative is to judge every length of 10 m or more, which would keep a few more rolls uncut.
- **Should two removals in a row be judged together for rule 17?** Here they're only judged together for rule 14. A second one is rare, and follows when a new report, a new order or a new search changes the plan that the first was made for.

## Rules that must always hold
1. Pieces, waste and the remainder add up to the measured roll, in whole centimeters. What's left of offcuts is part of the remainder.
2. No piece includes cloth that nobody has inspected, and no cloth is cut twice from a roll or from an offcut.
3. No piece has more flaws than its buyer allows.
4. All the pieces for an order that requires one shade come from the same shade group.
5. No buyer gets more pieces, shorter pieces, more short pieces or narrower cloth than they agreed to.
6. A cut that has been recorded is never lost or changed, and nor are the flaws recorded in its cloth or a piece's fabric. Waste and what's left of an offcut may gain flaws, but a piece never does, so its label stays true.
7. The service never advises a cut that it would refuse, or a plan that scraps more sound cloth than it sells. Nor does following it along a roll scrap more than that, so long as the orders stay open, nobody else cuts for them, and no report is corrected. That second part has a known limit. Plans aren't saved, so with two or more open orders a later search can lose the plan that a removal was made for, and a roll whose removal only just paid can end behind.
8. A roll and an order agree about their pieces. Each piece on a roll is in its order, once, and each piece in an order is a cut on a roll of that fabric.
9. A rewind keeps each flaw whole or takes it back whole, unless it's to the loose end.
10. Each flaw in an accepted report touches that report's stretch.
11. A refused request changes nothing.
12. Each centimeter of an offcut is in exactly one place: a piece, waste, or what's left of that offcut.
13. A piece from an offcut meets every term of its order, including its one shade, and its label never changes.
14. No advice, for a roll or an offcut, scraps a flawless length in one shade that's as long as the shortest offcut.
15. A flaw that's accepted is in the claim once, and on the tag of each offcut whose remaining cloth it touches. That has a known limit. A rewind to the loose end can miscount a flaw that it parts.
16. Adding a flaw never changes a roll's balance.
17. No advised removal holds 10 m in one shade that's within its ticket's points. If a longer piece is planned behind it, that piece's length may take the place of the 10 m.
18. On a roll of up to 400 pieces, with cuts to spare, no plan scraps a full piece that an order would still want once that plan is cut.

## Other rules
Rolls and orders
- The measured roll is the length that the inspector has reported so far, and it's final once they report the roll's end. The length on the mill's ticket is only evidence for a claim.
- An order is a number of pieces of one length, which may be as long as a roll. A short piece that the buyer tolerates counts as one of them, and its missing length isn't made up.
- A flaw allowance is points per 100 square meters of each piece, at the piece's narrowest width. A buyer may also limit the points of any one flaw. There's no cap on the points in one meter.
- A shade group means the same on every roll of a fabric, so an order in one shade may be filled from several rolls.

Scoring
- A flaw is scored by its larger dimension, with the points table that's in force when it's reported. A later table doesn't rescore it.
- A flaw that runs along the roll scores again for each meter that it starts, and each meter is listed as a flaw.
- A flaw that a cut goes through counts in full on both sides. One that a rewind parts at the loose end keeps the points of its meters that start in cut cloth, and loses the rest. If its other part is reported again, that scores as a new flaw.
- For a rewind, a running flaw is one flaw. If it was saved before rule 9 was enforced, each of its meters counts as its own.
- A report with a flaw that the table can't score is refused whole. So is one with a flaw outside its stretch, though any other refusal comes first.
- A missed flaw may start in waste or in what's left of an offcut, and then counts wherever it would have if it had been reported in time. A report's flaws can't start in cut cloth.
- A missed flaw that touches a piece gets `already_cut`, even if it scores no points, and the claim leaves it out. That includes one that starts in waste or an offcut and runs on into a piece, though there any other refusal comes first. The inspector adds the part that's outside the piece, which is scored by its own size.

Cutting
- Cloth is only cut from a loose end, the roll's or an offcut's, and no piece crosses a change of shade, whatever its order.
- An order in one shade that doesn't name it takes its first piece's, even if there's little of that shade.
- An order's terms never change. The clerk closes it and places another.

Offcuts
- An offcut is in one shade, and can't be set aside from another offcut. Reports and rewinds treat it as cut cloth.
- A roll that has 2,000 cuts can't record any from its offcuts either, so no order's list has them.
- Pieces and waste from a roll's offcuts count in what that roll has sold and lost.

Advice
- A plan aims to sell the most cloth, less the sound cloth that it scraps. A short piece counts for its length times its share of a full one.
- It weighs an order's first short piece, and each later one that's longer than all before it, until it has passed four full pieces' length of sound cloth that it would scrap. With a shortest offcut, it weighs at most 12 of those later ones.
- It weighs starting an order in one shade in each of the eight shades that have the most inspected, uncut cloth, and may scrap or set aside cloth that the order could use to get there. It doesn't wait to see more shades.
- Cloth is sound unless it has a flaw that scores, however narrow it is.
- Once a shortest offcut is set, a roll's plan sets aside each whole unbroken sound length in one shade that it would have removed, if it's at least that long. That cloth is neither sold nor scrapped, so the limits on scrapping ignore it. Setting aside waits as a removal does.
- Such a plan may pass over cloth that an order could use, to keep a length whole that a piece would leave too short to set aside.
- It may also shelve a length whole to save the scrap at its end, since that cloth is still the merchant's to sell. For two 30 m pieces from 34 m, a hole and 60 m, with a shortest offcut of 5 m, it sets the 34 m aside and doesn't scrap 4.
- Where a wanted piece fits just behind waste, no second removal is advised that would bring a flawless length in that waste up to the shortest offcut. Otherwise each removal is judged by itself.
- An offcut is planned as an ended roll would be, except that nothing is set aside. So a flawless length that's as long as the shortest offcut stops a removal, as stock does.
- Stock is what rule 17 protects: a length of just 10 m, or of the piece behind it if that's longer, judged as a piece would be for a buyer with the ticket's allowance and no least width. If stock stops an order's first short piece, the plan doesn't go past it to a longer or a full one. If no plan is left, the roll is kept for another order, though the inspector may still remove that cloth.
- A removal is measured against the next piece. It may be measured against the longest inspected one behind it instead, but only to cut wanted pieces out of cloth that the plan would have passed over anyway, or to start an order in one shade. If it holds stock both ways, the plan stops before it.
- A plan on a long roll may stop after 200 pieces, and goes on as they're cut. The cloth that it passes over is searched again for pieces that an order still wants, and each that it would have scrapped or that adds to its worth is cut, unless the roll is running out of cuts.
- Between equal plans, it prefers fewer short pieces, then less cloth set aside, then cutting before removing, then the older order. Orders that were placed in the same millisecond have no set precedence.
- Where there's a choice of order or length, the inspector first looks one longest piece past the next cut. A removal is only advised once the piece behind it has been inspected.
- While a roll has lost more sound cloth as waste than it has sold, whoever chose to remove it, no further removal is advised until the pieces in sight outweigh the difference, or the roll ends.
- If no pieces in sight can outweigh it, a wanted piece that fits at the loose end is still advised, after the usual look ahead. A short one doesn't wait for a longer one behind a removal. If some can, but the best plan needs cloth that hasn't been seen to do so, the advice is to inspect farther.
- A roll that has 2,000 reports, or is 5 km long, is planned as if it had ended, since no more of it can be reported.
- A plan has no more cuts than the roll can still record. A roll that can't record any is still inspected to its end, for the claim.
- Advice reserves nothing, so another inspector may fill the order first. Record a cut before making it.
- A roll's tail stays as its remainder, however short or flawed, until someone removes it.

Staff
- An owner may dismiss anyone but themselves, including another owner. If every owner's password is lost, start the server with a new `OWNER_NAME`.

Claims
- The grounds are any length or width under the ticket's, more points than it allows over the measured area, and more than one shade group. Length and points count only once the roll has ended.
