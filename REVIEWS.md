# Reviews

## 2027-01-09, of 641cd92

Two bugs, both in the advice. I found none in what's recorded: balances, labels, tags and claims.

All cases were run on the built server, with README.md's points table. Unless a case says otherwise, cloth, tickets and orders are 100 cm wide, orders allow no points, and there's no shortest offcut.

### Bugs

**1. The advice scraps 25 m of flawless cloth that an open order wants.**
- Input: report 0–1000 in shade B, 1000–3500 in C and 3500–12500 in A, all clean, and end the roll there. Order 3 pieces of 3000 in shade A, and 5 of 500 in shade C. Ask for the roll's advice.
- Right answer: the 25 m of shade C fills its order exactly, so it mustn't be scrapped. If 0–1000 is to go anyway, cut the five pieces before the three. Or else keep the roll. README.md said that advice removes "no full piece that's still wanted" on rolls of up to 400 pieces, and NOTES.md says that cloth that a plan passes over is searched again for such pieces.
- What it did: `remove` 0–3500, "in the way of a piece that a buyer accepts", and then the three pieces. Following it leaves 35 m of waste, and the order in shade C with nothing.
- With 999 cm of shade B, it removes just that and cuts all eight pieces. With a shortest offcut of 3000 it still scraps all 35 m, and with 1500 it shelves the wanted 25 m. One of about 4,600 generated rolls of 20 to 200 m also lost a wanted piece in this way.

**2. Following the advice scraps more sound cloth than it sells, with only two orders.**
- Input: report 0–850 in shade A, clean, and 850–1760 in B with SLUBs at 1490–1491 and 1560–1561, and end the roll there. Order 11 pieces of 30, and then 9 of 120, both in shade B. Record each `next` step until the advice is `keep`.
- Right answer: no more sound cloth is scrapped than is sold. NOTES.md's rule 7 only makes an exception for four or more open orders. The first plan would have done: it sells 870 and scraps 869.
- What it did: after the removal of 0–850 it changed plans, and ended with 810 sold and 869 of sound cloth scrapped.
- With three orders it can end well behind. For 0–850 in A and 850–1740 in B, with 1 cm SLUBs at 1460 and 1600, and orders in B of 9 × 50, 5 × 30 and 2 × 150, it sold 750 and scrapped 879. Of rolls built so that a removal only just pays, 3 in 21,000 broke the rule with two orders, and 17 in 14,800 with three.

### Named gaps, for the owner to decide

Each works as README.md or NOTES.md says, but could hurt a user.
- **A flaw that touches a piece is recorded nowhere.** With an offcut at 0–1000 and a piece at 1000–2000, a SLUB at 900–1001 gets `already_cut`, and the tag still says that the offcut is clean. The ticket lets a flaw run on past its cut, and names no such refusal. The message doesn't tell the inspector to send the part outside the piece. This is NOTES.md's open question.
- **A mistaken flaw in waste or an offcut can't be taken back.** A HOLE typed as 70–703, for 700–703, puts 28 points on the tag and in the claim against the mill for good, since a rewind stops at the loose end.
- **An offcut's advice ignores the shortest offcut.** With that set to 500, a 50 m offcut, a HOLE found at 1900–1903 and an order for 30 m, it says to remove 0–1903. On the roll, those flawless 19 m would be set aside. Late flaws make this likelier than it was.
- **A rewind to the loose end can miscount a late flaw.** A SLUB at 150–400 that starts in waste at 0–200 has 12 points, and 4 after a rewind to 200. One at 990–1030 that starts in an offcut at 0–1000 has 4, and 8 once the roll is rewound to 1000 and its part is reported again. Rule 15 says that a flaw is in the claim once.
- **The advice can tie an order to a shade that has one piece.** For 3 m of shade B, then 30 m of A, and an order of 10 × 3 m in any one shade, it cuts the B. The 30 m that would have filled the order is kept.
- **Earlier waste can make the advice sell a much shorter piece.** After 50 m was removed by hand, it filled an order for one 30 m piece with a permitted 5 m one, with 29 m just behind a hole.
- **Rule 7 with four or more orders.** The roll in commit cf980fd still scraps 104 cm and sells 102.
- **Advice can time out.** On a 5 km roll with 2,000 reports and flaws, and 200 orders for pieces of 4.9 km, it got 504 after 30 s. Other callers weren't held up.

### What else I tried, and found right
- About 900 random runs of 70 steps against a separate model: reports, late flaws, rewinds, cuts, offcuts, tags, the paged list of offcuts, labels, claims and advice.
- Following the advice along about 4,600 rolls with up to eight orders, and the first plans of 1,600 rolls of up to 2 km. No cut was refused, and no stock or length worth setting aside was scrapped.
- Eight callers racing cuts and late flaws through six kills, and then repeating each flaw's idempotency key. Nothing was lost or doubled, and an order in one shade kept to it.
- A second server on the same data, and a data file cut short, are both refused at the start. Data behind a link opens. A new `OWNER_NAME` can dismiss the old owner for good.
- Strangers, each role's limits, 243 staff, Urdu names, markup in a buyer's name, misspelled fields, extreme numbers, reused keys and a fabric's 201st order.
- Four 5 km rolls with 1,999 offcuts each. Searching them all for an order took 0.2 s.

I didn't try data saved by older builds, or the 507 for an order's labels.
