# Reviews

## 2027-01-09, of 641cd92

Two bugs, both in the advice. I found none in what's recorded: balances, labels, tags and claims.

All cases were run on the built server, with README.md's points table. Unless a case says otherwise, cloth, tickets and orders are 100 cm wide, orders allow no points, and there's no shortest offcut.

### Bugs

**1. The advice scraps 25 m of flawless cloth that an open order wants.**
- Input: report 0–1000 in shade B, 1000–3500 in C and 3500–12500 in A, all clean, and end the roll there. Order 3 pieces of 3000 in shade A, and 5 of 500 in shade C. Ask for the roll's advice.
- Right answer: the 25 m of shade C fills its order exactly, so it mustn't be scrapped. If 0–1000 is to go anyway, cut the five pieces before the three. Or else keep the roll. README.md said that advice removes "no full piece that's still wanted" on rolls of up to 400 pieces, and NOTES.md says that cloth that a plan passes over is searched again for such pieces.
- What it did: `remove` 0–3500, "in the way of a piece that a buyer accepts", and then the three pieces. Following it leaves 35 m of waste, and the order in shade C with nothing.
- With 999 cm of shade B, it removes just that and cuts all eight pieces. With a shortest offcut of 3000 it still scraps all 35 m, and with 1500 it shelves the wanted 25 m. One of about 4,600 generated rolls of 20 to 200 m also lost a wanted piece in this way.

**2. Following the advice scraps more sound cloth than it sells, with only two orders.**
- Input: report 0–850 in shade A, clean, and 850–1760 in B with SLUBs at 1490–1491 and 1560–1561, and end the roll there. Order 11 pieces of 30, and then 9 of 120, both in shade B. Record each `next` step until the advice is `keep`.
- Right answer: no more sound cloth is scrapped than is sold. NOTES.md's rule 7 only makes an exception for four or more open orders. The first plan would have done: it sells 870 and scraps 869.
- What it did: after the removal of 0–850 it changed plans, and ended with 810 sold and 869 of sound cloth scrapped.
- With three orders it can end well behind. For 0–850 in A and 850–1740 in B, with 1 cm SLUBs at 1460 and 1600, and orders in B of 9 × 50, 5 × 30 and 2 × 150, it sold 750 and scrapped 879. Of rolls built so that a removal only just pays, 3 in 21,000 broke the rule with two orders, and 17 in 14,800 with three.

### Named gaps, for the owner to decide

Each works as README.md or NOTES.md says, but could hurt a user.
- **A flaw that touches a piece is recorded nowhere.** With an offcut at 0–1000 and a piece at 1000–2000, a SLUB at 900–1001 gets `already_cut`, and the tag still says that the offcut is clean. The ticket lets a flaw run on past its cut, and names no such refusal. The message doesn't tell the inspector to send the part outside the piece. This is NOTES.md's open question.
- **A mistaken flaw in waste or an offcut can't be taken back.** A HOLE typed as 70–703, for 700–703, puts 28 points on the tag and in the claim against the mill for good, since a rewind stops at the loose end.
- **An offcut's advice ignores the shortest offcut.** With that set to 500, a 50 m offcut, a HOLE found at 1900–1903 and an order for 30 m, it says to remove 0–1903. On the roll, those flawless 19 m would be set aside. Late flaws make this likelier than it was.
- **A rewind to the loose end can miscount a late flaw.** A SLUB at 150–400 that starts in waste at 0–200 has 12 points, and 4 after a rewind to 200. One at 990–1030 that starts in an offcut at 0–1000 has 4, and 8 once the roll is rewound to 1000 and its part is reported again. Rule 15 says that a flaw is in the claim once.
- **The advice can tie an order to a shade that has one piece.** For 3 m of shade B, then 30 m of A, and an order of 10 × 3 m in any one shade, it cuts the B. The 30 m that would have filled the order is kept.
- **Earlier waste can make the advice sell a much shorter piece.** After 50 m was removed by hand, it filled an order for one 30 m piece with a permitted 5 m one, with 29 m just behind a hole.
- **Rule 7 with four or more orders.** The roll in commit cf980fd still scraps 104 cm and sells 102.
- **Advice can time out.** On a 5 km roll with 2,000 reports and flaws, and 200 orders for pieces of 4.9 km, it got 504 after 30 s. Other callers weren't held up.

### What else I tried, and found right
- About 900 random runs of 70 steps against a separate model: reports, late flaws, rewinds, cuts, offcuts, tags, the paged list of offcuts, labels, claims and advice.
- Following the advice along about 4,600 rolls with up to eight orders, and the first plans of 1,600 rolls of up to 2 km. No cut was refused, and no stock or length worth setting aside was scrapped.
- Eight callers racing cuts and late flaws through six kills, and then repeating each flaw's idempotency key. Nothing was lost or doubled, and an order in one shade kept to it.
- A second server on the same data, and a data file cut short, are both refused at the start. Data behind a link opens. A new `OWNER_NAME` can dismiss the old owner for good.
- Strangers, each role's limits, 243 staff, Urdu names, markup in a buyer's name, misspelled fields, extreme numbers, reused keys and a fabric's 201st order.
- Four 5 km rolls with 1,999 offcuts each. Searching them all for an order took 0.2 s.

I didn't try data saved by older builds, or the 507 for an order's labels.

## 2027-01-09, of 60a0ea5

A second look at the same code, where the review above didn't look. I found one small bug, and none in what's recorded. The first two gaps below could cost the owner far more than that bug. The cases use the same defaults as above, and were run on the built server.

### Bugs

**1. Of two orders placed in the same millisecond, the later one can get the cloth.**
- Input: report 0–1000, clean, and end the roll there. From a script, place `PO-9` for one piece of 1000, wait for its 201, and then place `PO-10` with the same terms. Ask for the roll's advice.
- Right answer: cut for `PO-9`. NOTES.md says that between equal plans the older order is preferred.
- What it did: it advised the cut for `PO-10` in 389 of 500 tries, each with a fresh fabric and a prefix on its ids. In all of those, the two orders had the same `placed_at`. A clerk who types orders in won't see this, but an import could.

### Named gaps, for the owner to decide

Each follows from a rule in README.md or NOTES.md, but could hurt a user.
- **Any amount of flawless cloth is scrapped if it's 1 cm under the ticket's width, and no open order takes that width.** Report 0–9000 at 99 cm wide and 9000–10000 at 100, all clean, and end the roll. Order one piece of 1000 at least 95 wide, and one of 100. The first plan cuts the 10 m and removes nothing. Once that order is filled, the advice is to remove the other 80 m, just like the cloth that it sold, to reach the 1 m piece. Rule 7 doesn't cover this, since the cloth stops being sound when the order is filled. Judged by the orders that were open at the start, 30 of 6,000 generated rolls scrapped more than they sold, and all 30 had such cloth. With a shortest offcut, a clean narrow length is set aside.
- **A slub every 9 m lets the advice scrap 90 m of good cloth.** Report 0–9000 in shade B with a 3 cm SLUB at each of 900, 1800, … 8100, then 9000–19000 in A, clean, and end the roll. Order 10 × 1000 in shade A. The advice is to remove all of B, even with a shortest offcut of 1000. That cloth has 10 points per 100 square meters, half of what its ticket allows. Only unbroken lengths are protected, and cloth at that ticket's limit averages a point every 5 m.
- **A roll that reaches its limits can't be finished.** On a clean 1 km roll with an order for 2,200 × 45 cm, the last 100 m can never be cut, since there are 2,000 cuts. Two flaws that run for 1 km use all 2,000 flaws. The advice then asks for another report, which gets `roll_is_full` if it has a flaw. Ending the 1.2 km roll there gives the claim a false `short_length`.
- **The same missed flaw, sent twice without a key, counts twice.** A HOLE at 700–703 in an offcut then has 8 points on the tag and in the claim, with no warning and no way back. Two inspectors who find one hole would do this.
- **A printed label or tag gives only where a flaw starts.** A SLUB at 50–150 is printed as "SLUB at 0.50 m", so the reader can't tell a speck from a meter.
- **Advice times out sooner than README.md says.** It says that pieces have to be kilometers long. On a 1 km roll with 2,000 reports and flaws, and 200 orders that take short pieces, pieces of 500 to 700 m got 504, and pieces of 100 to 150 m took 12 s.

### What else I tried, and found right
- Data from four older builds (94c051e, e5523d7, cf980fd and 3fdc7c1), upgraded directly and through each in turn, with random work before and after. Rolls, labels, claims, sessions and idempotency keys were kept. The three builds from before offcuts refuse to start on today's data.
- A full disk, by a limit on file size, and full memory. Writes got 507, and after a restart just the accepted ones were there.
- 20,000 rolls with 40,000 offcuts, and an order filled with 10,000 pieces. Searching the shelf and listing the order's labels each took under 0.1 s, and a restart took 2 s.
- An order's labels with a million flaws got 200, and with six million, 507. With three million, on a busy machine, they got 500 and not README.md's 507. Each roll's could still be read. No real order has that many.
- Following the advice along about 17,000 rolls of 30 m to 1.2 km, with up to 60 orders, and with and without a shortest offcut. No cut was refused, no roll ended on a removal, and no two removals in a row scrapped a length worth keeping. Three rolls lost a wanted piece, as in bug 1 of the review above.
- Following it on about 5,000 ended rolls of 30 to 200 m, against the best plan, with up to three orders, no short pieces and no order for under-width cloth that the roll had. It fell short on 3.9%, and got 99.6% of the total worth. The worst were orders tied to a poor shade, as above.
- About 8,400 rolls with extreme lengths, widths and points, many at the 5 km limit. Each whole plan was accepted, and so were its offcuts' plans.
- Printed pages, odd queries and cursors, repeated fields, retries of a 116 KB reply, and restarts with an old `OWNER_PASSWORD` or with an inspector's name as `OWNER_NAME`. Neither restart gave anyone access.

I didn't try a clock that's set back, a retry after its key has expired, or restoring a backup.
