# Notes

## Open questions

- Does rule 15 mean a line, or all of an order's lines for one wine? The ticket plans "each line" in
  rank order, so that's what is built. If Ann's first line is for a 4500 ml case and her second for
  a 9000 ml one, a release of 9000 ml fills the first, and the rest may be bottled for someone
  behind.

## Rules that must always hold

1. Changing my bottle sizes never changes the volume that I ordered, or its price.
2. The merchant never sells me wine that its confirmed purchases of that wine and vintage don't
   cover.
3. If I ordered an unopened case, I never get loose bottles unless I've agreed to that myself.
4. No bottle is given to two customers, and nobody is given a bottle that never came. Nobody is
   assigned a bottle that has been recorded as broken, or a broken case as an unopened one, however
   late that's found.
5. Whether or not staff hold wine back, wine that could have filled my order in the size that I
   ordered never goes to someone ranked behind me.
6. All that I paid for is delivered, still owed or refunded. A refund is at the price that I paid,
   and is made once.
7. No other customer sees or changes my orders.
8. A paid order keeps every line that was paid for.
9. I never get a size that I didn't order unless I've accepted it myself, and what I'm given plus
   what's refunded comes to exactly the volume that I paid for.
10. Someone else's substitute never takes wine that could have filled my paid order in the size that
    I ordered.
11. A substitute that I could have taken never goes to someone ranked behind me.
12. Passing an order on never changes its wines, its volume or its price, or how much of a wine is
    sold.
13. Once an order has passed to me, all of its wine and any refund come to me, and its old owner
    can't see or change it.
14. No lot counts the same size from the same delivery note twice.
15. An instruction never plans wine for someone ranked behind me if it could have given me more of
    my order, whatever mix of sizes I chose.
16. Nobody but me changes my order's bottle sizes.

## Other rules

- Among equal priorities, whoever paid first is served in full before the next gets any.
- An instruction after the deadline is a request, and stays unconfirmed until the estate answers.
  It may withdraw the halves or magnums of someone ranked behind, if they haven't been shipped.
- An unpaid order doesn't expire, and holds its wine. Staff may cancel it.
- Staff are trusted with customers' tokens.
- A refund is due at settlement, and not as soon as a release is cut or a bottle breaks.
- Only a settlement gives substitutes. Instructions never plan on one, and an unpaid order keeps no
  wine back from one.
- A line's shortage is one volume, added up over its sizes. It takes as much as fits of each
  accepted size in the order listed, even where another order would fill more. So a line for cases
  that has agreed to loose bottles takes those of its first choice before a case of its second.
- A line may accept a size that it has, and more of that size than it ordered is then a substitute.
- A settlement lists its substitutes last, in rank order, and each line's in the order of its list.
- A settlement plan reserves nothing. Settling goes by the lists and agreements as they then stand.
- No size costs extra. A line's price follows its volume alone.
- Customers may learn some totals. Ids are in sequence, so they show how many orders, assignments
  and refunds there have been. Being refused an order shows how much of a wine is unsold. Neither
  says whose the others are.
- A wine whose estate has no deadline for its vintage stays open until its first delivery.
- Staff may move a deadline either way, and a later one reopens a wine that hasn't arrived.
- Deleting a wine's only delivery also reopens it, if its deadline hasn't passed.
- A payment is for the lines that the order has when it's recorded, and its reply shows their total.
- Priority is read when an instruction or an assignment is made, and not when the order was placed.
  A later payment, priority or agreement doesn't take back wine that has been assigned.
- Agreeing to loose bottles never costs a customer a case of the size that they ordered, if it's in
  stock when their turn comes. It can cost them a substitute case, since loose bottles of their own
  size come first. The agreement can be withdrawn until loose bottles have been assigned.
- With `hold_back=false`, a customer who has agreed to loose bottles may get them in place of a case
  that's still to come.
- `assign_first` goes by volume alone. So the assignment that it advises may give a customer loose
  bottles in place of a case, and may leave less for those ranked behind the first line that gains.
- Recording or deleting a breakage never changes an earlier assignment or refund.
- A delivery or a breakage is needed if the stock's cases or loose bottles would fall below zero
  without it. Deleting it then gets 409 `already_assigned`, even if only a breakage needs it.
- Delivery references are compared exactly, so "BL 1" and "bl 1" are two notes. Entries that an
  older build let share a lot stay, and count, until staff delete one.
- An estate's replacement for broken bottles is recorded as a new lot.
- A line's plan takes no account of those behind it. Of two equal volumes it gets the one with more
  magnums, even if the other would leave them more of the wine to come.
- Instructions assume that an estate packs as many full cases as it can.
- A refund or a substitute closes its line. It's owed nothing, nothing more is bottled for it, wine
  that turns up afterward doesn't go to it, and its accepted sizes can't change.
- A substitute is final, like any assignment. It leaves the stock, and stays sold in the cover.
- An order that has passed to me counts as one that I placed and paid for, in the sizes that it had.
  It ranks by my priority, and then by its original time of payment.
- Passing an order back doesn't restore its agreements or accepted sizes. Naming its present owner
  clears nothing.
- Once an order has left me, a retry of any write that I made before then gets 409 `already_done`,
  and isn't done again. Its first reply might have shown that order.
- An order has up to 100 lines, a line or a lot up to 1,000,000 bottles, and a case up to 48. A
  bottle costs up to 100,000 euros. Each count in a delivery or a breakage is up to 1,000,000.
