# Notes

There are no open questions. README.md explains the terms that are used here.

## Rules that must always hold

Comments in the code cite these by number.

1. Nobody but me changes my order's bottle sizes, and a change never alters the volume that I
   ordered, or its price.
2. The merchant never sells me wine that its confirmed purchases of that wine and vintage don't
   cover.
3. If I ordered an unopened case, I never get loose bottles unless I've agreed to that myself.
4. No bottle is given to two customers, and nobody is given a bottle that never came. Nobody is
   assigned a bottle that has been recorded as broken, or a broken case as an unopened one, however
   late that's found.
5. Wine that could have filled my paid order in the size that I ordered never goes to someone ranked
   behind me, whether or not staff hold wine back. Nor does it go to anyone else as a substitute.
6. What I'm given, still owed and refunded comes to exactly the volume that I paid for. I'm never
   given a size that I didn't order unless I've accepted it myself. A refund is at the price that I
   paid, and is made once.
7. No other customer sees or changes my orders. Once an order has passed to me, that includes its
   old owner, and all of its wine and any refund come to me.
8. A paid order keeps every line that was paid for. Passing it on never changes its wines, its
   volume or its price, or how much of a wine is sold.
9. A substitute that I could have taken never goes to someone ranked behind me.
10. No lot counts the same size from the same delivery note twice.
11. An instruction never plans wine for a line ranked behind mine if it could have given my line
    more, whatever mix of sizes I chose. Two lines of one wine are planned one after the other, even
    in one order.

## Other rules

### Orders

- An order has up to 100 lines, a line or a lot up to 1,000,000 bottles, and a case up to 48. A
  bottle costs up to 100,000 euros. Each count in a delivery or a breakage is up to 1,000,000.
- An unpaid order holds its wine until it's canceled, however long that takes.
- A payment is for the lines that the order has when it's recorded, and its reply shows their total.
- A wine with no deadline stays open until its first delivery. A closed wine reopens once it has no
  delivery and no deadline that has passed, as when staff delete the one or move the other. They may
  move a deadline either way.
- Customers may learn some totals. Ids are in sequence, so they show how many orders, assignments
  and refunds there have been. Being refused an order shows how much of a wine is unsold. Neither
  says whose the others are.
- Passing an order back doesn't restore its agreements or accepted sizes.
- Once an order has left me, a retry of any write that I made before then gets 409 `already_done`,
  and isn't done again. Its first reply might have shown that order.

### Instructions

- An instruction after the deadline is a request, and stays unconfirmed until the estate answers.
  It may withdraw the halves or magnums of someone ranked behind, if they haven't been shipped.
- Instructions assume that an estate packs as many full cases as it can, and never plan on a
  substitute.
- A line's plan takes no account of those behind it. Of two equal volumes it gets the one with more
  magnums, even if the other would leave them more of the wine to come.
- `assign_first` goes by volume alone. So the assignment that it advises may leave less for those
  ranked behind the first line that gains.

### Deliveries

- Delivery references are compared exactly, so "BL 1" and "bl 1" are two notes. Entries that an
  older build let share a lot both count, until staff delete one.
- A delivery or a breakage is needed if the stock's cases or loose bottles would fall below zero
  without it. Deleting it then gets 409 `already_assigned`, even if only a breakage needs it.
- An estate's replacement for broken bottles is recorded as a new lot.

### Assigning and settling

- Priority is read when an instruction or an assignment is made, and not when the order was placed.
- An agreement to loose bottles can be withdrawn until loose bottles have been assigned.
- With `hold_back=false`, even where `assign_first` advises it, a customer who has agreed to loose
  bottles may get them in place of a case that's still to come.
- A line's shortage is one volume, added up over its sizes. It takes as much as fits of each
  accepted size in the order listed, even where another order would fill more.
- Agreeing to loose bottles can cost a customer a substitute case. Loose bottles of their own size
  come first, and those of their first choice come before a case of their second.
- A line may accept a size that it has, and more of that size than it ordered is then a substitute.
- An unpaid order keeps no wine back from a substitute, and a substitute stays sold in the cover.
- A settlement lists its substitutes last, in rank order, and each line's in the order of its list.
- A settlement plan reserves nothing. Settling goes by the lists and agreements as they then stand.
