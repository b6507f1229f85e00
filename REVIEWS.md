# Reviews

## 2027-01-09, of a5121de

One bug, in bottling instructions. Everything here was seen on the running server.

**Tried, and found nothing wrong:** odd names, dates, ids and cursors; strangers, replaced tokens,
and an old owner's retries, also racing the pass; 300 random campaigns with orders of several lines,
half of them from six callers at once, with every line's wine and refund added up; 64 customers
rushing one wine; a refund marked paid by eight callers; a kill during a settlement, then a restart
and a retry; and a wine of 12,000 lines, which settles in 3 s.

### Bug: one customer's agreement to loose bottles withdraws another's magnums, with no wine lost

Input, with the default case sizes and 5000 cents a bottle:
1. Confirm a lot of 24. Ann and then Bo each pay for a case, and change it to 6 magnums.
2. Send and confirm the instruction, which is for 12 magnums.
3. Deliver `{"reference": "BL 1", "size": "magnum", "broken_cases": 1}`. All six magnums are whole,
   9000 ml is still to come, and the cover shows no shortfall.
4. Ann agrees to loose bottles. Get `/instructions/unconfirmed`.

**Right answer:** 12 magnums still, as it was before Ann agreed. The six in stock fill her order, and
the case to come fills Bo's. README.md's step 4 leaves magnums out only after a short release, and
its list of what's proved said that a line is left short only if the stock and the wine to come,
less what those ahead need, are too little.

**What it did:** the wine became `to_send`, with 6 magnums needed, which withdraws the confirmed
case. I sent that, delivered the rest as a case of standard bottles, and settled. Ann got the six
loose magnums, Bo was refunded 60000, and a case that nobody ordered stayed in stock. So Bo's loss
gained Ann nothing.

**With a third customer,** the lot is 36, and Cy pays last for a case of standard bottles. After
step 4 it asks for 18 magnums, though 12 were sold and none broke. Following that, Cy was refunded
60000, and six magnums stayed in stock.

In both, assigning with `hold_back=false` straight after step 4 brings it back to 12 magnums, and
everyone is served. Nothing tells staff to do that. Plain assigning gives out nothing then. If they
just leave the first instruction standing in the first example, Ann gets the new case, and Bo is
still refunded.

### For the owner to decide

These follow README.md or NOTES.md, but could hurt a customer.

- **Passing an order on can turn its wine into a refund.** Ann had agreed to loose bottles, her case
  came broken, and the plan gave her all 12. Her order passed to Bo, which cleared the agreement.
  Settling refunded him 60000 for good, and gave him none. This is the open question in NOTES.md.
- **A pass can undo a confirmed instruction after the deadline.** A lot of 24 was cut to 12, and
  Ann's magnums were confirmed. Bo's case of bottles then passed to a customer of priority 1, and the
  instruction became 0 magnums. When the magnums came anyway, Ann got them.
- **A refund loses a customer their place.** A lot was cut to 0 and settled, which refunded a customer
  of priority 1. The estate then released a case after all. It went to a customer of priority 100
  who paid after that settlement.
- **One unpaid order can hold a whole wine.** A customer ordered all 1,200 bottles and didn't pay.
  The next customer's single bottle got 409 `not_covered`. It stays so until someone cancels.
- **A payment doesn't name its amount.** Ann dropped a line of a 120000 order just before staff
  recorded its payment. It was recorded for 60000, and only the reply's total shows that.
- **Staff can change a customer's sizes without their word.** Ann's bottles became halves on a staff
  token, although rule 9 promises her no size that she didn't order or accept.
- **A case that's found broken once it's assigned can't be recorded.** It gets 409 `not_in_stock`, so
  its customer gets no replacement or refund here.

## 2027-01-09, of 3885c21

A second look at the same code. It found one more bug, also in bottling instructions. Everything
here was seen on the running server.

**Tried, and found nothing else wrong:**
- 1,500 random campaigns with eight sets of case sizes, in which the estate followed each
  instruction, in part deliveries. In the 1,166 with no broken case, each customer's wine was
  compared with the most that their rank allowed. 16 fell short, in the way of the bug below.
- A shop of 400 wines, 2,000 customers and 80,000 lines. The slowest report was the unconfirmed
  instructions, at 4 s. Wines of up to 8,000 lines settled within a second while others sold.
- Upgrading a database in mid-campaign from b8ffc91, through 3ea0954, and retrying across an upgrade.
- 3,000 writes with keyed retries while the database's connections kept being cut. Each counted once.
- A deadline's last day and the day after, two vintages of one wine, a delivery drawn from four lots,
  an old instruction confirmed late, and misspelled or repeated fields.

### Bug: a short release drops the first customer's halves, although it would fill them exactly

Input, at 5000 cents a bottle, with `per_case` of `{"half": 24, "bottle": 6, "magnum": 3}`:
1. Confirm a lot of 24. Ann has priority 1, and Bo has 200.
2. Ann pays for 18 bottles in cases, and changes 12 of them to 24 halves. Bo pays for a case of 6,
   and changes it to 3 magnums.
3. Send and confirm the instruction, which is for 24 halves and 3 magnums.
4. Cut the lot to 9000 ml, and get `/instructions/unconfirmed`.

**Right answer:** 24 halves and no magnums. Ann ranks first, and the whole release fills her case of
halves. README.md's step 4 leaves out the halves and magnums "of the customers who rank last", and
by rule 5, wine that could have filled her order doesn't go to someone behind her. That is the
answer if she orders only the halves, so ordering 6 more bottles halves what she gets.

**What it did:** it asked for no halves and 3 magnums. I sent that, delivered the magnums and a case
of 6 bottles, and settled. Bo was served in full. Ann got 6 bottles, and was refunded 60000.

**Without Bo's order,** it still withdraws her halves. Two cases of 6 bottles then came. Ann got one
and was refunded 60000, where 30000 would have done, and the other stayed in stock.

### For the owner to decide

- **A delivery note can be recorded twice, under two of its lots.** With lots of 12 and 36, "BL 1"
  for two cases was entered on the first, with the second in `rest_from`. Entering it again there got
  409 `reference_taken`, but on the second lot it got 201. Four cases were assigned for good, though
  two had come, and nobody showed as owed. The extra entry then couldn't be deleted, and the real
  second delivery got 409 `more_than_released`. One note may fairly have an entry for each lot.
- **A rush on some wines can stop others being settled.** While 32 callers ordered and paid for other
  wines without a pause, 14 of 20 settlements of 200 lines got 503. With 8 callers one did, and with
  2 none did. Nothing is left half done, but staff have to try again.
- **A payment is taken for an order that the stock can't fill.** Bo's unpaid order was for a case of
  bottles. All of the wine had come, and was settled, and a case of magnums was left. His payment
  got 200, since cover counts only volume, and the next settlement refunded all of it.
- **A filter that a route doesn't have is ignored.** `/refunds?status=due&wine_id=…` lists every
  wine's refunds, although `/assignments` and `/owed/lines` take `wine_id`.
