# Wine Sold Before Bottling

An HTTP service on Postgres for a merchant who sells wine while it's still in barrels. It matches
customers' advance orders to estates' deliveries, through changes of bottle size, short releases and
broken cases. It records payments and refunds, but moves no money, and sends nothing to estates.

1. **Buy.** Staff list a wine and vintage, and record the lots that they buy. Only confirmed lots
   cover sales, less any short release and any broken bottles.
2. **Sell.** Customers order standard bottles, in unopened cases or loose, at that day's price.
3. **Choose sizes.** A paid line's own customer can change it between halves, bottles and magnums,
   if the volume comes out exact and cases stay whole. Orders and changes end with the estate's
   deadline (midnight in Paris), or with the wine's first delivery if that's sooner.
4. **Instruct.** The service works out the halves and magnums to ask of the estate. After a short
   release, each line in rank order is planned the greatest volume that there's wine for, over all
   of its sizes. Between equal volumes, it gets the most magnums, and then the most bottles. Once
   wine has arrived, the service asks for what the stock lacks, from the wine that's still to come.
   An instruction's numbers are totals, which count what the estate has already shipped, whole or
   broken. Staff may be told to assign first (see below).
5. **Assign.** Arriving wine goes to paid lines in rank order: the lowest priority number first, and
   then whoever paid first. An order for cases gets loose bottles only if its customer has agreed.
   Cases are opened for those who take loose bottles. But while more wine is awaited and an order
   for cases is still short of them, only unopened cases are given out, and only as far as the first
   line that's waiting for loose bottles. Staff can choose not to hold wine back like that, which
   may open a case that a later delivery would have spared.
6. **Settle.** Once every lot has arrived, been cut or been dropped, staff settle the wine. First
   the sizes that were ordered are assigned. What's left then goes, in rank order, to lines that are
   still short and accept that size as a substitute. Any volume that's still missing becomes a refund
   at the line's original price, rounded up to a cent. A substitute or a refund closes its line.

**Assigning first.** A customer who has agreed to loose bottles still gets a sealed case if one is
in stock at their turn. So an awaited wine is listed as `assign_first` whenever assigning now with
`hold_back=false` would serve its paid lines better: of the volumes that they'd end with, the first
in rank order that differs is greater. `needed` is then what's needed after that assignment, and no
instruction can be sent until the status clears. The service doesn't assign by itself. If staff wait
until a sealed case is in stock, the customer who agreed gets it, and someone behind may go short.

**A delivery note** counts once on each lot, for each size. An entry's lots are the one that it's
entered on, and any that it takes wine from. One note may have an entry for each lot, so a repeat on
a separate lot can't be told from that, and is counted. Check a wine's deliveries before assigning.

Staff can **pass a paid order on** to another customer, until any of its lines has an assignment or
a refund. It keeps its sizes, prices and time of payment, and ranks by its new owner's priority. The
old owner's agreement to loose bottles and accepted sizes are cleared, so ask the new owner again.

## Running it

Build it with `stet build`, and start it on Postgres 14 or later. It creates its own tables, and
listens on 127.0.0.1:8080 unless `HOST` or `PORT` is set.

    export ADMIN_TOKEN=$(openssl rand -hex 16)
    DATABASE_URL=postgres://localhost/wine tmp/main

To try it on a development database instead, run `kit/bin/with-database tmp/main`. Then, with the
same `ADMIN_TOKEN`:

```sh
staff() { curl -s "127.0.0.1:8080$2" -X "$1" --json "$3" -H "Authorization: Bearer $ADMIN_TOKEN"; echo; }
ann() { curl -s "127.0.0.1:8080$2" -X "$1" --json "$3" -H "Authorization: Bearer $ANN"; echo; }

staff POST /accounts '{"name": "Ann", "role": "customer"}'
ANN=$(staff POST /accounts/2/token | cut -d '"' -f 4)
staff POST /estates '{"name": "Château Lune"}'
staff PUT /estates/1/deadlines/2026 '{"last_day": "2099-03-31"}'
staff POST /wines '{"estate_id": 1, "name": "Lune", "vintage": 2026, "bottle_price_cents": 5000}'
staff POST /wines/1/purchases '{"reference": "first tranche", "bottles": 12}'
staff POST /purchases/1/confirmation

ann POST /orders '{"lines": [{"wine_id": 1, "bottles": 12, "packing": "cases"}]}'
staff POST /orders/1/payment
ann POST /lines/1/size-changes '{"from": "bottle", "to": "magnum", "count": 12}'
staff POST /wines/1/instructions
staff POST /instructions/1/confirmation

staff POST /purchases/1/deliveries '{"reference": "BL 1", "size": "magnum", "broken_cases": 1, "broken_bottles": 1}'
ann PUT /lines/1/loose-agreement '{"agrees": true}'
staff POST /wines/1/settlement  # Ann gets five loose magnums, and 100.00 back.
```

## Routes

Volumes are in millilitres, and money is in euro cents. A list takes `limit` and `after`, which is
the last page's `next`. A refusal has an `error`, and a 409 has a `code` too. Send an
`Idempotency-Key` header to make a write safe to retry.

| For customers, on their own rows, and for staff | |
|-|-|
| `GET /estates`, `/wines`, `/wines/:id` | What's on offer, with prices and deadlines |
| `POST /orders` | Customers only. `lines` of `wine_id`, `bottles` and `packing` (`cases` or `loose`) |
| `GET /orders`, `/orders/:id`, `/lines/:id` | A line shows what's ordered, assigned, owed, substituted and refunded. `assigned` counts substitutes, by their real size |
| `DELETE /orders/:id` | Cancels an unpaid order |
| `DELETE /lines/:id` | Drops a line of an unpaid order, at any date. The others keep their prices, and dropping the last cancels the order |
| `POST /lines/:id/size-changes` | Customers only. Turns `count` bottles `from` one size `to` another: `half`, `bottle` or `magnum` |
| `PUT /lines/:id/loose-agreement` | Customers only. `agrees` |
| `PUT /lines/:id/accepted-sizes` | Customers only. `sizes` that they'd take in place of a refund, in order of preference, or `[]`. It's 409 `settled` once the line has a refund or a substitute |
| `GET /owed/lines?wine_id=`, `/owed/wines` | **The wine still owed** |
| `GET /assignments?wine_id=` | The cases and bottles that were assigned, and whether each is a `substitute` |
| `GET /refunds?status=due&wine_id=` | **The refunds due,** or those that are `paid`. Either filter may be left out |

| For staff only | |
|-|-|
| `GET`, `POST /accounts` | `name` and `role` (`customer` or `staff`) |
| `POST /accounts/:id/token` | Makes a token, and ends the last one. Account 1 has only `ADMIN_TOKEN` |
| `PUT /accounts/:id/priority` | `priority`, from 1 to 1000. It starts at 100 |
| `POST /estates` | `name` |
| `PUT /estates/:id/deadlines/:vintage` | `last_day` |
| `POST /wines` | `estate_id`, `name`, `vintage`, `bottle_price_cents` and `per_case`, which defaults to `{"half": 24, "bottle": 12, "magnum": 6}` |
| `PUT /wines/:id/price` | `bottle_price_cents`, for later orders |
| `GET`, `POST /wines/:id/purchases` | `reference` and `bottles` |
| `POST /purchases/:id/confirmation`, `DELETE /purchases/:id` | Confirms a lot, or drops an unconfirmed one |
| `PUT /purchases/:id/release` | `released_ml`, the total that the estate will ship |
| `GET /wines/:id/cover` | What's covered, sold, unsold and short |
| `POST /orders/:id/payment` | Refused if the wine's paid orders would no longer be covered |
| `PUT /orders/:id/customer` | `customer_id`. Passes the order on, whatever the date or the cover. It's 409 `not_a_customer`, `unpaid` or `already_assigned`, in that order. Naming a paid order's present owner changes nothing |
| `GET /instructions/unconfirmed` | **The instructions still unconfirmed,** for wines that are awaited: `assign_first`, or else `to_send` or `awaiting_estate` |
| `POST /wines/:id/instructions`, `/instructions/:id/confirmation` | Records what's asked of the estate, and its answer. Sending is 409 `assign_first` while the wine has that status |
| `POST /purchases/:id/deliveries` | `reference`, `size`, `sealed_cases`, `broken_cases`, `loose_bottles` and `broken_bottles`. If it holds more than is left of the lot, `rest_from` lists the lots to draw on next. It's 409 `reference_taken` if it shares a lot with an entry of the same reference and size |
| `GET /wines/:id/deliveries`, `DELETE /deliveries/:id` | A wrong entry can be deleted unless assignments or breakages need its wine |
| `POST /wines/:id/breakages` | What's found broken in the unassigned stock: `size`, `broken_cases` and `broken_bottles`. The cases' bottles become loose, and the broken ones then leave the loose stock. It counts as breakage on arrival does |
| `GET /wines/:id/breakages`, `DELETE /breakages/:id` | A wrong entry can be deleted unless assignments or other breakages need its wine |
| `GET /wines/:id/stock` | What has arrived, is whole and isn't assigned |
| `GET /wines/:id/assignment-plan` | Who'd get what, and who'd go short. Use it to ask them about loose bottles |
| `GET /wines/:id/settlement-plan` | The `assignments` and `refunds` that settling now would make, and the `stock_left`. It saves nothing. Use it to ask about other sizes |
| `POST /wines/:id/assignments`, `/wines/:id/settlement` | Assigns the stock. Settling also gives substitutes, and refunds the rest. Both are final |
| `?hold_back=false`, on an assignment or its plan | Shares the stock as if no more wine were awaited. Nothing is refunded, and whoever is short is still owed. The only other value is `true`, the default |
| `POST /refunds/:id/payment` | Marks a refund as paid, once |

## What's proved, checked and tested

**Proved,** of the calculations. The code around them is only tested: it adds up the totals, ranks
the lines, turns the answers into instructions, assignments and refunds, and saves those. The rules
on bottling, assigning and settling protect only paid lines that are still open. Once a line has a
refund or a substitute, wine that turns up later may go to someone ranked behind it.
- **Changing sizes** keeps the exact volume, and keeps cases whole. The calculation refuses no change
  between two sizes that does both, if the line has the bottles.
- **Selling.** An order's line is saved only after a check of its wine's cover, in the same
  transaction. A payment is recorded only if each of its wines passes a check too. A check passes
  exactly when what's released, less what broke, covers the total sold or paid for.
- **Bottling** is never planned for more wine than is still to come. Lines are planned in rank
  order, and no other mix of a line's sizes would give it more of what those ahead leave, in stock
  and to come. Of equal volumes, it's planned the most magnums, and then the most bottles. No more
  is bottled for a line than it lacks. That assigning then keeps to the plan is only tested.
  - What remains is counted as if nothing were assigned before the last delivery. A customer who
    ordered cases and agreed to loose bottles then takes the next case, even if loose bottles in
    stock would fill their order. That staff are told to assign first, where that serves the lines
    better, is only tested.
- **Assigning** gives nobody more than they're owed, no wine that isn't in stock, and no loose bottle
  for an order for cases without agreement. It opens no more cases than the loose bottles call for.
- **Rank.** Assigning leaves nobody short while wine of their size that they could use goes to
  someone ranked behind. That holds over any number of assignments, with or without holding back,
  going by the ranking and the agreements as they stood each time.
- **Holding back.** Assigning leaves no wine in stock that someone who's short could use, unless it's
  held back. That only happens while more is awaited and some order is short of cases. Even then,
  orders get their cases as far as the first that needs loose bottles.
- **Settling** gives a line no size that it hasn't ordered or accepted, no loose bottle for an order
  for cases without agreement, and no wine that isn't in stock. What it gives and refunds comes to
  exactly the volume that the line was owed, and the stock loses just what's given. Nobody is
  refunded while wine that they could have had stays in stock.
  - Settling hands out the ordered sizes by the same calculation as assigning. But that it keeps to
    rank in doing so, and opens no more cases than it needs, is only tested.
- **A substitute** never takes wine that could have filled a line in the size that it ordered. Nor
  does it go to someone ranked behind a customer who could have taken it in place of a refund. That
  accepted sizes are taken in the order listed, and in unopened cases first, is only tested.
- **A refund** is the price of the missing volume, rounded up by less than a cent, and never more than
  the line cost. The database checks that it uses the line's original price.
- **Passing an order on** writes only after reading that the order is paid, that none of its lines has
  been assigned wine or refunded, and that the new owner is another customer. What it then writes,
  and that it refuses no other order, are only tested.

**Checked by the database at each commit,** whichever route made the change:
- A line's sizes add up to its volume, and its volume and price never change. A paid order is kept,
  with just the lines that were paid for. No order is left without a line.
- Only a paid order changes hands, only to a customer, and only while it has no assignment or
  refund. It keeps its times and all of its lines, and they carry no agreement or accepted size
  across. An assignment or a refund always belongs to its order's owner.
- A sale is covered when it's placed, and again when it's paid. A confirmed lot can be cut short,
  but can't be deleted, unconfirmed or moved to another wine.
- Loose bottles were agreed to, and an assigned case is of the wine's own size, which never changes.
- A delivery's whole bottles and volumes follow from what staff counted, and all of it comes from
  confirmed lots that held that much. A new entry shares no lot with another of the same reference
  and size.
- No more of a size is assigned than was ordered, apart from substitutes, and each of those is of a
  size that its line accepts. Once a line has a substitute, its wine and any refund come to exactly
  its volume, so it can't be given more later.
- No more cases or loose bottles are assigned, or found broken, than the stock holds. So no bottle
  that's recorded as broken is assigned, and no broken case is assigned as an unopened one.
- Assignments and refunds are only for paid orders, and are never deleted. An assignment never
  changes. A line has at most one refund, for exactly what it didn't get, and it's marked paid once.

The database doesn't check the ranking, or who changed a size, accepted one or recorded an
agreement.

**Only tested:**
- A whole campaign, against a model that moves one bottle at a time. It has several lots, prices and
  case sizes, bottling instructions, and payments, priorities, agreements, accepted sizes, changes
  of owner and breakages between deliveries. Its orders have one line each, and it has no deadlines,
  which have tests of their own.
- Against the same model: short releases of mixed sizes, broken cases when the rest is scarce, and
  notes that are entered again.
- That settling does just what its plan showed, if nothing has changed in between.
- That a breakage that's found later has the same effects as it would have had on arrival.
- That dropping an order's uncovered lines frees their wine, and lets the rest be paid for at its
  original prices.
- That assigning after each delivery gives everyone what waiting for the last would have, if the
  orders and their ranking stay the same, wine is held back and no breakage is found later.
- That following the list of unconfirmed instructions serves customers at least as well as assigning
  at once with `hold_back=false`, going by the first in rank order for whom they differ.
- That `hold_back=false` shares the stock as if no more wine were awaited, and refunds nothing.
- Who may see and do what, and that no reply depends on another customer's orders, apart from the
  totals that NOTES.md lists and the wine that they take in a shortage. Staff hand out tokens, so
  they're trusted not to use a customer's.
- That nobody but a line's own customer changes its sizes.
- That an order's old owner can't see or change it, even by retrying an earlier write.
- Reports, retries, crashes and races. The races include a withdrawn agreement or a breakage against
  an assignment, a payment against a short release or a dropped line, a size change against the
  first delivery, a change of accepted sizes against a settlement, passing an order on against a
  settlement or its old owner's changes, and two entries of one delivery note.
