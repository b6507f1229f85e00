# Wine Sold Before Bottling

This is an HTTP service for a merchant who sells wine while it's still in barrels. Customers pay
years before their wine arrives. In the meantime they may choose other bottle sizes, the estate may
ship less than it promised, and cases may break. The service keeps track of what each customer is
owed, decides who gets the wine that does arrive, and works out the refunds for the rest.

It keeps its data in Postgres. It records payments and refunds, but it moves no money, and it sends
nothing to the estates.

## How a campaign works

A campaign takes one vintage of one wine from its purchase to its refunds.

1. **Buy.** Staff list the wine, and record each *lot*, which is one purchase of it from the estate.
   A lot's *release* is the volume that the estate will ship. That's the whole lot, unless the
   estate cuts it short. The wine's *cover* is the volume that the merchant can sell: the releases
   of its confirmed lots, less any bottles that broke.
2. **Sell.** A customer places an order of one or more *lines*. Each line is for some standard
   bottles of one wine, in unopened cases or loose, at that day's price. An order is refused if the
   cover is too small for it, and so is its payment. Paid lines are always served by *rank*. The
   customer with the lowest priority number comes first, and among equals, whoever paid first is
   served in full before the next.
3. **Choose sizes.** A paid line's own customer can change it between halves, bottles and magnums,
   if the volume comes out exact and cases stay whole. Orders and changes end with the estate's
   deadline, at midnight in Paris, or with the wine's first delivery if that's sooner.
4. **Instruct.** An instruction tells the estate how many halves and magnums to fill in all,
   counting any that it has already shipped, whole or broken. The service asks for what the stock
   lacks, from the wine that's still to come. If that's too little, each line in rank order is
   planned the greatest volume that there's wine for, over all of its sizes. Between equal volumes,
   it gets the most magnums, and then the most bottles. Staff may be told to assign first, as
   explained below.
5. **Receive.** Staff enter each delivery note on a lot, one size at a time. The whole bottles of a
   broken case become loose stock. Staff can also record what they find broken in the stock later.
6. **Assign.** Staff give the stock to paid lines in rank order, and that's final. An order for
   cases gets loose bottles only if its customer has agreed, and even then it gets any unopened case
   that's in stock at its turn. Cases are opened for those who take loose bottles. But while more
   wine is awaited and some order is short of cases, wine is *held back*: only unopened cases are
   given out, and only as far as the first line that's waiting for loose bottles. Staff can choose
   not to hold back, which may open a case that a later delivery would have spared.
7. **Settle.** Once every lot has arrived, been cut or been dropped, staff settle the wine. First
   the sizes that were ordered are assigned. What's left then goes, in rank order, to lines that are
   still short and whose customers accept that size as a *substitute*. Only now does any volume
   that's still missing become a refund, at the line's original price, rounded up to a cent. A
   substitute or a refund closes its line, which is then owed nothing.

**Assigning first.** A customer who has agreed to loose bottles may take an arriving case that
someone else needs, though loose bottles in stock would have filled their order. So an awaited wine
is listed as `assign_first` whenever assigning now, with `hold_back=false`, would serve its lines
better. Better means more wine for the first line in rank order whose volume would differ. The
list's `needed` then shows what's needed after that assignment, and no instruction can be sent until
the status clears.

**Passing an order on.** Staff can pass a paid order to another customer, until any of its lines has
an assignment or a refund. It becomes the new owner's order, with the same sizes, prices and time of
payment, and ranks by their priority. The old owner's agreement to loose bottles and accepted sizes
are cleared, so ask the new owner again.

## Running a campaign

You need Stet, Postgres 14 or later, and curl 7.82 or later. From the project's top, these commands
build the service and start it on a development database, which it keeps in data/.

```sh
stet build
export ADMIN_TOKEN=$(openssl rand -hex 16)
kit/bin/with-database tmp/main &
```

Run the rest in the same shell. It uses the ids that a new database gives, so it works once.

```sh
url=http://127.0.0.1:${PORT:-8080}
until curl -sf "$url/healthz" > /dev/null; do sleep 1; done
call() { curl -s "$url$3" -X "$2" --json "${4:-}" -H "Authorization: Bearer $1"; echo; }
staff() { call "$ADMIN_TOKEN" "$@"; }

# Staff give Ann an account, and buy a lot of twelve bottles.
staff POST /accounts '{"name": "Ann", "role": "customer"}'
ann_token=$(staff POST /accounts/2/token | cut -d '"' -f 4)
ann() { call "$ann_token" "$@"; }
staff POST /estates '{"name": "Château Lune"}'
staff PUT /estates/1/deadlines/2026 '{"last_day": "2099-03-31"}'
staff POST /wines '{"estate_id": 1, "name": "Lune", "vintage": 2026, "bottle_price_cents": 5000}'
staff POST /wines/1/purchases '{"reference": "first tranche", "bottles": 12}'
staff POST /purchases/1/confirmation

# Ann pays for a case and changes it to six magnums, which the estate agrees to fill.
ann POST /orders '{"lines": [{"wine_id": 1, "bottles": 12, "packing": "cases"}]}'
staff POST /orders/1/payment
ann POST /lines/1/size-changes '{"from": "bottle", "to": "magnum", "count": 12}'
staff POST /wines/1/instructions
staff POST /instructions/1/confirmation

# The case arrives with one magnum broken, and Ann agrees to take the rest loose.
staff POST /purchases/1/deliveries \
  '{"reference": "BL 1", "size": "magnum", "broken_cases": 1, "broken_bottles": 1}'
ann PUT /lines/1/loose-agreement '{"agrees": true}'

# Settling gives her five magnums and a refund of 10000 cents, which staff then mark as paid.
staff POST /wines/1/settlement
staff POST /refunds/1/payment
```

Stop the service with `kill $!`. To use a database of your own, set `DATABASE_URL`, such as
`postgres://localhost/wine`, and run `tmp/main` by itself. It creates its own tables, and listens on
127.0.0.1:8080 unless `HOST` or `PORT` is set.

## Limits

- **Lines are planned one at a time.** Two lines of one wine are planned one after the other, even
  in one order. A short release may fill the first, and the rest be bottled for someone behind,
  where filling only the second would have given that customer more.
- **The service doesn't assign by itself.** If staff leave an `assign_first` until an unopened case
  is in stock, the customer who agreed to loose bottles gets it, and someone behind may go short.
- **A delivery note can be counted twice, on separate lots.** A note counts once on each lot, for
  each size. An entry's lots are the one that it's entered on, and any that it takes wine from. One
  note may have an entry for each lot, so a repeat on a separate lot can't be told from that. Check
  a wine's deliveries before assigning.
- **Only paid lines that are still open have a rank.** Once a line has a refund or a substitute,
  wine that turns up later may go to someone who ranked behind it.
- **A settlement can get 503 during a rush of orders,** even if those are for other wines. Nothing
  is left half done, so it's safe to try again.
- **Staff are trusted.** They hand out the tokens, so nothing stops them using a customer's.

NOTES.md has the finer rules, and the largest numbers that a request may have.

## Routes

Volumes are in millilitres, and money is in euro cents. A list takes `limit` and `after`, which is
the last page's `next`. A refusal has an `error`, and a 409 has a `code` too. Send an
`Idempotency-Key` header to make a write safe to retry.

| For customers, on their own rows, and for staff | |
|-|-|
| `GET /estates`, `/wines`, `/wines/:id` | What's on offer, with prices and deadlines |
| `POST /orders` | Customers only. `lines` of `wine_id`, `bottles` and `packing` (`cases` or `loose`) |
| `GET /orders`, `/orders/:id`, `/lines/:id` | A line shows what's ordered, assigned, owed, substituted and refunded. `assigned` counts substitutes, by their real size |
| `DELETE /orders/:id` | Cancels an unpaid order |
| `DELETE /lines/:id` | Drops a line of an unpaid order, at any date. The others keep their prices, and dropping the last cancels the order |
| `POST /lines/:id/size-changes` | Customers only. Turns `count` bottles `from` one size `to` another: `half`, `bottle` or `magnum` |
| `PUT /lines/:id/loose-agreement` | Customers only. `agrees` |
| `PUT /lines/:id/accepted-sizes` | Customers only. `sizes` that they'd take in place of a refund, in order of preference, or `[]`. It's 409 `settled` once the line has a refund or a substitute |
| `GET /owed/lines?wine_id=`, `/owed/wines` | **The wine still owed** |
| `GET /assignments?wine_id=` | The cases and bottles that were assigned, and whether each is a `substitute` |
| `GET /refunds?status=due&wine_id=` | **The refunds due,** or those that are `paid`. Either filter may be left out |

| For staff only | |
|-|-|
| `GET`, `POST /accounts` | `name` and `role` (`customer` or `staff`) |
| `POST /accounts/:id/token` | Makes a token, and ends the last one. Account 1 has only `ADMIN_TOKEN` |
| `PUT /accounts/:id/priority` | `priority`, from 1 to 1000. It starts at 100 |
| `POST /estates` | `name` |
| `PUT /estates/:id/deadlines/:vintage` | `last_day` |
| `POST /wines` | `estate_id`, `name`, `vintage`, `bottle_price_cents` and `per_case`, which defaults to `{"half": 24, "bottle": 12, "magnum": 6}` |
| `PUT /wines/:id/price` | `bottle_price_cents`, for later orders |
| `GET`, `POST /wines/:id/purchases` | `reference` and `bottles` |
| `POST /purchases/:id/confirmation`, `DELETE /purchases/:id` | Confirms a lot, or drops an unconfirmed one |
| `PUT /purchases/:id/release` | `released_ml`, the total that the estate will ship |
| `GET /wines/:id/cover` | What's covered, sold, unsold and short |
| `POST /orders/:id/payment` | Refused if the wine's paid orders would no longer be covered |
| `PUT /orders/:id/customer` | `customer_id`. Passes the order on, whatever the date or the cover. It's 409 `not_a_customer`, `unpaid` or `already_assigned`, in that order. Naming a paid order's present owner changes nothing |
| `GET /instructions/unconfirmed` | **The instructions still unconfirmed,** for wines that are awaited: `assign_first`, or else `to_send` or `awaiting_estate` |
| `POST /wines/:id/instructions`, `/instructions/:id/confirmation` | Records what's asked of the estate, and its answer. Sending is 409 `assign_first` while the wine has that status |
| `POST /purchases/:id/deliveries` | `reference`, `size`, `sealed_cases`, `broken_cases`, `loose_bottles` and `broken_bottles`. If it holds more than is left of the lot, `rest_from` lists the lots to draw on next. It's 409 `reference_taken` if it shares a lot with an entry of the same reference and size |
| `GET /wines/:id/deliveries`, `DELETE /deliveries/:id` | A wrong entry can be deleted unless assignments or breakages need its wine |
| `POST /wines/:id/breakages` | What's found broken in the unassigned stock: `size`, `broken_cases` and `broken_bottles`. The cases' bottles become loose, and the broken ones then leave the loose stock. It counts as breakage on arrival does |
| `GET /wines/:id/breakages`, `DELETE /breakages/:id` | A wrong entry can be deleted unless assignments or other breakages need its wine |
| `GET /wines/:id/stock` | What has arrived, is whole and isn't assigned |
| `GET /wines/:id/assignment-plan` | Who'd get what, and who'd go short. Use it to ask them about loose bottles |
| `GET /wines/:id/settlement-plan` | The `assignments` and `refunds` that settling now would make, and the `stock_left`. It saves nothing. Use it to ask about other sizes |
| `POST /wines/:id/assignments`, `/wines/:id/settlement` | Assigns the stock. Settling also gives substitutes, and refunds the rest. Both are final |
| `?hold_back=false`, on an assignment or its plan | Shares the stock as if no more wine were awaited. Nothing is refunded, and whoever is short is still owed. The only other value is `true`, the default |
| `POST /refunds/:id/payment` | Marks a refund as paid, once |

## What is proved

The proofs are about the calculations, and those on assigning take one size at a time. The code that
feeds the calculations and saves their answers is only tested.

- **A size change** keeps the exact volume, and keeps cases whole. The calculation allows any change
  between two sizes that does both, if the line has the bottles.
- **A line is saved** only after a check of its wine's cover, in the same transaction, and a payment
  only if each of its wines passes a check too. A check passes exactly when the cover is at least
  the total sold, or the total paid for.
- **Bottling** is never planned for more wine than is still to come, or for more than a line lacks.
  Each line gets the best mix, as in step 4, of what those ahead leave in stock and to come. This
  counts the wine as if none were assigned before the last delivery.
- **Assigning** gives nobody more than they're owed, and opens no more cases than it needs to.
- **Assigning keeps to rank.** Nobody goes short while wine of their size that they could use goes
  to someone behind. That holds over any number of assignments, going by the ranks and agreements
  as they stood each time.
- **Assigning leaves no wine in stock** that someone who's short could use, unless it's held back as
  in step 6.
- **Neither assigning nor settling** gives out wine that isn't in stock, a size that wasn't ordered
  or accepted, or loose bottles for an order for cases without agreement.
- **Settling** gives and refunds exactly the volume that each line was owed, and the stock loses
  just what's given. Nobody is refunded while wine that they could have had stays in stock.
- **A substitute** never takes wine that could have filled a line in the size that it ordered, and
  never goes to someone behind a customer who could have taken it in place of a refund.
- **A refund** is the price of the missing volume, rounded up by less than a cent, and is never more
  than the line cost.
- **An order is passed on** only after reading that it's paid, that it has no assignment or refund,
  and that the new owner is another customer.

## What the database checks

These hold at each commit, whichever route made the change. The database doesn't check the ranking,
or who changed a size, accepted one or recorded an agreement.

- **Orders.** A line's sizes add up to its volume, and its volume and price never change. Every
  order has a line. A paid order is kept, with just the lines that were paid for.
- **Cover.** A sale is covered when it's placed, and again when it's paid. A confirmed lot can be
  cut short, but can't be deleted, unconfirmed or moved to another wine.
- **Deliveries.** A delivery's totals follow from what staff counted, and all of it comes from
  confirmed lots that held that much. A new entry shares no lot with another of the same reference
  and size.
- **Stock.** No more cases or loose bottles are assigned, or found broken, than the stock holds. An
  assigned case is of the wine's own size, which never changes.
- **Assignments.** Loose bottles were agreed to, a substitute's size was accepted, and otherwise no
  more of a size is assigned than was ordered. An assignment never changes.
- **Settled lines.** Once a line has a substitute or a refund, its wine and refund come to exactly
  its volume. It has at most one refund, which is at its original price and is marked paid once.
- **Owners.** Assignments and refunds are only for paid orders, belong to the order's owner, and are
  never deleted. Only a paid order that has neither can change hands, and only to a customer. It
  keeps its times and lines, and carries no agreement or accepted size across.

## What is only tested

- **The code around the calculations** adds up the totals, ranks the lines, and makes and saves the
  instructions, assignments and refunds. Drawn campaigns compare it with a simple model of the seven
  steps, in src/model/cellar.tests. The model has no deadlines or orders of several lines, which
  have tests of their own.
- **Bottling.** Assigning keeps to what was planned. Staff are told to assign first where that's
  better, and following the list is at least as good as assigning at once without holding back.
- **Holding back.** Assigning after each delivery gives everyone what waiting for the last would
  have, if orders and ranks stay the same and no breakage is found later. With `hold_back=false`,
  the stock is shared as if no more wine were awaited, and nothing is refunded.
- **Settling** does just what its plan showed, if nothing has changed in between. It keeps to rank
  for the ordered sizes, opens no more cases than it needs to, and takes accepted sizes in the order
  listed, unopened cases first.
- **A breakage** that's found later has the same effects as it would have had on arrival.
- **Dropping an order's uncovered lines** frees their wine, and lets the rest be paid for at its
  original prices.
- **Passing an order on** writes what it should, and refuses no order that may pass. The old owner
  can't then see or change it, even by retrying an earlier write.
- **Access.** Each route is open only to those who should have it, and only a line's own customer
  changes its sizes. No reply depends on another customer's orders, apart from the totals that
  NOTES.md lists and the wine that they take in a shortage.
- **Reports, retries, crashes and races** have tests too, and so does the example above.
