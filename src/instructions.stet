// Bottling instructions tell an estate how many halves and magnums to fill in all, counting any
// that it has shipped. The rest of the wine goes in standard bottles. Each instruction replaces the
// wine's last one.
import error
import json { Json }
import sql { Row }
import server/db { Page, Tx }
import server/http { Created, Staff }
import server/row
import server/verbs { Verbs }
import ./cover
import ./deliveries
import ./fields { Paging }
import ./lines
import ./rationing { Request }
import ./sizes { BottleSize }
import ./stock
import ./wines { Wine }

pub fn add_routes(edit router: http.Router<Text>) {
  router.change("POST /wines/:id/instructions", send)
  router.change("POST /instructions/:id/confirmation", confirm)
  router.query("GET /instructions/unconfirmed", list_unconfirmed)
}

data Bottling is Json, Row { halves: Int = 0, magnums: Int = 0 }

data Instruction is Row {
  id: Int,
  wine_id: Int,
  bottling: Bottling,
  sent_at: Moment,
  confirmed_at: Moment?,
}

Instruction is Json { writes_null = true }

// What the wine's paid lines need beyond its stock, as far as the wine that's still to come allows.
fn needed(edit tx: Tx, staff: Staff<Text>, wine: Wine, last: Bottling) -> Bottling {
  id = wine.id.value
  var requests = List<Request>()
  for line in lines.in_rank_order(edit tx, staff, id) {
    // The largest go first, since smaller bottles can use what those leave.
    for size in [BottleSize.magnum, :bottle, :half] {
      requests.push(Request { size, count: line.owed.value.at(size), wish: line.wish() })
    }
  }

  shipped = deliveries.shipped(edit tx, id)
  shipped_ml = BottleSize.all.sum(size => shipped.at(size) * size.ml)
  to_come_ml = cover.released_ml(edit tx, id) - shipped_ml
  granted = rationing.ration(requests, stock.of_wine(edit tx, staff, id), wine.per_case, to_come_ml)
  Bottling {
    halves: total(shipped.half, rationing.to_fill(granted, :half), last.halves),
    magnums: total(shipped.magnum, rationing.to_fill(granted, :magnum), last.magnums),
  }
}

// The total of one size to ask for. Bottles that came unasked aren't a reason to write again.
fn total(shipped: Size, to_fill: Int, last_asked: Int) -> Int {
  if to_fill == 0 { min(last_asked, shipped) } else { shipped + to_fill }
}

type Status = to_send | awaiting_estate | confirmed

data Progress { wine: Wine, status: Status, needed: Bottling, last_sent: Instruction? }
Progress is Json { writes_null = true }

fn progress(edit tx: Tx, staff: Staff<Text>, take wine: Wine) -> Progress {
  last_sent = tx.one<Instruction>(
    "select * from instruction where wine_id = {wine.id} order by id desc limit 1"
  )
  need = needed(edit tx, staff, wine, last_sent?.bottling else Bottling {})
  Progress { wine, status: status(need, last_sent), needed: need, last_sent }
}

// Standard bottles need no instruction.
fn status(need: Bottling, last_sent: Instruction?) -> Status {
  last = last_sent else return if need == Bottling {} { :confirmed } else { :to_send }
  if last.bottling != need { return :to_send }
  if last.confirmed_at is none { :awaiting_estate } else { :confirmed }
}

// Records what's needed now, for staff to pass on to the estate.
fn send(staff: Staff<Text>, edit tx: Tx, id: Int) -> Created<Instruction> {
  current = progress(edit tx, staff, wines.find(edit tx, id))
  if current.status != :to_send or not current.wine.awaits_delivery {
    fail error.conflict("There's nothing new to tell the estate.", code: "nothing_to_send")
  }

  Created(row.required(tx.execute_one<Instruction>("""
    insert into instruction (wine_id, halves, magnums)
    values ({id}, {current.needed.halves}, {current.needed.magnums}) returning *
    """)))
}

fn confirm(_: Staff<Text>, edit tx: Tx, id: Int) -> Instruction {
  error.found(
    tx.execute_one<Instruction>(
      "update instruction set confirmed_at = coalesce(confirmed_at, now()) where id = {id} returning *"
    )
  )
}

// A status isn't stored, so this reads pages of wines until one has something to show.
fn list_unconfirmed(staff: Staff<Text>, edit tx: Tx, paging: Paging) -> Page<Progress> {
  var wanted = paging.page()
  loop {
    page = tx.page<Wine>(wines.all().where("awaits_delivery"), "id", wanted)
    var items = List<Progress>()
    for wine in page.items {
      found = progress(edit tx, staff, wine)
      if found.status != :confirmed { items.push(found) }
    }

    if not items.is_empty() or page.next is none { return Page { items, next: page.next } }
    wanted.after = page.next
  }
}
