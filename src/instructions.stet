// Bottling instructions tell an estate how many halves and magnums to fill in all, counting any
// that it has shipped. The rest of the wine goes in standard bottles. Each instruction replaces the
// wine's last one. advising.stet decides what's still to be filled.
import error
import json { Json }
import sql { Row }
import server/db { Page, Tx }
import server/http { Created, Staff }
import server/row
import server/verbs { Verbs }
import ./advising { Outlook }
import ./cover
import ./deliveries
import ./fields { Paging }
import ./lines
import ./stock
import ./wines { Wine }

pub fn add_routes(edit router: http.Router<Text>) {
  router.change("POST /wines/:id/instructions", send)
  router.change("POST /instructions/:id/confirmation", confirm)
  router.query("GET /instructions/unconfirmed", list_unconfirmed)
}

data Bottling is Json, Row { halves: Int = 0, magnums: Int = 0 }

data Instruction is Row {
  id: Int,
  wine_id: Int,
  bottling: Bottling,
  sent_at: Moment,
  confirmed_at: Moment?,
}

Instruction is Json { writes_null = true }

type Status = assign_first | to_send | awaiting_estate | confirmed

data Progress { wine: Wine, status: Status, needed: Bottling, last_sent: Instruction? }
Progress is Json { writes_null = true }

// Where the instructions stand for a wine that's still awaited.
fn progress(edit tx: Tx, staff: Staff<Text>, take wine: Wine) -> Progress {
  id = wine.id.value
  last_sent =
    tx.one<Instruction>("select * from instruction where wine_id = {id} order by id desc limit 1")
  shipped = deliveries.shipped(edit tx, id)
  outlook = Outlook {
    lines: lines.in_rank_order(edit tx, staff, id).map(line => line.wanted()),
    stocks: stock.of_wine(edit tx, staff, id),
    per_case: wine.per_case,
    to_come_ml: cover.released_ml(edit tx, id) - shipped.ml(),
  }

  (advice, last) = (outlook.advice(), last_sent?.bottling else Bottling {})
  needed = Bottling {
    halves: total(shipped.half, advice.filled.half, last.halves),
    magnums: total(shipped.magnum, advice.filled.magnum, last.magnums),
  }

  status = if advice.assigns_first { Status.assign_first } else { status_of(needed, last_sent) }
  Progress { wine, status, needed, last_sent }
}

// The total of one size to ask for. Bottles that came unasked aren't a reason to write again.
fn total(shipped: Size, filled: Size, last_asked: Int) -> Int {
  if filled == 0 { min(last_asked, shipped) } else { shipped + filled }
}

fn status_of(needed: Bottling, last_sent: Instruction?) -> Status {
  // Standard bottles need no instruction.
  last = last_sent else return if needed == Bottling {} { :confirmed } else { :to_send }
  if last.bottling != needed { return :to_send }
  if last.confirmed_at is none { :awaiting_estate } else { :confirmed }
}

// Records what's needed now, for staff to pass on to the estate.
fn send(staff: Staff<Text>, edit tx: Tx, id: Int) -> Created<Instruction> {
  wine = wines.find(edit tx, id)
  if not wine.awaits_delivery { fail nothing_to_send() }

  current = progress(edit tx, staff, wine)
  match current.status {
    :assign_first =>
      fail error.conflict("Assign the stock first, with hold_back=false.", code: "assign_first")
    :awaiting_estate | :confirmed => fail nothing_to_send()
    :to_send => {}
  }

  Created(row.required(tx.execute_one<Instruction>("""
    insert into instruction (wine_id, halves, magnums)
    values ({id}, {current.needed.halves}, {current.needed.magnums}) returning *
    """)))
}

fn nothing_to_send() -> error.Error {
  error.conflict("There's nothing new to tell the estate.", code: "nothing_to_send")
}

fn confirm(_: Staff<Text>, edit tx: Tx, id: Int) -> Instruction {
  error.found(
    tx.execute_one<Instruction>(
      "update instruction set confirmed_at = coalesce(confirmed_at, now()) where id = {id} returning *"
    )
  )
}

// A status isn't stored, so this reads pages of wines until one has something to show.
fn list_unconfirmed(staff: Staff<Text>, edit tx: Tx, paging: Paging) -> Page<Progress> {
  var wanted = paging.page()
  loop {
    page = tx.page<Wine>(wines.all().where("awaits_delivery"), "id", wanted)
    var items = List<Progress>()
    for wine in page.items {
      found = progress(edit tx, staff, wine)
      if found.status != :confirmed { items.push(found) }
    }

    if not items.is_empty() or page.next is none { return Page { items, next: page.next } }
    wanted.after = page.next
  }
}
