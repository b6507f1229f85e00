// Bottling instructions tell an estate how many halves and magnums to fill in all, counting any
// that it has shipped. The rest of the wine goes in standard bottles. Each instruction replaces the
// wine's last one.
import error
import json { Json }
import sql { Row }
import server/db { Page, Tx }
import server/http { Created, Staff }
import server/row
import server/verbs { Verbs }
import ./assigning { Wanted }
import ./cover
import ./deliveries
import ./fields { Paging }
import ./lines
import ./rationing
import ./sizes { Bottles, CaseSizes }
import ./stock { BySize }
import ./wines { Wine }

pub fn add_routes(edit router: http.Router<Text>) {
  router.change("POST /wines/:id/instructions", send)
  router.change("POST /instructions/:id/confirmation", confirm)
  router.query("GET /instructions/unconfirmed", list_unconfirmed)
}

data Bottling is Json, Row { halves: Int = 0, magnums: Int = 0 }

data Instruction is Row {
  id: Int,
  wine_id: Int,
  bottling: Bottling,
  sent_at: Moment,
  confirmed_at: Moment?,
}

Instruction is Json { writes_null = true }

// What a wine's paid lines are owed, in rank order, and the wine that there is for them.
data Outlook { lines: List<Wanted>, stocks: BySize, per_case: CaseSizes, to_come_ml: Size }

// The bottles that the estate has to fill, and the volume that each line would then go without.
data Forecast { filled: Bottles, short_ml: List<Int> }

// Fills what the lines need beyond the stock, as far as the wine that's still to come allows.
fn Outlook.forecast(self) -> Forecast {
  granted = rationing.ration(@lines, @stocks, @per_case, @to_come_ml)
  Forecast {
    filled: rationing.total_filled(granted),
    short_ml: List.filled_by(granted.size, at => @lines[at].owed.ml() - granted[at].count.ml()),
  }
}

// How things would stand after an assignment with `hold_back=false`.
fn Outlook.once_assigned(self) -> Outlook {
  var after = copy self
  for at, given in assigning.assign(edit after.stocks, @lines, @per_case, awaits_more: false) {
    after.lines[at].owed = @lines[at].owed_after(given, @per_case)
  }

  after
}

// Also returns whether the stock should be assigned first. Someone who has agreed to loose bottles
// still takes the next case if their turn waits for it, and another line may need that case.
fn needed(edit tx: Tx, staff: Staff<Text>, wine: Wine, last: Bottling) -> (Bottling, Bool) {
  id = wine.id.value
  shipped = deliveries.shipped(edit tx, id)
  outlook = Outlook {
    lines: lines.in_rank_order(edit tx, staff, id).map(line => line.wanted()),
    stocks: stock.of_wine(edit tx, staff, id),
    per_case: wine.per_case,
    to_come_ml: cover.released_ml(edit tx, id) - shipped.ml(),
  }

  // Lists compare by their first difference, so the first line in rank order that's affected
  // decides.
  (waiting, assigned) = (outlook.forecast(), outlook.once_assigned().forecast())
  should_assign = assigned.short_ml < waiting.short_ml
  filled = if should_assign { assigned.filled } else { waiting.filled }
  need = Bottling {
    halves: total(shipped.half, filled.half, last.halves),
    magnums: total(shipped.magnum, filled.magnum, last.magnums),
  }

  (need, should_assign)
}

// The total of one size to ask for. Bottles that came unasked aren't a reason to write again.
fn total(shipped: Size, filled: Int, last_asked: Int) -> Int {
  if filled == 0 { min(last_asked, shipped) } else { shipped + filled }
}

type Status = assign_first | to_send | awaiting_estate | confirmed

data Progress { wine: Wine, status: Status, needed: Bottling, last_sent: Instruction? }
Progress is Json { writes_null = true }

fn progress(edit tx: Tx, staff: Staff<Text>, take wine: Wine) -> Progress {
  last_sent = tx.one<Instruction>(
    "select * from instruction where wine_id = {wine.id} order by id desc limit 1"
  )
  (need, should_assign) = needed(edit tx, staff, wine, last_sent?.bottling else Bottling {})
  Progress { wine, status: status(need, should_assign, last_sent), needed: need, last_sent }
}

fn status(need: Bottling, should_assign: Bool, last_sent: Instruction?) -> Status {
  if should_assign { return :assign_first }

  // Standard bottles need no instruction.
  last = last_sent else return if need == Bottling {} { :confirmed } else { :to_send }
  if last.bottling != need { return :to_send }
  if last.confirmed_at is none { :awaiting_estate } else { :confirmed }
}

// Records what's needed now, for staff to pass on to the estate.
fn send(staff: Staff<Text>, edit tx: Tx, id: Int) -> Created<Instruction> {
  current = progress(edit tx, staff, wines.find(edit tx, id))
  if current.status == :assign_first and current.wine.awaits_delivery {
    fail error.conflict("Assign the stock first, with hold_back=false.", code: "assign_first")
  }

  if current.status != :to_send or not current.wine.awaits_delivery {
    fail error.conflict("There's nothing new to tell the estate.", code: "nothing_to_send")
  }

  Created(row.required(tx.execute_one<Instruction>("""
    insert into instruction (wine_id, halves, magnums)
    values ({id}, {current.needed.halves}, {current.needed.magnums}) returning *
    """)))
}

fn confirm(_: Staff<Text>, edit tx: Tx, id: Int) -> Instruction {
  error.found(
    tx.execute_one<Instruction>(
      "update instruction set confirmed_at = coalesce(confirmed_at, now()) where id = {id} returning *"
    )
  )
}

// A status isn't stored, so this reads pages of wines until one has something to show.
fn list_unconfirmed(staff: Staff<Text>, edit tx: Tx, paging: Paging) -> Page<Progress> {
  var wanted = paging.page()
  loop {
    page = tx.page<Wine>(wines.all().where("awaits_delivery"), "id", wanted)
    var items = List<Progress>()
    for wine in page.items {
      found = progress(edit tx, staff, wine)
      if found.status != :confirmed { items.push(found) }
    }

    if not items.is_empty() or page.next is none { return Page { items, next: page.next } }
    wanted.after = page.next
  }
}
