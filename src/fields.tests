import json
import server/scenarios
import ./scenes {
  Person, add_customer, admin, assign, buy, deliver, new_wine, paid_line, pay_refund, release,
  settle, with_server,
}

with scenarios

// Returns each row's id and wine, reading a page of two at a time.
fn rows_of(client: Person, list: Str) -> List<(Int, Int)> {
  var rows = List<(Int, Int)>(), path = "{list}&limit=2"
  loop {
    page = json.parse(client.get(path).body)
    for row in page.at("items").items() { rows.push((row.at("id").int(), row.at("wine_id").int())) }
    path = "{list}&limit=2&after={page.at("next").opt_text() else return rows}"
  }
}

type Few = Int where 0 <= it <= 2
type Sales = List<(Bool, Few)> where 3 <= it.size <= 6

test "a list of lines, assignments or refunds for one wine has just that wine's rows" (
  sales: Sales,
) {
  with_server(() => {
    (ann, bo) = (add_customer("ann"), add_customer("bo"))
    wines = [new_wine(), new_wine("Soleil"), new_wine("Étoile")]
    lots = wines.map(wine => buy(wine, 100))
    for wine in wines { _ = paid_line(ann, wine, 2, :loose) }
    for (is_anns, at) in sales {
      _ = paid_line(if is_anns { ann } else { bo }, wines[at], 2, :loose)
    }

    // Each wine is short, and the last is still owed.
    for at, lot in lots {
      _ = (deliver(lot, :bottle, loose_bottles: 1), release(lot, 1))
      _ = if at < 2 { settle(wines[at]) } else { assign(wines[at]) }
    }

    _ = pay_refund(1)
    for list in [
      "/owed/lines?", "/assignments?", "/refunds?", "/refunds?status=due", "/refunds?status=paid",
    ] {
      for client in [admin(), ann, bo] {
        all = rows_of(client, list)
        for wine in wines {
          expect rows_of(client, "{list}&wine_id={wine}") == all.filter(row => row.1 == wine)
        }
      }
    }
  })
}
