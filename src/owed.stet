// Reports the wine that customers have paid for, and have neither been assigned nor refunded.
import json { Json }
import sql { Row }
import server/db { Page }
import server/http { MaybeStaff }
import server/verbs { Verbs }
import ./access { Reach }
import ./fields { Paging, WineFilter }
import ./lines { Line }
import ./sizes { Bottles }

pub fn add_routes(edit router: http.Router<Text>) {
  router.read("GET /owed/lines", list_lines)
  router.read("GET /owed/wines", list_wines)
}

fn owed_lines(user: MaybeStaff<Text>) -> sql.Rows<Line> {
  lines.within(Reach.of(user)).where("owed_ml > 0")
}

fn list_lines(user: MaybeStaff<Text>, filter: WineFilter, paging: Paging) -> Page<Line> {
  var rows = owed_lines(user)
  if filter.wine_id is some(wine_id) { rows = rows.where("wine_id = {wine_id}") }
  db.page<Line>(rows, "id", paging.page())
}

data Total is Json, Row { wine_id: Int, name: Text, vintage: Int, owed: Bottles, owed_ml: Int }

fn list_wines(user: MaybeStaff<Text>, paging: Paging) -> Page<Total> {
  totals: sql.Rows<Total> = """
    select wine.id as wine_id, wine.name, wine.vintage,
      sum((owed ->> 'half')::bigint)::bigint as halves,
      sum((owed ->> 'bottle')::bigint)::bigint as bottles,
      sum((owed ->> 'magnum')::bigint)::bigint as magnums,
      sum(owed_ml)::bigint as owed_ml
    from (select * from {owed_lines(user)}) line join wine on wine.id = line.wine_id
    group by wine.id
    """
  db.page<Total>(totals, "wine_id", paging.page())
}
