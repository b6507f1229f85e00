import server/scenarios { Reply }
import ./scenes {
  add_customer, admin, agree_to_loose, buy, conflict, deliver, find_broken, new_wine, order,
  paid_line, with_server,
}

with scenarios

fn assign(wine: Int) -> Reply { admin().post("/wines/{wine}/assignments", "") }
fn stock_of(wine: Int) -> Text { admin().get("/wines/{wine}/stock").json_at("bottle") }
fn covered_ml(wine: Int) -> Int { admin().get("/wines/{wine}/cover").int_at("covered_ml") }
fn take_back(breakage: Reply) -> Reply { admin().delete("/breakages/{breakage.int_at("id")}") }

test "a case that's found broken after another was assigned isn't given out as unopened" {
  with_server(() => {
    (ann, bo, wine) = (add_customer("ann"), add_customer("bo"), new_wine(price: 5000))
    lot = buy(wine, 24)
    (anns, bos) = (paid_line(ann, wine, 12, :cases), order(bo, wine, 12, :cases))
    _ = deliver(lot, :bottle, sealed_cases: 2)
    expect assign(wine).int_at("assignments.0.line_id") == anns
    expect admin().post("/orders/{bos.int_at("id")}/payment", "").status() == 200

    found = find_broken(wine, :bottle, cases: 1, bottles: 3)
    expect assign(wine).json_at("assignments") == "[]"
    expect found.status() == 201
    expect stock_of(wine) == `{"cases":0,"loose":9}` and covered_ml(wine) == 15_750

    _ = agree_to_loose(bo, bos.int_at("lines.0.id"))
    settled = admin().post("/wines/{wine}/settlement", "")
    expect settled.int_at("assignments.0.loose") == 9 and settled.int_at("assignments.0.cases") == 0
    expect settled.int_at("refunds.size") == 1 and settled.int_at("refunds.0.cents") == 15_000
    expect conflict(take_back(found)) == "already_assigned"
    expect ann.get("/lines/{anns}").int_at("assigned.bottle") == 12
  })
}
