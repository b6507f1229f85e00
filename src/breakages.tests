import json
import server/scenarios { Reply, TestClient }
import ./scenes {
  add_customer, admin, agree_to_loose, buy, conflict, deliver, find_broken, new_wine, order,
  paid_line, resize, with_server,
}
import ./sharing { Wish }
import ./sizes { BottleSize, CaseSizes }

with scenarios

fn assign(wine: Int) -> Reply { admin().post("/wines/{wine}/assignments", "") }
fn stock_of(wine: Int) -> Text { admin().get("/wines/{wine}/stock").json_at("bottle") }
fn covered_ml(wine: Int) -> Int { admin().get("/wines/{wine}/cover").int_at("covered_ml") }
fn take_back(breakage: Reply) -> Reply { admin().delete("/breakages/{breakage.int_at("id")}") }

test "a case that's found broken after another was assigned isn't given out as unopened" {
  with_server(() => {
    (ann, bo, wine) = (add_customer("ann"), add_customer("bo"), new_wine(price: 5000))
    lot = buy(wine, 24)
    (anns, bos) = (paid_line(ann, wine, 12, :cases), order(bo, wine, 12, :cases))
    _ = deliver(lot, :bottle, sealed_cases: 2)
    expect assign(wine).int_at("assignments.0.line_id") == anns
    expect admin().post("/orders/{bos.int_at("id")}/payment", "").status() == 200

    found = find_broken(wine, :bottle, cases: 1, bottles: 3)
    expect assign(wine).json_at("assignments") == "[]"
    expect found.status() == 201
    expect stock_of(wine) == `{"cases":0,"loose":9}` and covered_ml(wine) == 15_750

    _ = agree_to_loose(bo, bos.int_at("lines.0.id"))
    settled = admin().post("/wines/{wine}/settlement", "")
    expect settled.int_at("assignments.0.loose") == 9 and settled.int_at("assignments.0.cases") == 0
    expect settled.int_at("refunds.size") == 1 and settled.int_at("refunds.0.cents") == 15_000
    expect conflict(take_back(found)) == "already_assigned"
    expect ann.get("/lines/{anns}").int_at("assigned.bottle") == 12
  })
}

// ## Any breakage, against the same one on arrival

type Few = Int where 0 <= it <= 3
type Wishes = List<Wish> where 1 <= it.size <= 3

// There's one more loose bottle than this says, and one more that breaks, so neither is empty.
data Story {
  size: BottleSize,
  wishes: Wishes,
  sealed: Few,
  loose: Few,
  broken_cases: Few,
  broken_bottles: Few,
}

// Sells a case's worth for each wish, and leaves one more order unpaid. Returns what staff then see
// of the stock, the cover, that payment, the instruction and the settlement.
fn outcome(story: Story, ann: TestClient, is_found_late: Bool) -> List<Text> {
  Story { size, sealed, broken_cases, .. } = story
  per_case = CaseSizes { half: 8, bottle: 4, magnum: 2 }
  wine = new_wine("Lune {is_found_late}", per_case)
  lot = buy(wine, 40)
  var lines = List<Int>()
  for wish in story.wishes {
    line = paid_line(ann, wine, 4, if wish == :loose { :loose } else { :cases })
    if size != :bottle { _ = resize(ann, line, 4, :bottle, size) }
    if wish == :cases_first { _ = agree_to_loose(ann, line) }
    lines.push(line)
  }

  unpaid = order(ann, wine, 4, :cases).int_at("id")
  loose = story.loose + 1
  bottles = min(story.broken_bottles + 1, loose + broken_cases * per_case.at(size))
  arrived = if is_found_late {
    deliver(lot, size, sealed + broken_cases, loose_bottles: loose)
  } else {
    deliver(lot, size, sealed, broken_cases, loose, bottles)
  }

  if is_found_late {
    expect find_broken(wine, size, broken_cases, bottles).status() == 201
  }

  var seen = ["stock", "cover"].map(page => admin().get("/wines/{wine}/{page}").body)
  if admin().post("/wines/{wine}/instructions", "").status() == 201 {
    seen.push(admin().get("/instructions/unconfirmed").json_at("items.0.needed"))
  }

  release = json.object().put("released_ml", arrived.int_at("shipped_ml")).finish()
  expect admin().put("/purchases/{lot}/release", release).status() == 200
  seen.push("{admin().post("/orders/{unpaid}/payment", "").status()}")
  expect admin().post("/wines/{wine}/settlement", "").status() == 200
  for line in lines {
    shown = ann.get("/lines/{line}")
    seen.push("{shown.json_at("assigned")} {shown.int_at("refunded_ml")}")
  }

  seen + [admin().get("/wines/{wine}/stock").body]
}

test "a breakage that's found later counts just as it would have on arrival" (story: Story) {
  with_server(() => {
    ann = add_customer("ann")
    expect outcome(story, ann, is_found_late: true) == outcome(story, ann, is_found_late: false)
  })
}
