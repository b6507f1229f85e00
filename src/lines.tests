import tasks
import server/scenarios { move_clock }
import ./scenes {
  accept, add_customer, admin, agree_to_loose, buy, conflict, new_wine, order, paid_line,
  refusal_of, release, resize, set_deadline, settle, settlement_plan, with_server,
}

with scenarios

test "a customer changes sizes until the deadline, at the same volume and price" {
  with_server(() => {
    (ann, wine) = (add_customer("ann"), new_wine())
    _ = buy(wine, 48)
    _ = set_deadline(wine, "2027-03-01")
    line = paid_line(ann, wine, 36, :cases)
    expect resize(ann, line, 12, :bottle, :magnum).status() == 200
    expect resize(ann, line, 12, :bottle, :half).status() == 200
    expect conflict(resize(ann, line, 6, :bottle, :magnum)) == "not_whole_cases"
    unpaid = order(ann, wine, 12, :cases).int_at("lines.0.id")
    expect conflict(resize(ann, unpaid, 12, :bottle, :magnum)) == "unpaid"

    move_clock(24h)
    expect conflict(resize(ann, line, 6, :magnum, :bottle)) == "bottling_closed"
    shown = ann.get("/lines/{line}")
    expect shown.json_at("ordered") == `{"half":24,"bottle":12,"magnum":6}`
    expect shown.int_at("volume_ml") == 27_000 and shown.int_at("total_cents") == 36 * 5001
    expect refusal_of("update line set magnums = magnums + 1").contains("sizes_add_up")
  })
}

test "only a line's own customer changes its sizes" {
  with_server(() => {
    (ann, wine) = (add_customer("ann"), new_wine())
    _ = buy(wine, 24)
    line = paid_line(ann, wine, 12, :cases)
    before = ann.get("/lines/{line}").body
    expect resize(admin(), line, 12, :bottle, :half).status() == 403
    expect resize(add_customer("bo"), line, 12, :bottle, :half).status() == 404
    expect ann.get("/lines/{line}").body == before
  })
}

test "two changes at once can't both use the same bottles" {
  with_server(() => {
    (ann, wine) = (add_customer("ann"), new_wine())
    _ = buy(wine, 12)
    line = paid_line(ann, wine, 12, :cases)
    statuses = simulate(only: [], () => {
      tasks.map_index(
        2,
        i => resize(ann, line, 12, :bottle, if i == 0 { :half } else { :magnum }).status(),
      )
    })

    expect statuses.sorted() == [200, 409]
  })
}

test "only a line's own customer agrees to loose bottles" {
  with_server(() => {
    (ann, wine) = (add_customer("ann"), new_wine())
    _ = buy(wine, 24)
    line = paid_line(ann, wine, 12, :cases)
    expect agree_to_loose(admin(), line).status() == 403
    expect agree_to_loose(add_customer("bo"), line).status() == 404
    expect ann.put("/lines/{line}/loose-agreement", `{}`).status() == 400
    expect ann.get("/lines/{line}").json_at("agreed_to_loose_at") == "null"

    expect agree_to_loose(ann, line).text_at("agreed_to_loose_at").starts_with("2027-03-01")
    expect agree_to_loose(ann, line, false).json_at("agreed_to_loose_at") == "null"
    expect conflict(agree_to_loose(ann, paid_line(ann, wine, 1, :loose))) == "already_loose"
  })
}

test "only a line's own customer accepts other sizes, at any date, paid or not" {
  with_server(() => {
    (ann, wine) = (add_customer("ann"), new_wine())
    _ = buy(wine, 12)
    _ = set_deadline(wine, "2027-03-01")
    placed = order(ann, wine, 12, :cases)
    expect placed.json_at("lines.0.accepted_sizes") == "[]"
    line = placed.int_at("lines.0.id")
    move_clock(24h)

    accepted = accept(ann, line, [:half])
    expect accepted.status() == 200 and accepted.json_at("accepted_sizes") == `["half"]`
    for sizes in [`["half","half"]`, `["half","bottle","half"]`, `["jeroboam"]`, `"half"`, "null"] {
      expect ann.put("/lines/{line}/accepted-sizes", "\{\"sizes\":{sizes}}").status() == 400
    }

    expect ann.put("/lines/{line}/accepted-sizes", `{}`).status() == 400
    expect accept(admin(), line, [:magnum]).status() == 403
    expect accept(add_customer("bo"), line, [:magnum]).status() == 404
    expect ann.get("/lines/{line}").body == accepted.body

    expect accept(ann, line, [:magnum, :bottle, :half]).json_at("accepted_sizes")
      == `["magnum","bottle","half"]`
    expect accept(ann, line, []).status() == 200
    expect ann.get("/lines/{line}").json_at("accepted_sizes") == "[]"
    expect conflict(settlement_plan(wine)) == "awaiting_delivery"
    expect ann.get("/wines/{wine}/settlement-plan").status() == 403
  })
}

test "a refund fixes its line's accepted sizes" {
  with_server(() => {
    (ann, wine) = (add_customer("ann"), new_wine())
    lot = buy(wine, 12)
    line = paid_line(ann, wine, 12, :cases)
    expect accept(ann, line, [:half]).status() == 200
    _ = (release(lot, 0), settle(wine))
    expect conflict(accept(ann, line, [])) == "settled"
    expect ann.get("/lines/{line}").json_at("accepted_sizes") == `["half"]`
  })
}
