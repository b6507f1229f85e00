import server/scenarios { move_clock }
import ./scenes { add_customer, admin, conflict, new_wine, refusal_of, set_deadline, with_server }

with scenarios

test "staff list each vintage of a wine once, and set its price" {
  with_server(() => {
    (ann, wine) = (add_customer("ann"), new_wine())
    expect ann.get("/wines/{wine}").json_at("per_case") == `{"half":24,"bottle":12,"magnum":6}`

    same = `{"estate_id":1,"name":"Lune","vintage":2026,"bottle_price_cents":1}`
    expect conflict(admin().post("/wines", same)) == "name_taken"
    expect admin().post("/wines", same.replace("2026", "2025")).status() == 201
    expect admin().post("/wines", same.replace(`_id":1`, `_id":9`)).status() == 404

    price = `{"bottle_price_cents":7000}`
    expect ann.put("/wines/{wine}/price", price).status() == 403
    expect admin().put("/wines/9/price", price).status() == 404
    expect admin().put("/wines/{wine}/price", price).status() == 200
    expect ann.get("/wines").int_at("items.0.bottle_price_cents") == 7000
    expect ann.get("/wines").int_at("items.1.bottle_price_cents") == 1
  })
}

test "a case holds 1 to 48 bottles, and a bottle costs 1 to 10,000,000 cents" {
  with_server(() => {
    _ = new_wine()
    for (bottles, cents, status) in [
      (48, 5000, 201),
      (49, 5000, 400),
      (0, 5000, 400),
      (12, 10_000_000, 201),
      (12, 10_000_001, 400),
      (12, 0, 400),
    ] {
      wine = json.object()
        .put("estate_id", 1)
        .put("name", "{bottles} at {cents}")
        .put("vintage", 2026)
        .put("bottle_price_cents", cents)
        .object("per_case", json.object().put("bottle", bottles))
      expect admin().post("/wines", wine.finish()).status() == status
    }
  })
}

fn is_in_barrel(wine: Int) -> Bool {
  admin().get("/wines/{wine}").json_at("is_in_barrel") == "true"
}

test "a deadline ends at midnight in France, for one estate's vintage" {
  with_server(() => {
    (wine, other_estates) = (new_wine(), new_wine("Soleil"))
    older = admin()
      .post("/wines", `{"estate_id":1,"name":"Lune","vintage":2025,"bottle_price_cents":1}`)
      .int_at("id")
    expect set_deadline(wine, "2027-03-01").status() == 204
    expect admin().get("/wines/{wine}").text_at("bottling_deadline") == "2027-03-01"

    move_clock(13h + 59m)  // It's 23:59 in Paris.
    expect is_in_barrel(wine)
    move_clock(1m)
    expect not is_in_barrel(wine) and is_in_barrel(other_estates) and is_in_barrel(older)

    expect set_deadline(wine, "9999-12-31").status() == 204
    expect is_in_barrel(wine)
    expect admin().put("/estates/9/deadlines/2026", `{"last_day":"2027-03-01"}`).status() == 404
  })
}

test "the database keeps a wine's estate, vintage and case sizes" {
  with_server(() => {
    _ = (new_wine(), new_wine("Soleil"))
    changes: [Sql; 5] = [
      "update wine set estate_id = 2",
      "update wine set vintage = 2025",
      "update wine set halves_per_case = 1",
      "update wine set bottles_per_case = 1",
      "update wine set magnums_per_case = 1",
    ]
    for change in changes { expect refusal_of(change).contains("wine_is_fixed") }
  })
}
