import server/scenarios
import ./scenes { add_customer, admin, conflict, new_wine, with_server }

with scenarios

test "a wine is bought in several lots, and only an unconfirmed one can be dropped" {
  with_server(() => {
    path = "/wines/{new_wine()}/purchases"
    first = admin().post(path, `{"reference":"first","bottles":24}`).int_at("id")
    second = admin().post(path, `{"reference":"second","bottles":12}`).int_at("id")
    expect conflict(admin().post(path, `{"reference":"first","bottles":6}`)) == "reference_taken"
    expect admin().post(path, `{"reference":"third","bottles":0}`).status() == 400
    expect admin().get(path).int_at("items.0.bought_ml") == 18_000
    expect admin().get(path).json_at("items.0.confirmed_at") == "null"
    expect add_customer("ann").get(path).status() == 403

    confirmed = admin().post("/purchases/{first}/confirmation", "")
    expect confirmed.text_at("confirmed_at").starts_with("2027-03-01")
    expect admin().post("/purchases/{first}/confirmation", "").body == confirmed.body
    expect conflict(admin().delete("/purchases/{first}")) == "already_confirmed"

    expect admin().delete("/purchases/{second}").status() == 204
    expect admin().post("/purchases/{second}/confirmation", "").status() == 404
    expect admin().list_size(path) == 1
  })
}
