import server/scenarios
import ./scenes { add_customer, admin, conflict, with_server }

with scenarios

test "staff add each estate once" {
  with_server(() => {
    body = `{"name":"Château Lune"}`
    expect add_customer("ann").post("/estates", body).status() == 403
    expect admin().post("/estates", body).text_at("name") == "Château Lune"
    expect conflict(admin().post("/estates", body)) == "name_taken"
    expect admin().post("/estates", `{"name":" "}`).status() == 400
    expect admin().list_size("/estates") == 1
  })
}
