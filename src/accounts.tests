import server/scenarios { anonymous }
import ./scenes { add_customer, admin, conflict, refusal_of, with_server }

with scenarios

test "only staff hand out tokens, and a new token ends the last one" {
  with_server(() => {
    ann = add_customer("ann")
    expect anonymous().post("/accounts/2/token", "").status() == 401
    expect ann.post("/accounts/2/token", "").status() == 403
    expect admin().post("/accounts/2/token", "").status() == 201
    expect ann.post("/accounts/2/token", "").status() == 401
  })
}

test "staff aren't told that the admin's token was replaced, since only its setting can do that" {
  with_server(() => {
    expect conflict(admin().post("/accounts/1/token", "")) == "admin_token"
    expect admin().get("/accounts").status() == 200
  })
}

test "the database stores no second token for the admin" {
  with_server(() => {
    expect refusal_of("update account set token_hash = 'x'").contains("admin_has_one_token")
  })
}

test "only staff see and state priorities" {
  with_server(() => {
    ann = add_customer("ann")
    expect admin().get("/accounts").int_at("items.1.priority") == 100
    expect ann.put("/accounts/2/priority", `{"priority":1}`).status() == 403
    expect ann.get("/accounts").status() == 403
    expect admin().put("/accounts/2/priority", `{"priority":0}`).status() == 400
    expect admin().put("/accounts/9/priority", `{"priority":1}`).status() == 404
    expect admin().put("/accounts/2/priority", `{"priority":1}`).status() == 204
    expect admin().get("/accounts").int_at("items.1.priority") == 1
  })
}
