// Accounts and their tokens.
import keys { KeyChecks }
import server/db
import server/scenarios { anonymous, start }
import server/test_db
import ./school { add_account, admin, server_keys, with_server, with_token }

with scenarios
with Keys, KeyChecks = server_keys()

test "only the admin adds accounts" {
  with_server(() => {
    body = `{"name":"ann","role":"student"}`
    expect anonymous().post("/accounts", body).status() == 401
    expect admin().post("/accounts", body).int_at("id") == 2
    expect admin().post("/accounts", `{"name":"bo","role":"model"}`).status() == 400
  })
}

test "only the admin hands out tokens, and a new token ends the last one" {
  with_server(() => {
    tess = add_account("tess", "teacher")
    expect tess.post("/accounts/2/token", "").status() == 403
    expect admin().post("/accounts/2/token", "").status() == 201
    expect tess.post("/accounts/2/token", "").status() == 401
    expect admin().post("/accounts/3/token", "").status() == 404
  })
}

test "a new ADMIN_TOKEN ends only the old one, and an account's token lasts until it's replaced" {
  with_server(() => {
    deputy = with_token("deputy", admin().post("/accounts/1/token", "").text_at("token"))
    Keys.put("ADMIN_TOKEN", "the admin's second token".bytes)
    start([])
    expect admin().get("/exercises").status() == 401
    expect deputy.post("/accounts", `{"name":"ann","role":"student"}`).status() == 201

    renewed = with_token("admin", "the admin's second token")
    expect renewed.post("/accounts/1/token", "").status() == 201
    expect deputy.get("/exercises").status() == 401 and renewed.get("/exercises").status() == 200
  })
}

test "the statement that README.md gives ends every account's token, and not the ADMIN_TOKEN" {
  with_server(() => {
    deputy = add_account("deputy", "admin")
    expect deputy.get("/exercises").status() == 200
    with db.Pool = db.new_pool(), db.Db = test_db.of_scene() {
      db.transaction(tx => { _ = tx.execute("update account set token_hash = null") })
    }

    expect deputy.get("/exercises").status() == 401 and admin().get("/exercises").status() == 200
  })
}
