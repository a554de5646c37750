import server/scenarios { anonymous }
import ./scenes { add_account, admin, test_keys, with_server }

with scenarios
with Keys, KeyChecks = test_keys()

test "only admins hand out tokens, and a new token ends the last one" {
  with_server(() => {
    ann = add_account("ann", :designer)
    expect ann.get("/characters").status() == 200
    expect anonymous().get("/characters").status() == 401
    expect ann.post("/accounts", `{"name":"bo","role":"admin"}`).status() == 403
    expect ann.post("/accounts/2/token", "").status() == 403
    expect admin().post("/accounts/2/token", "").status() == 201
    expect ann.get("/characters").status() == 401
  })
}
