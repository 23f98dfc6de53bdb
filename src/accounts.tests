import keys
import server/scenarios { anonymous }
import ./helpers { add_account, admin, expect_refusal, with_server }

with scenarios
with Keys, keys.KeyChecks = helpers.server_keys()

test "only the admin hands out tokens, and a new token ends the last one" {
  with_server(() => {
    ann = add_account("ann")
    expect anonymous().post("/accounts/bo/token", "").status() == 401
    expect ann.post("/accounts/bo/token", "").status() == 403
    expect add_account("ann").post("/accounts/bo/token", "").status() == 403
    expect ann.post("/accounts/bo/token", "").status() == 401
  })
}

test "an account's name has one spelling" {
  with_server(() => {
    for name in ["Ann", "key:1", "a%20b", "a".repeat(41)] {
      expect admin().post("/accounts/{name}/token", "").status() == 400
    }
  })
}

test "the admin's own token is a setting, so no call can seem to replace it" {
  with_server(() => {
    expect_refusal(admin().post("/accounts/admin/token", ""), 409, "admin_token")
  })
}
