// The admin adds accounts, and hands out their tokens.
import error
import server/auth
import server/db { Tx }
import server/http { Staff }
import server/verbs { Verbs }
import ./access

pub fn add_routes(edit router: http.Router<Text>) {
  // A token is never stored, so a retry can't be sent the same one. It gets a new one.
  router.change("POST /accounts/:name/token", issue_token, key: :ignored)
}

// A name has one spelling, and can't look like one of the library's ids, which have a colon.
fn is_account_name(name: Str) -> Bool {
  1 <= name.size <= 40 and name.bytes.all(byte => byte is 'a'..='z' | '0'..='9' | '-' | '_')
}

// Adds the account if it's new. Otherwise its last token stops working.
fn issue_token(admin: Staff<Text>, edit tx: Tx, name: Str) -> http.Response {
  error.check(is_account_name(name), "a name is 1 to 40 of a-z, 0-9, - and _", code: "bad_name")
  if name == access.admin_name {
    fail error.conflict("to replace the admin's token, change ADMIN_TOKEN", code: "admin_token")
  }

  token = auth.new_token()
  tx.execute("""
    insert into {access.accounts_for_admin(admin)} (name, token_hash) values ({name}, {token.hash})
    on conflict (name) do update set token_hash = excluded.token_hash
    """)
  http.json_with_token(201, "token", token)
}
