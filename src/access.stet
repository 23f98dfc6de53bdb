// Who is calling, and which rows they may reach. A statement takes each table from one of these
// functions, and the library adds the owner's condition, so a handler can't forget it.

import keys
import sql { Row }
import server/auth
import server/http { Staff }
import server/tables

// ## Accounts
// A caller's id is their account's name. The one member of staff is the admin, whose account the
// first migration adds.

const admin_name: Str = "admin"
const user_rank = 0
pub const admin_rank = 1

pub type Accounts {}
pub data Account is Row { name: Text }

Accounts is tables.Unowned {
  name = "account"
  Public = Account
}

// The admin's token is a setting. Every other is stored, as its hash.
pub fn sign_in(request: http.SignInRequest, admin_token: keys.Key) -> auth.SignIn<Text> {
  verified = auth.verify_key("ADMIN_TOKEN", request.bearer(), admin_token) catch e {
    return auth.key_unavailable(e)
  }

  if verified is not none {
    return auth.by_proof_lookup(verified, _ => :found(copy admin_name, admin_rank))
  }

  auth.by_hash(request.bearer(), hash => {
    account = Accounts.whole().find_by_token<Account>("token_hash", hash) else return :unknown
    :found(account.name, user_rank)
  })
}

pub fn accounts_for_admin(admin: Staff<Text>) -> sql.Writable<Accounts, sql.Everyone> {
  Accounts.whole().for_staff(admin)
}
