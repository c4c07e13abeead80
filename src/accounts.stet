// The admin adds accounts, and hands out their tokens.
import json { Json }
import server/auth
import server/db { Tx }
import server/http
import server/verbs { Verbs }
import ./access { Admin, Role }
import ./code { Code }

pub fn add_routes(edit router: http.Router<access.Identity>) {
  router.change("PUT /accounts/:name", set_account)
  router.change("POST /accounts/:name/token", replace_token)
}

data Settings is Json { role: Role }
data Account is Json { name: Code, role: Role }

// Adds the account, or changes its role.
fn set_account(admin: Admin, edit tx: Tx, name: Code, settings: Settings) -> Account {
  account = access.account(admin, edit tx, name)
  tx.execute("""
    insert into {account} (name, role) values ({name}, {settings.role})
    on conflict (name) do update set role = excluded.role
    """)
  Account { name, role: settings.role }
}

// The account's last token stops working, so this is also how to shut someone out.
fn replace_token(admin: Admin, edit tx: Tx, name: Code) -> http.Response {
  token = auth.new_token()
  account = access.account(admin, edit tx, name)
  tx.must_change("update {account} set token_hash = {token.hash}")
  http.json_with_token(201, "token", token)
}
