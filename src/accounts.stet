// The admin adds accounts, and hands out their tokens.
import json { Json }
import server/db { Tx }
import server/http
import server/verbs { Verbs }
import ./access { Admin, Role }
import ./code { Code }

pub fn add_routes(edit router: http.Router<Text>) {
  router.change("PUT /accounts/:name", set_account)
}

data Settings is Json { role: Role }
data Account is Json { name: Code, role: Role }

// Adds the account, or changes its role.
fn set_account(admin: Admin, edit tx: Tx, name: Code, settings: Settings) -> Account {
  tx.execute("""
    insert into {access.accounts(admin)} (name, role) values ({name}, {settings.role})
    on conflict (name) do update set role = excluded.role
    """)
  Account { name, role: settings.role }
}
