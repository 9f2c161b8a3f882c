// The registrar adds accounts, and hands out their tokens.
import error
import json { Json }
import sql { Row }
import server/auth
import server/db { Tx }
import server/http { Created }
import server/row
import server/verbs { Verbs }
import ./access { Registrar, Role }

pub fn add_routes(edit router: http.Router<Text>) {
  router.change("POST /accounts", add_account)

  // A token is never stored, so a retry can't be sent the same one. It gets a new one.
  router.change("POST /accounts/:id/token", replace_token, key: :ignored)
}

type Name = Text where 1 <= it.char_count() <= 100

data NewAccount is Json { name: Name, role: Role, department: Name? = none }
data Added is Json, Row { id: Int }

fn add_account(registrar: Registrar, edit tx: Tx, new: NewAccount) -> Created<Added> {
  error.check(
    (new.department is not none) == (new.role == :department),
    "a department's account names its department, and no other account does",
  )

  added = row.required(tx.execute_one<Added>("""
    insert into {access.accounts(registrar)} (name, role, department)
    values ({new.name}, {new.role}, {new.department}) returning id
    """))
  if new.role == :student {
    tx.execute(
      "insert into {access.new_students(registrar)} (id, name) values ({added.id}, {new.name})"
    )
  }

  Created(added)
}

// The account's last token stops working.
fn replace_token(registrar: Registrar, edit tx: Tx, id: Int) -> http.Response {
  if id == access.admin_id {
    fail error.conflict("to replace that account's token, change ADMIN_TOKEN", code: "admin_token")
  }

  token = auth.new_token()
  tx.must_change(
    "update {access.accounts(registrar)} set token_hash = {token.hash} where id = {id}"
  )
  http.json_with_token(201, "token", token)
}
