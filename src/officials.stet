// The head referee says who the officials are.
import error
import json { Json }
import sql { Row }
import server/account { Password }
import server/db { Page, Tx }
import server/http { Created, Request }
import server/owned
import server/session
import server/verbs { Verbs }
import ./access { HeadReferee, Role }
import ./sessions { OfficialName }

pub fn add_routes(edit router: http.Router<Text>) {
  router.query("GET /officials", list_officials)
  router.write("DELETE /officials/:name*", remove_official)
  router.with(sessions.password_options, group => group.write("POST /officials", add_official))
}

data Listed is Json, Row { name: Text, role: Role }

fn list_officials(head: HeadReferee, edit tx: Tx, paging: owned.Wanted<200>) -> Page<Listed> {
  current = access.officials(head, edit tx).where("password_hash is not null")
  tx.page<Listed>(current, "name", paging.page())
}

data NewOfficial is Json { name: Text, role: Role, password: Password }

// Someone who was removed can be added again, which is the cure for a forgotten password.
fn add_official(head: HeadReferee, request: Request, new: NewOfficial) -> Created<Listed> {
  valid_name = OfficialName.of(sessions.normalize(new.name))
  name = error.check_field(
    "name",
    valid_name,
    "must have 1 to 100 visible characters, and no part that's just . or ..",
  )
  error.check(new.role != :head_referee, "the server's settings name the head referee")

  _ = account.sign_up_with_rules(
    request,
    name,
    new.password,
    account.PasswordRules {},
    (_, hash) => {
      db.transaction(tx => {
        officials = access.officials(head, edit tx)
        added = tx.execute_and_count("""
          insert into {officials} (name, role, password_hash)
          values ({name}, {new.role}, {hash})
          on conflict (name) do update set role = {new.role}, password_hash = {hash}
          where official.password_hash is null
          """)
        if added == 0 {
          fail error.conflict("that name is taken", code: "name_taken")
        }
      })
    },
  )

  Created(Listed { name, role: new.role })
}

fn remove_official(head: HeadReferee, name: http.WithSlashes) {
  removed = sessions.normalize(name.text)
  if removed == head.caller.id { fail error.conflict("the head referee can't be removed") }

  db.transaction(tx => {
    officials = access.officials(head, edit tx)
    tx.must_change("""
      update {officials} set password_hash = null
      where name = {removed} and password_hash is not null
      """)
  })

  session.end_all(removed)
}
