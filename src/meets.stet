// The head referee adds each meet, and states its tolerance.
import error
import json { Json }
import sql { Row }
import server/db { Page, Tx }
import server/http { Created }
import server/owned
import server/row
import server/row_ids { Id }
import server/verbs { Verbs }
import ./access { HeadReferee, Meets, Official }
import ./hundredths { Hundredths }
import ./readable { Name }

pub fn add_routes(edit router: http.Router<Text>) {
  router.query("GET /meets", list_meets)
  router.change("POST /meets", add_meet)
}

pub data Meet is Json, Row { id: Id<Meets>, name: Text, tolerance: Hundredths }

pub fn find_meet(official: Official, edit tx: Tx, id: Id<Meets>) -> Meet {
  error.found(tx.find<Meet>(access.meets(official), id))
}

pub fn latest_meets(official: Official, edit tx: Tx) -> List<Meet> {
  tx.all<Meet>("select * from {access.meets(official)} order by id desc limit 10")
}

fn list_meets(official: Official, edit tx: Tx, paging: owned.Wanted<200>) -> Page<Meet> {
  tx.page<Meet>(access.meets(official), "id desc", paging.page())
}

data NewMeet is Json { name: Name, tolerance: Hundredths }

fn add_meet(head: HeadReferee, edit tx: Tx, new: NewMeet) -> Created<Meet> {
  meets = access.meets_to_add(head, edit tx)
  Created(row.required(tx.execute_one<Meet>("""
    insert into {meets} (name, tolerance) values ({new.name}, {new.tolerance}) returning *
    """)))
}
