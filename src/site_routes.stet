// An admin describes the field, and everyone may look at it.
import json { Json }
import sql { Row }
import server/db { Tx }
import server/http { Created, Staff }
import server/row
import server/verbs { Verbs }
import ./access
import ./site { Pond, PondId }

pub fn add_routes(edit router: http.Router<Text>) { router.change("POST /ponds", add_pond) }

data Added is Json, Row { id: Int }

fn add_pond(admin: Staff<Text>, edit tx: Tx, pond: Pond) -> Created<Added> {
  Created(row.required(tx.execute_one<Added>("""
    insert into {access.ponds_for_admin(admin)} (name, surface_m2, catchment_m2, storage)
    values ({pond.name}, {pond.surface_m2}, {pond.catchment_m2}, {pond.storage})
    returning id
    """)))
}
