// A restorer records each machine's grid.
import json { Json }
import sql { Row }
import server/db { Tx }
import server/http { Created }
import server/row
import server/row_ids { Id }
import server/verbs { Verbs }
import ./access { Machines, Restorer }

pub fn add_routes(edit router: http.Router<Text>) { router.change("POST /machines", add_machine) }

type Name = Text where 1 <= it.char_count() <= 100
type Line = Int where 1 <= it <= 16

data NewMachine is Json { name: Name, rows: Line, columns: Line }
data Machine is Json, Row { id: Id<Machines>, name: Text, rows: Line, columns: Line }

fn add_machine(restorer: Restorer, edit tx: Tx, new: NewMachine) -> Created<Machine> {
  Created(row.required(tx.execute_one<Machine>("""
    insert into {access.editable_machines(restorer)} (name, rows, columns)
    values ({new.name}, {new.rows}, {new.columns}) returning *
    """)))
}
