// The operator opens kitchens.
import json { Json }
import tzdata
import server/db { Tx }
import server/http { Created, Staff }
import server/verbs { Verbs }
import ./access
import ./names { Name }

pub fn add_routes(edit router: http.Router<Text>) { router.change("POST /kitchens", open_kitchen) }

type ZoneName = Text where tzdata.load(it) is not none, "must be a time zone, such as Europe/Dublin"

data NewKitchen is Json { name: Name, time_zone: ZoneName = "UTC" }
data Opened is Json { id: Int }

fn open_kitchen(operator: Staff<Text>, edit tx: Tx, new: NewKitchen) -> Created<Opened> {
  kitchen = access.add_kitchen(operator, edit tx, new.name, new.time_zone)
  Created(Opened { id: kitchen.id.to_int() else panic("a kitchen's id is a bigint") })
}
