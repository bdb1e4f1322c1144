// The days that housemates are away. Each logs their own, before or after the fact.
import error
import json { Json }
import sql { Row }
import time { Date }
import server/db { Tx }
import server/http { Created }
import server/row
import server/verbs { Verbs }
import ./access { Bearer, Housemate }
import ./kitchens
import ./quotas
import ./rules/waste { Days, Resident }

pub fn add_routes(edit router: http.Router<Bearer>) {
  router.change("POST /kitchens/:kitchen/absences", log_absence)
  router.query("GET /kitchens/:kitchen/absences", list_absences)
  router.change("DELETE /kitchens/:kitchen/absences/:id", undo_absence)
}

data Absence is Json, Row { id: Int, housemate_id: Int, first_day: Date, last_day: Date }
data NewAbsence is Json { first_day: Date, last_day: Date }

fn log_absence(me: Housemate, edit tx: Tx, new: NewAbsence) -> Created<Absence> {
  if new.last_day < new.first_day {
    fail error.with_field(error.bad_request("It ends before it begins."), "last_day")
  }

  quotas.require_room(edit tx, me.own_absences().read_only(), quotas.absences_each)
  Created(row.required(tx.execute_one<Absence>("""
    insert into {me.own_absences()} (housemate_id, first_day, last_day)
    values ({me.id}, {new.first_day}, {new.last_day}) returning *
    """)))
}

data AbsenceList is Json { items: List<Absence> }

fn list_absences(me: Housemate, edit tx: Tx) -> AbsenceList {
  AbsenceList { items: tx.all<Absence>("select * from {me.absences()} order by first_day, id") }
}

fn undo_absence(me: Housemate, edit tx: Tx, id: Int) {
  tx.must_change("delete from {me.own_absences()} where id = {id}")
}

// Returns every housemate with their absences, in the order that they were added.
pub fn residents(me: Housemate, edit tx: Tx) -> List<Resident> {
  all = list_absences(me, edit tx).items
  kitchens.people(me, edit tx).map(person => {
    own = all.filter(absence => absence.housemate_id == person.id)
    Resident(
      person.id,
      person.moved_in.day_number(),
      own.map(absence => between(absence.first_day, absence.last_day)),
    )
  })
}

pub fn between(first: Date, last: Date) -> Days {
  Days { first: first.day_number(), last: last.day_number() }
}
