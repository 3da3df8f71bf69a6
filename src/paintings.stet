// The routes for paintings. A painting is one student's attempt at an exercise.
import error
import json { Json }
import sql { Row }
import server/db { Page, Tx }
import server/http { Created, SignedIn }
import server/owned
import server/row
import server/verbs { Verbs }
import ./access
import ./exercises

const max_per_student = 1000

pub fn add_routes(edit router: http.Router<Text>) {
  router.change("POST /paintings", start_painting)
  router.read("GET /paintings", list_paintings)
  router.change("DELETE /paintings/:id", delete_painting)
}

data NewPainting is Json { exercise_id: Int }
data Painting is Json, Row { id: Int, exercise_id: Int }

fn start_painting(student: SignedIn<Text>, edit tx: Tx, new: NewPainting) -> Created<Painting> {
  _ = exercises.load(student, edit tx, new.exercise_id)
  own = access.own_paintings(student)
  if row.required(tx.one<Int>("select count(*) from {own}")) >= max_per_student {
    fail error.conflict("A student can keep {max_per_student} paintings.", code: "over_quota")
  }

  Created(
    row.required(
      tx.execute_one<Painting>(
        "insert into {own} (exercise_id) values ({new.exercise_id}) returning *"
      )
    )
  )
}

fn list_paintings(student: SignedIn<Text>, paging: owned.Wanted<100>) -> Page<Painting> {
  db.page<Painting>(access.own_paintings(student), "id", paging.page())
}

fn delete_painting(student: SignedIn<Text>, edit tx: Tx, id: Int) {
  tx.must_change("delete from {access.own_paintings(student)} where id = {id}")
}
