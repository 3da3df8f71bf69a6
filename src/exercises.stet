// The routes by which teachers add exercises, and everyone reads them. An exercise is never edited,
// so what a student has reported always refers to the steps that they were given.
import error
import json { Json }
import sql { Row }
import server/db { Page, Tx }
import server/http { Created, SignedIn }
import server/row
import server/verbs { Verbs }
import ./access { Teacher }
import ./description { Description }
import ./exercise { DryingPercent, Exercise }
import ./progress { Progress }
import ./queries { Paging, RouteQuery }
import ./timeline
import ./validation { Fault }
import ./views/forecast { Forecast }
import ./views/plan { ProposalView, proposal }

const max_per_teacher = 1000

// A search can take longer than a request's usual share. It runs beside the other requests.
pub const planning = http.Options { cpu: 3s }

pub fn add_routes(edit router: http.Router<Text>) {
  // This has room for the largest description, even with some indentation.
  router.with(http.Options { max_body: 4 << 20 }, large => {
    large.change("POST /exercises", add_exercise)
  })

  router.read("GET /exercises", list_exercises)
  router.query("GET /exercises/:id", show_exercise)
  router.read("GET /exercises/:id/forecast", show_forecast)
  router.with(planning, slow => slow.read("GET /exercises/:id/plan", show_plan))
  router.change("DELETE /exercises/:id", delete_exercise)
}

// Each of those routes that reads a query has to be listed here, or its names are refused.
pub const route_queries: List<RouteQuery> = [
  queries.reads<Paging>("GET /exercises"),
  queries.reads<Room>("GET /exercises/:id/forecast"),
  queries.reads<Room>("GET /exercises/:id/plan"),
]

data Added is Json, Row { id: Int }

fn add_exercise(teacher: Teacher, edit tx: Tx, described: Description) -> Created<Added> {
  _ = Exercise(described) catch mistake {
    fail error.with_field(refusal(mistake.fault), mistake.field)
  }

  own = access.own_exercises(teacher)
  if row.required(tx.one<Int>("select count(*) from {own}")) >= max_per_teacher {
    fail error.conflict("A teacher can keep {max_per_teacher} exercises.", code: "over_quota")
  }

  Created(row.required(tx.execute_one<Added>("""
    insert into {own} (title, description) values ({described.title}, {json.AsText(described)})
    returning id
    """)))
}

fn refusal(fault: Fault) -> error.Error {
  reason: error.Sentence = match fault {
    :repeated_name => "is already in this list"
    :unknown_area => "isn't the name of an area"
    :unknown_step => "isn't the name of a step"
    :layer_out_of_order => "is lower than the layer of the step before"
    :isolated_step => "touches no other step of its blend"
  }

  error.bad_request(reason, code: "{fault}")
}

data Listed is Json, Row { id: Int, teacher_id: Int, title: Text }

fn list_exercises(reader: SignedIn<Text>, paging: Paging) -> Page<Listed> {
  db.page<Listed>(access.all_exercises(reader), "id", paging.page())
}

data Saved is Row { id: Int, description: json.AsText<Description> }

fn show_exercise(reader: SignedIn<Text>, edit tx: Tx, id: Int) -> Description {
  error.found(tx.find<Saved>(access.all_exercises(reader), id)).description.value
}

// Fails with 404 if there's no such exercise.
pub fn load(
  reader: SignedIn<Text>,
  edit tx: Tx,
  id: Int,
  drying_percent: DryingPercent,
) -> Exercise {
  described = show_exercise(reader, edit tx, id)
  Exercise(described, drying_percent) catch _ { panic("an exercise is checked before it's saved") }
}

data Room is http.Query { drying_percent: DryingPercent = 100 }

fn show_forecast(reader: SignedIn<Text>, request: http.Request, id: Int, room: Room) -> Forecast {
  exercise = db.snapshot(tx => load(reader, edit tx, id, room.drying_percent))
  request.compute(() => Forecast(exercise, timeline.as_written(exercise)))
}

fn show_plan(reader: SignedIn<Text>, request: http.Request, id: Int, room: Room) -> ProposalView {
  exercise = db.snapshot(tx => load(reader, edit tx, id, room.drying_percent))
  request.compute(() => proposal(exercise, Progress(), 0))
}

// While a student has a painting of it, the foreign key refuses this with 409.
fn delete_exercise(teacher: Teacher, edit tx: Tx, id: Int) {
  tx.must_change("delete from {access.own_exercises(teacher)} where id = {id}")
}
