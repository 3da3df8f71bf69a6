// The routes for paintings. A painting is one student's attempt at an exercise.
import error
import json { Json }
import sql { Row }
import server/db { Page, Tx }
import server/http { Created, SignedIn }
import server/row
import server/verbs { Verbs }
import ./access
import ./checks { Check, Found }
import ./description { Name, StepId }
import ./exercise { DryingPercent, Exercise }
import ./exercises
import ./progress { Progress }
import ./queries { Paging, RouteQuery }
import ./timeline
import ./views/forecast { Forecast }
import ./views/next { Advice }
import ./views/now { Instruction, instruction }
import ./views/plan { ProposalView, proposal }
import ./wet { Stroke }

const max_per_student = 1000

pub fn add_routes(edit router: http.Router<Text>) {
  router.change("POST /paintings", start_painting)
  router.read("GET /paintings", list_paintings)
  router.read("GET /paintings/:id", show_painting)
  router.change("DELETE /paintings/:id", delete_painting)
  router.change("POST /paintings/:id/strokes", report_stroke)
  router.change("DELETE /paintings/:id/strokes", take_back_stroke)
  router.change("POST /paintings/:id/checks", report_check)
  router.change("DELETE /paintings/:id/checks", take_back_checks)
  router.with(exercises.planning, slow => {
    slow.read("GET /paintings/:id/next", show_next)
    slow.read("GET /paintings/:id/plan", show_plan)
    slow.read("GET /paintings/:id/now", show_now)
  })
}

// Each of those routes that reads a query has to be listed here, or its names are refused.
pub const route_queries: List<RouteQuery> = [
  queries.reads<Paging>("GET /paintings"),
  queries.reads<WhichStep>("DELETE /paintings/:id/strokes"),
  queries.reads<WhichStep>("DELETE /paintings/:id/checks"),
  queries.reads<When>("GET /paintings/:id/next"),
  queries.reads<When>("GET /paintings/:id/plan"),
  queries.reads<When>("GET /paintings/:id/now"),
]

data NewPainting is Json { exercise_id: Int, drying_percent: DryingPercent = 100 }
data Painting is Json, Row { id: Int, exercise_id: Int, drying_percent: DryingPercent }

fn start_painting(student: SignedIn<Text>, edit tx: Tx, new: NewPainting) -> Created<Painting> {
  _ = exercises.load(student, edit tx, new.exercise_id, new.drying_percent)
  own = access.own_paintings(student)
  if row.required(tx.one<Int>("select count(*) from {own}")) >= max_per_student {
    fail error.conflict("A student can keep {max_per_student} paintings.", code: "over_quota")
  }

  Created(row.required(tx.execute_one<Painting>("""
    insert into {own} (exercise_id, drying_percent)
    values ({new.exercise_id}, {new.drying_percent}) returning *
    """)))
}

fn list_paintings(student: SignedIn<Text>, paging: Paging) -> Page<Painting> {
  db.page<Painting>(access.own_paintings(student), "id", paging.page())
}

fn delete_painting(student: SignedIn<Text>, edit tx: Tx, id: Int) {
  tx.must_change("delete from {access.own_paintings(student)} where id = {id}")
}

data SavedStroke is Row {
  step: StepId,
  start_minute: Int,
  end_minute: Int,
  last_found_wet: Int? = none,
  first_found_dry: Int? = none,
  last_found_dry: Int? = none,  // This moves no dry minute, but it may be the latest check.
}

fn SavedStroke.checks(self) -> List<Check> {
  saved: [(Found, Int?)] = [
    (:wet, @last_found_wet),
    (:dry, @first_found_dry),
    (:dry, @last_found_dry),
  ]
  saved.filter_map(((found, minute)) => Check { step: @step, minute: try minute, found })
}

// Fails with 404 unless the painting is this student's.
fn load(student: SignedIn<Text>, edit tx: Tx, id: Int) -> (Exercise, Progress) {
  painting = error.found(tx.find<Painting>(access.own_paintings(student), id))
  exercise = exercises.load(student, edit tx, painting.exercise_id, painting.drying_percent)
  var progress = Progress()
  for saved in tx.all<SavedStroke>("select * from {access.own_strokes(student, id)}") {
    stroke = Stroke(exercise, saved.step, saved.start_minute, saved.end_minute)
    progress.record(stroke) catch _ { panic("a stroke is checked before it's saved") }
    for check in saved.checks() {
      _ = progress.record_check(exercise, check) catch _ { panic("a refused check isn't saved") }
    }
  }

  (exercise, progress)
}

fn show_painting(student: SignedIn<Text>, request: http.Request, id: Int) -> Forecast {
  (exercise, progress) = db.snapshot(tx => load(student, edit tx, id))
  request.compute(() => Forecast(exercise, progress.strokes))
}

const last_minute = 1_000_000  // This leaves room for the slowest exercise that can be described.

type ClassMinute = Int where 0 <= it <= last_minute

// Without an `end`, the step took as long as the teacher says.
data Report is Json { step: Name, start: ClassMinute, end: ClassMinute? = none }
data Recorded is Json { start: Int, end: Int, dry: Int }

fn report_stroke(
  student: SignedIn<Text>,
  edit tx: Tx,
  id: Int,
  report: Report,
) -> Created<Recorded> {
  (exercise, so_far) = load(student, edit tx, id)
  step = step_named(exercise, report.step)
  end = report.end else (report.start + exercise.steps[step].minutes)
  if end <= report.start {
    fail error.with_field(error.bad_request("must be after start"), "end")
  }

  if end > last_minute {
    fail error.with_field(error.bad_request("would be after minute {last_minute}"), "end")
  }

  stroke = Stroke(exercise, step, report.start, end)
  var progress = so_far
  progress.record(stroke) catch conflict { fail error.conflict(code: "{conflict}") }
  tx.insert(access.own_strokes(student, id).under_parent(id), SavedStroke {
    step,
    start_minute: stroke.start,
    end_minute: stroke.end,
  })

  Created(Recorded { start: stroke.start, end: stroke.end, dry: stroke.dry })
}

data WhichStep is http.Query { step: Name }

// This is for a report that was wrong. The step's checks go with it.
fn take_back_stroke(student: SignedIn<Text>, edit tx: Tx, id: Int, which: WhichStep) {
  (exercise, _) = load(student, edit tx, id)
  step = step_named(exercise, which.step)
  tx.must_change("delete from {access.own_strokes(student, id)} where step = {step}")
}

data CheckReport is Json { step: Name, minute: ClassMinute, found: Found }
data Checked is Json { dry: Int }

fn report_check(
  student: SignedIn<Text>,
  edit tx: Tx,
  id: Int,
  report: CheckReport,
) -> Created<Checked> {
  (exercise, so_far) = load(student, edit tx, id)
  check = Check {
    step: step_named(exercise, report.step),
    minute: report.minute,
    found: report.found,
  }

  var progress = so_far
  dry = progress.record_check(exercise, check) catch refusal {
    fail match refusal {
      :before_its_end => error.with_field(error.bad_request("is before that step ends"), "minute")
      :not_painted | :contradicts_a_check => error.conflict(code: "{refusal}")
    }
  }

  // `least` and `greatest` pass over a null.
  changes: sql.Assign<access.Strokes> = match check.found {
    :wet => "last_found_wet = greatest(last_found_wet, {check.minute})"
    :dry => """
      first_found_dry = least(first_found_dry, {check.minute}),
      last_found_dry = greatest(last_found_dry, {check.minute})
      """
  }

  tx.must_change("update {access.own_strokes(student, id)} set {changes} where step = {check.step}")
  Created(Checked { dry })
}

fn take_back_checks(student: SignedIn<Text>, edit tx: Tx, id: Int, which: WhichStep) {
  (exercise, _) = load(student, edit tx, id)
  step = step_named(exercise, which.step)
  tx.must_change("""
    update {access.own_strokes(student, id)}
    set last_found_wet = null, first_found_dry = null, last_found_dry = null
    where step = {step} and (last_found_wet is not null or first_found_dry is not null)
    """)
}

fn step_named(exercise: Exercise, name: Str) -> StepId {
  error.check_field("step", exercise.find_step(name), "isn't the name of a step")
}

data When is http.Query { minute: ClassMinute? = none }

// If the student doesn't say what minute it is, they've just finished their last stroke or check.
fn When.minute_after(self, progress: Progress) -> Int {
  end = timeline.end_of(progress.strokes)
  latest = max(end, progress.last_checked() else end)
  minute = @minute else return latest
  if minute < latest {
    reason: error.Sentence = if latest == end {
      "is before the last stroke ends, at {end}"
    } else {
      "is before the latest check, at {latest}"
    }

    fail error.with_field(error.bad_request(reason), "minute")
  }

  minute
}

// Gives a `view` of the painting at the minute that's asked about.
fn view_at<R: Copy + Owned>(
  student: SignedIn<Text>,
  request: http.Request,
  id: Int,
  when: When,
  view: pure fn(Exercise, Progress, Int) -> R,
) -> R {
  (exercise, progress) = db.snapshot(tx => load(student, edit tx, id))
  minute = when.minute_after(progress)
  request.compute(() => view(exercise, progress, minute))
}

fn show_next(student: SignedIn<Text>, request: http.Request, id: Int, when: When) -> Advice {
  view_at(student, request, id, when, Advice.new)
}

fn show_plan(student: SignedIn<Text>, request: http.Request, id: Int, when: When) -> ProposalView {
  view_at(student, request, id, when, proposal)
}

fn show_now(student: SignedIn<Text>, request: http.Request, id: Int, when: When) -> Instruction {
  view_at(student, request, id, when, instruction)
}
