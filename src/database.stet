// The tables, and whether the database is there.
import tasks
import server/db
import server/idempotency_sql

pub type Migrations {}

// At startup the server runs any of these that it hasn't run before. To change a table, add a step
// at the end, and never edit one that has run.
pub Migrations is db.Schema {
  steps = [
    db.app_id("89b621b13c9f135a"),
    idempotency_sql.create_table,
    db.step(
      "create_account",
      """
        create table account (
          id bigserial primary key,
          name text not null,
          role text not null,
          token_hash bytea unique);
        insert into account (name, role) values ('admin', 'admin')
        """,
    ),
    db.step(
      "create_exercise",
      """
        create table exercise (
          id bigserial primary key,
          teacher_id bigint not null references account,
          title text not null,
          description jsonb not null);
        create index exercise_by_teacher on exercise (teacher_id, id)
        """,
    ),
    db.step(
      "create_painting",
      """
        create table painting (
          id bigserial primary key,
          student_id bigint not null references account,
          exercise_id bigint not null references exercise);
        create index painting_by_student on painting (student_id, id);
        create index painting_by_exercise on painting (exercise_id)
        """,
    ),
    // `step` is a position in the exercise's list of steps.
    db.step(
      "create_stroke",
      """
        create table stroke (
          painting_id bigint not null references painting on delete cascade,
          step integer not null,
          start_minute integer not null,
          end_minute integer not null,
          primary key (painting_id, step),
          check (0 <= start_minute and start_minute < end_minute))
        """,
    ),
    db.step(
      "add_painting_drying_percent",
      """
        alter table painting add column drying_percent integer not null default 100
          check (drying_percent between 25 and 400)
        """,
    ),
    // Of a step's checks only these three can matter, so repeating one takes no more room.
    db.step(
      "add_stroke_checks",
      """
        alter table stroke
          add column last_found_wet integer check (last_found_wet >= end_minute),
          add column first_found_dry integer check (first_found_dry >= end_minute),
          add column last_found_dry integer,
          add check (last_found_wet < first_found_dry)
        """,
    ),
  ]
}

// A health check may first have to wait for another, and both have to fit in five seconds.
const health_timeout = 2s

pub fn is_answering() -> Bool {
  tasks.limit_waits(health_timeout, () => db.one<Int>("select 1") == 1) catch _ { false }
}
