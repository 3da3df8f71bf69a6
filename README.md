# Where Wet Paint Runs

An HTTP service, on Postgres, for watercolor classes. A teacher describes an exercise. The service
follows the wet areas that touch at each step, reports each unwanted color path, and proposes an
order that uses the drying time. Students report their progress, and learn what's safe to paint next.
SPEC.md has the brief, and NOTES.md the rules.

## Run it

```sh
stet build
export ADMIN_TOKEN=$(openssl rand -hex 24)
kit/bin/with-database tmp/main &
```

That serves 127.0.0.1:8080 from a development database. In production, set `DATABASE_URL` (Postgres
14 or later) and run `tmp/main` itself. `HOST` and `PORT` say where it listens, and `HOSTS` lists the
names that it answers to.

## Try it

Times are whole minutes since the class began. The admin, who stands in for a teacher and a student
here, can do all that they can.

```sh
call() {
  curl -s -X "$1" "http://127.0.0.1:8080$2" -H "authorization: Bearer $ADMIN_TOKEN" \
    ${3:+-H "content-type: application/json" -d "$3"}
}

call POST /exercises '{
  "title": "Lake at dusk", "class_minutes": 22,
  "areas": [
    {"name": "sky", "touches": ["hill"]}, {"name": "hill", "touches": ["lake"]},
    {"name": "lake"}, {"name": "boat"}
  ],
  "steps": [
    {"name": "sky", "area": "sky", "color": "blue", "minutes": 5, "drying_minutes": 15},
    {"name": "hill", "area": "hill", "color": "green", "minutes": 5, "drying_minutes": 10},
    {"name": "lake", "area": "lake", "color": "violet", "minutes": 5, "drying_minutes": 10},
    {"name": "boat", "area": "boat", "color": "red", "minutes": 5, "drying_minutes": 5}
  ]
}'
call GET /exercises/1/forecast  # At minute 10, blue and violet meet by way of the wet hill.
call GET /exercises/1/plan      # Sky at 0, lake at 5, boat at 10, hill at 20: 3 minutes over.

call POST /paintings '{"exercise_id": 1}'
call POST /paintings/1/strokes '{"step": "sky", "start": 0, "end": 7}'
call GET /paintings/1/next      # The lake and the boat are safe. The hill is safe at minute 22.
```

An exercise may also have `blends`, such as `[["sky", "hill"]]`: steps whose colors are meant to run
together. A step may have a `layer` (1 if not given), and `wait_minutes`, the teacher's pause before it.

| Route | Who | What it does |
|---|---|---|
| `POST /accounts` | admin | Adds `{name, role}`, where the role is `student`, `teacher` or `admin`. |
| `POST /accounts/:id/token` | admin | Gives the account a bearer token, and ends its last one. |
| `POST /exercises` | teacher | Adds an exercise. |
| `DELETE /exercises/:id` | its teacher | Deletes it. |
| `GET /exercises`, `GET /exercises/:id` | any account | Lists them, or shows one. |
| `GET /exercises/:id/forecast` | any account | Follows the teacher's order: bleeds, missed blends and overrun. |
| `GET /exercises/:id/plan` | any account | Proposes an order, with its overrun, or says `no_order_found`. |
| `POST /paintings`, `GET /paintings` | any account | Starts a painting of `{exercise_id}`, or lists one's own. |
| `GET /paintings/:id` | its student | Gives the forecast of what has been reported. |
| `DELETE /paintings/:id` | its student | Deletes it. |
| `POST /paintings/:id/strokes` | its student | Reports `{step, start, end}`. `end` may be left out. |
| `DELETE /paintings/:id/strokes?step=` | its student | Takes a report back. |
| `GET /paintings/:id/next?minute=` | its student | Sorts the steps that are left into `safe`, `wait` and `later`. |
| `GET /paintings/:id/plan?minute=` | its student | Proposes an order for them. |
| `GET /healthz` | anyone | Says that the server is up. |

Lists come in pages: send a page's `next` as `?after=` to get the one that follows. To retry a write
safely, send it with an `Idempotency-Key` header.

## Steps that miss a blend

`next` marks each safe step with `misses_a_blend`, supposing that it's painted at that minute and in
the teacher's time.

- If the painting's plan at that minute gives an order, the mark is `false` when the rest can then
  still be painted, waiting where needed, with no bleed, with the layers kept, and making every blend
  that isn't already missed. Otherwise it's `true`, as it is for a step that begins a blend too soon.
  A step that the plan starts at that very minute is always `false`.
- The search can overlook an order with over eight steps left, or where blends share several steps.
  There alone, a step for which no order is found may be `true` though one exists. Plans have a
  search of their own, so after a step marked `false`, a plan can still overlook the order that's left.
- If the plan is `no_order_found`, the mark says only whether one more blend will have dried unmade
  by the time that the step is finished.

## What's proved, and what's tested

**Proved,** given which steps touch, blend and lie over each other, and when each is wet:
- Color never passes through a dry area, and reaches every wet area that it has a wet path to
  (src/wet.stet).
- Each bleed that's found is real, and any two colors that meet unintended, in any minute and by a
  path of any length, are found (src/bleeds.stet).
- A step that's judged safe causes no bleed and skips no layer. One that's held back has a true
  reason (src/advice.stet).
- A step that the plan starts at the minute asked about isn't judged to miss a blend
  (src/lookahead.stet).
- The overrun is exactly the minutes by which the last step ends after the class (src/timeline.stet).
- A student's progress never has a step twice, or two steps at once (src/progress.stet).

**Checked on every call:** a proposed order has every step exactly once, keeps the teacher's times
and layers, makes each blend that's still possible while both areas are wet, and causes no bleed. The
check is proved to enforce that (src/plan_rules.stet). The search isn't, and an order that failed the
check would be an error, not a reply. When there's a plan, a step is judged to miss no blend only if a
whole order that paints it at that minute has passed the same check (src/lookahead.stet).

**Only tested:**
- Working out from the teacher's description which steps touch, blend and lie over each other, and
  when each is wet. These tests compare with a minute-by-minute model (src/model.tests).
- That the search ends, finds an order, and finds a short one. With up to eight steps left it tries
  every order. With more it's a heuristic, so there may be a shorter order, or one where it found none.
- That a step marked `misses_a_blend: true` really has no such order, which is compared with the model
  for up to five steps left, and the marks when there's no plan.
- The minute at which a step becomes safe, and the lists of open and missed blends.
- Turning the answers into replies, saving and loading, who may see what, quotas, retries, and
  requests that arrive at once.
