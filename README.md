# Where Wet Paint Runs

Watercolor runs into any neighboring area that is still wet, and onward from there. This HTTP service
helps a class to avoid that. A teacher describes an exercise, learns where its colors would bleed, and
gets an order that uses the drying time for other areas. Students report what they've painted, and are
told what is safe to paint next. The data is kept in Postgres.

## One class, from start to finish

Run these commands in one shell, from the top of the project. You need `stet`, `curl` and `openssl`. They
begin by building the server and starting it on 127.0.0.1:8080, with a development database that is kept
between runs. The ids below are those of a first run, and the server's log goes to tmp/server.log.

```sh
stet build
export ADMIN_TOKEN=$(openssl rand -hex 24)
kit/bin/with-database tmp/main 2> tmp/server.log &
until curl -sf http://127.0.0.1:8080/healthz; do sleep 1; done

# Sends a request, given a token, a method, a path and perhaps a body.
call() {
  curl -s -w '\n' -X "$2" "http://127.0.0.1:8080$3" -H "authorization: Bearer $1" \
    -H "content-type: application/json" -d "${4:-}"
}
```

The admin adds a teacher and a student, and gives each of them a token.

```sh
call $ADMIN_TOKEN POST /accounts '{"name": "Tess", "role": "teacher"}'  # {"id":2}
call $ADMIN_TOKEN POST /accounts '{"name": "Ann", "role": "student"}'   # {"id":3}
TESS=$(call $ADMIN_TOKEN POST /accounts/2/token | cut -d '"' -f 4)
ANN=$(call $ADMIN_TOKEN POST /accounts/3/token | cut -d '"' -f 4)
```

### The teacher prepares

Tess says which areas touch, and how long each step takes to paint and to dry. Every time is a whole
number of minutes, and the class begins at minute 0.

```sh
call $TESS POST /exercises '{
  "title": "Shore", "class_minutes": 25,
  "areas": [
    {"name": "sky", "touches": ["hill"]}, {"name": "hill", "touches": ["lake"]},
    {"name": "lake"}, {"name": "boat"}
  ],
  "steps": [
    {"name": "sky", "area": "sky", "color": "blue", "minutes": 5, "drying_minutes": 15},
    {"name": "hill", "area": "hill", "color": "green", "minutes": 5, "drying_minutes": 10},
    {"name": "lake", "area": "lake", "color": "violet", "minutes": 5, "drying_minutes": 10},
    {"name": "boat", "area": "boat", "color": "red", "minutes": 5, "drying_minutes": 5}
  ]
}'
call $TESS GET /exercises/1/forecast
call $TESS GET /exercises/1/plan
call $TESS GET '/exercises/1/plan?drying_percent=150'
```

The *forecast* follows her own order, and shows that it would bleed: at minute 10, the lake's violet
meets the sky's blue by way of the wet hill. The *plan* avoids that. It has the sky at 0, the lake at 5,
the boat at 10 and the hill at 20, which just fits the class. In a damp room, where drying takes 150
percent as long, the plan begins with the hill and overruns by 5 minutes.

### A student paints

Ann starts a painting, and asks `now` for the one thing to do. She reports each step as she paints it.

```sh
call $ANN POST /paintings '{"exercise_id": 1}'
call $ANN GET /paintings/1/now
# {"status":"paint","minute":0,"step":"sky","start":0,"check_first":[],"end":25,"overrun_minutes":0}
call $ANN POST /paintings/1/strokes '{"step": "sky", "start": 0}'
# {"start":0,"end":5,"dry":20}
call $ANN GET /paintings/1/next
```

She can also choose for herself. `next` says that the lake and the boat are `safe`, and that the hill
has to `wait` until minute 20. She paints those two, and asks again.

```sh
call $ANN POST /paintings/1/strokes '{"step": "lake", "start": 5}'
call $ANN POST /paintings/1/strokes '{"step": "boat", "start": 10}'
call $ANN GET /paintings/1/now
# {"status":"wait","minute":15,"step":"hill","start":20,"check_first":["sky","lake"],"end":25,"overrun_minutes":0}
```

Drying times are only guesses, so `check_first` tells her what to touch before she paints the hill. At
minute 20 the lake is dry, but the sky is still wet. She reports both *checks*, and is told to wait.

```sh
call $ANN POST /paintings/1/checks '{"step": "lake", "minute": 20, "found": "dry"}'
call $ANN POST /paintings/1/checks '{"step": "sky", "minute": 20, "found": "wet"}'
call $ANN GET /paintings/1/now
# {"status":"wait","minute":20,"step":"hill","start":23,"check_first":["sky"],"end":28,"overrun_minutes":3}
```

Two minutes later the sky is dry. She paints the hill, and finishes two minutes after the class.

```sh
call $ANN POST /paintings/1/checks '{"step": "sky", "minute": 22, "found": "dry"}'
call $ANN POST /paintings/1/strokes '{"step": "hill", "start": 22}'
call $ANN GET /paintings/1/now
# {"status":"done","minute":27,"end":27,"overrun_minutes":2}
kill $!  # This stops the server.
```

## The routes

| Route | Who | What it does |
|---|---|---|
| `POST /accounts` | admin | Adds `{name, role}`, where the role is `student`, `teacher` or `admin`. |
| `POST /accounts/:id/token` | admin | Gives the account a bearer token, and ends its last one. |
| `POST /exercises` | teacher | Adds an exercise. |
| `DELETE /exercises/:id` | its teacher | Deletes it. |
| `GET /exercises`, `GET /exercises/:id` | any account | Lists them, or shows one. |
| `GET /exercises/:id/forecast?drying_percent=` | any account | Follows the teacher's order: bleeds, missed blends and overrun. |
| `GET /exercises/:id/plan?drying_percent=` | any account | Proposes an order, with its overrun, or says `no_order_found`. |
| `POST /paintings`, `GET /paintings` | any account | Starts a painting of `{exercise_id, drying_percent}`, or lists one's own. |
| `GET /paintings/:id` | its student | Gives the forecast of what has been reported. |
| `DELETE /paintings/:id` | its student | Deletes it. |
| `POST /paintings/:id/strokes` | its student | Reports `{step, start, end}`. `end` may be left out. |
| `DELETE /paintings/:id/strokes?step=` | its student | Takes a report back, with its checks. |
| `POST /paintings/:id/checks` | its student | Reports `{step, minute, found}`, and gives the step's `dry` minute. |
| `DELETE /paintings/:id/checks?step=` | its student | Takes back all of that step's checks. |
| `GET /paintings/:id/next?minute=` | its student | Sorts the steps that are left into `safe`, `wait` and `later`. |
| `GET /paintings/:id/plan?minute=` | its student | Proposes an order for them. Its totals count what's painted too. |
| `GET /paintings/:id/now?minute=` | its student | Gives that plan's first step, with its `end` and overrun. |
| `GET /healthz` | anyone | Says `ok`, or gives 503 within about five seconds while the database is down or hung. |

The admin can do all that a teacher can. Lists come in pages of 100, or of a smaller `?limit=`. Send a
page's `next` as `?after=` to get the one that follows. To retry a write safely, send it with an
`Idempotency-Key` header. An unknown field in a body is refused with 400 and the code `unknown_name`,
and so is an unknown query name on any route but `/healthz`.

## The fine print

NOTES.md has the rules that must always hold, the limits, and the smaller rules that aren't given here.

### Drying

`drying_percent` is a whole number from 25 to 400, and is 100 if it's left out. A step's dry minute is
its end plus that percent of the teacher's drying time, rounded up. Finding the step wet puts that minute
at least three minutes after the check. Finding it dry puts it no later than the check, and wins over
those three minutes. **The three minutes are a guess,** so touch it again. Every answer about a painting
goes by these minutes, even for the past, so a check can reveal a bleed, reopen a blend or lose one.

`check_first` names the steps that are taken to be dry but haven't been found so, and that touch this
step or any wet step that its color would reach. They come in the teacher's order. Touching them only
guards against bleeds, so **a blend can still dry sooner than forecast.**

### Layers

A step may have a `layer`, which is 1 if it's left out, and `wait_minutes`, the teacher's pause before it.
`next` lists a step as `later` while something under it is unpainted. If a student skips a step and
paints over it, it's still to be done, and its `belongs_under` names the painted steps that it would
cover, wet or dry, in the teacher's order. Every safe, waiting and planned step has that list. `now`
has it only when it isn't empty.

### Blends

An exercise may have `blends`, such as `[["sky", "hill"]]`, which are steps whose colors are meant to run
together. A plan makes each blend while both areas are wet, if only by a minute. A blend is given up
once its first half has dried, and `next` then names it in `missed_blends`. The painting's plan and `now`
have the same list, whatever their status, but leave it out when it's empty.

`next` marks each safe step with `misses_a_blend`, supposing that it's painted at that minute and in the
teacher's time. The mark is `false` if the rest can then still be painted, waiting where needed, with no
bleed, with the layers kept, and making every blend that isn't already missed. Otherwise it's `true`, as
it is for a step that begins a blend too soon.

If no order is found that makes every blend, the plan and `now` say `no_order_found`, and the plan's
`blends` are the pairs in the way. `next` then lists those as `blends_in_the_way`, and its marks guard
only the others. So **if you have no plan, go by `next`:** paint a safe step that's marked `false`, or
wait and ask again if there's none. The pairs in the way needn't be the fewest, and may change as you paint.

### How good a plan is

Every plan can be painted as it stands, and if the teacher's own order works, the exercise's plan ends no
later. The rest depends on how many steps are left, and on whether the blends are *tangled*, which means
that one with three or more steps shares a step with another.

- With up to eight steps left, the plan is the shortest, and is found if there is one. With tangled
  blends, the search may, rarely, run out of work and give the best that it has found.
- With more than eight left, **there's no bound on how much longer a plan may be than it needs to.** One
  painting of ten steps was planned to end at minute 63, where 10 would do. An order may also be
  overlooked, so `no_order_found` doesn't always mean that there's none.
- With more than eight left, or tangled blends, a mark may be `true` though an order exists. And after a
  step that's marked `false`, the plan may overlook the order that's left.

A student *keeps to the plan* if, from their first step, they paint at just the times of the exercise's
plan at their own percent, or of a plan that they were given while they kept to it. Whenever they ask,
from the end of one step up to the planned start of the next, they get a plan that ends no later than
the exercise's. A student who starts even a minute late, or whose checks have moved a dry minute, has
strayed, and is planned for afresh each time. Even if they do all that they're told, their end may shift,
and with over eight steps left **the next answer may be `no_order_found`.**

### Running it for a school

Set `DATABASE_URL` to a database on Postgres 14 or later, and run `tmp/main` itself. `HOST` and `PORT`
say where it listens, and `HOSTS` lists the names that it answers to.

With 100 steps, `next` and `now` each answer within about two seconds, plan or no plan, but **that's for
one caller.** When 30 students asked at once, on four cores, the last waited 10 seconds. With 16 steps,
the last waited 0.2 seconds.

To change the admin's token, restart with a new `ADMIN_TOKEN`. **Tokens that were issued to accounts
outlive that,** even those of admins, including account 1. To end one, give its account another. If the
old `ADMIN_TOKEN` leaked, there may be accounts that you don't know of, and no route lists them. So run
`update account set token_hash = null` on the database to end every token, and then hand out new ones.

## What's proved, and what's only tested

`stet prove --thorough` checks the proofs, and `stet test --thorough --scripts` runs the tests.

### Proved

The proofs start from the teacher's description, the percent, and the reported strokes and checks, and
end at what a reply says. They don't rule out an error in place of a reply. "Wet" and "dry" go by the
service's dry minutes, which real paper may not keep to.

- **An exercise means what the teacher wrote.** Within the limits, it's accepted exactly when its names,
  layers and blends are valid.
- **Dry minutes are as "Drying" says.** Paint is never taken as dry in a minute when it was found wet, or
  as wet once it's been found dry. A student's progress never has a step twice, or two steps at once. No
  other stroke is refused as a conflict, and a well-formed check is refused only for the reasons that
  NOTES.md gives.
- **Color never passes through a dry area, and no bleed goes unreported.** A forecast lists any two colors
  that meet unintended, in any minute and by a path of any length. Each path that it shows is wet.
- **`next` accounts for every step that's left.** A `safe` step skips no layer, and doesn't bleed if it's
  painted at that minute and nothing else is. If all that its `check_first` names is dry, that's so
  however slowly the rest is drying. A `wait` step would be part of the bleed that's shown, and a `later`
  step lies over the unpainted step that's named. The step that the plan starts at that minute is never
  marked as missing a blend.
- **`belongs_under` names all of the student's work that a step would cover,** and nothing else.
- **The overrun is exact,** and `end` and `dry` count every step, painted or planned.
- **The replies agree.** `now` has the plan's first step, start, end and overrun, and is `done` only if
  every step is reported. The plan, `now` and `next` have the same missed blends, and `next` has the
  plan's blends in the way.
- **A student who keeps to the plan** gets one whenever they ask in time, and it ends no later than the
  exercise's.

### Checked on every call

The search for an order isn't proved. So each order is verified before it's sent, by code that is proved
(src/plan_rules.stet), and one that failed would be an error, not a reply.

- A plan has each step that's left exactly once, in the teacher's time, keeps the layers among those
  steps, and causes no bleed. So the step that `now` gives is safe at its `start`, as a `safe` step is.
- A plan makes each blend, unless its painted half has already dried and it's in `missed_blends`.
- A step is marked `misses_a_blend: false` only if a whole order that paints it at that minute has been
  verified. With no plan, that order may also give up the `blends_in_the_way`.

### Only tested

- **That a plan is short, that one is found, and that a `true` mark is deserved.** Small exercises are
  compared with a model that tries every step at every minute, and calls none of the program
  (src/model.tests). With over eight steps left, there are only fixed samples, of up to 100 steps.
- **The other details of the replies,** which are compared with that model on random paintings. Those
  include `safe_at`, `blends_into` and the open blends, the step that a bleed is listed under, that
  `reaches` and `check_first` leave nothing out, that `missed_blends` has nothing extra, the order of
  lists and that they have no repeats, and that a finished painting is `done`.
- **That checks count as straying** only if they move a dry minute.
- **Everything about the server** (src/scenes): saving, loading, JSON, roles, quotas, retries, requests
  that arrive at once, query names, the minute that's assumed, and `/healthz`.
- **That progress, percents and checks are private.** Scenes are played twice, differing only in what one
  student does, and everyone else has to get the same replies. How long a reply takes isn't compared.
- **That answers come in time.** test/largest.py sends the largest exercises to the built server, and
  slow/longest_searches.py, which is run by hand, times the longest searches.
