# Where Wet Paint Runs

An HTTP service, on Postgres, for watercolor classes. A teacher describes an exercise. The service
follows the wet areas that touch at each step, reports each unwanted color path, and proposes an
order that uses the drying time. Students report their progress and how their paper is drying, and
learn what's safe to paint next. SPEC.md has the brief, and NOTES.md the rules.

## Run it

```sh
stet build
export ADMIN_TOKEN=$(openssl rand -hex 24)
kit/bin/with-database tmp/main &
```

That serves 127.0.0.1:8080 from a development database. In production, set `DATABASE_URL` (Postgres
14 or later) and run `tmp/main` itself. `HOST` and `PORT` say where it listens, and `HOSTS` lists the
names that it answers to.

To change the admin's token, restart with a new `ADMIN_TOKEN`. That ends only the old `ADMIN_TOKEN`.
**Tokens that were issued to accounts outlive it,** even those of admins, including account 1. To end
one, give its account another with `POST /accounts/:id/token`. If the old `ADMIN_TOKEN` leaked, there may
be accounts that you don't know of, and no route lists them. So end every account's token at once, by
running `update account set token_hash = null` on the database, and then hand out new ones.

## Try it

Times are whole minutes since the class began. The admin, who stands in for a teacher and a student
here, can do all that they can.

```sh
call() {
  curl -s -X "$1" "http://127.0.0.1:8080$2" -H "authorization: Bearer $ADMIN_TOKEN" \
    ${3:+-H "content-type: application/json" -d "$3"}
}

call POST /exercises '{
  "title": "Lake at dusk", "class_minutes": 22,
  "areas": [
    {"name": "sky", "touches": ["hill"]}, {"name": "hill", "touches": ["lake"]},
    {"name": "lake"}, {"name": "boat"}
  ],
  "steps": [
    {"name": "sky", "area": "sky", "color": "blue", "minutes": 5, "drying_minutes": 15},
    {"name": "hill", "area": "hill", "color": "green", "minutes": 5, "drying_minutes": 10},
    {"name": "lake", "area": "lake", "color": "violet", "minutes": 5, "drying_minutes": 10},
    {"name": "boat", "area": "boat", "color": "red", "minutes": 5, "drying_minutes": 5}
  ]
}'
call GET /exercises/1/forecast  # At minute 10, blue and violet meet by way of the wet hill.
call GET /exercises/1/plan      # Sky at 0, lake at 5, boat at 10, hill at 20: 3 minutes over.

call POST /paintings '{"exercise_id": 1}'
call POST /paintings/1/strokes '{"step": "sky", "start": 0, "end": 7}'
call GET /paintings/1/next      # The lake and the boat are safe. The hill is safe at minute 22.
```

An exercise may also have `blends`, such as `[["sky", "hill"]]`: steps whose colors are meant to run
together. A step may have a `layer` (1 if not given), and `wait_minutes`, the teacher's pause before it.

| Route | Who | What it does |
|---|---|---|
| `POST /accounts` | admin | Adds `{name, role}`, where the role is `student`, `teacher` or `admin`. |
| `POST /accounts/:id/token` | admin | Gives the account a bearer token, and ends its last one. |
| `POST /exercises` | teacher | Adds an exercise. |
| `DELETE /exercises/:id` | its teacher | Deletes it. |
| `GET /exercises`, `GET /exercises/:id` | any account | Lists them, or shows one. |
| `GET /exercises/:id/forecast?drying_percent=` | any account | Follows the teacher's order: bleeds, missed blends and overrun. |
| `GET /exercises/:id/plan?drying_percent=` | any account | Proposes an order, with its overrun, or says `no_order_found`. |
| `POST /paintings`, `GET /paintings` | any account | Starts a painting of `{exercise_id, drying_percent}`, or lists one's own. |
| `GET /paintings/:id` | its student | Gives the forecast of what has been reported. |
| `DELETE /paintings/:id` | its student | Deletes it. |
| `POST /paintings/:id/strokes` | its student | Reports `{step, start, end}`. `end` may be left out. The step has to end by minute 1,000,000. |
| `DELETE /paintings/:id/strokes?step=` | its student | Takes a report back, with its checks. |
| `POST /paintings/:id/checks` | its student | Reports `{step, minute, found}`, and gives the step's `dry` minute. |
| `DELETE /paintings/:id/checks?step=` | its student | Takes back all of that step's checks. |
| `GET /paintings/:id/next?minute=` | its student | Sorts the steps that are left into `safe`, `wait` and `later`. |
| `GET /paintings/:id/plan?minute=` | its student | Proposes an order for them. |
| `GET /paintings/:id/now?minute=` | its student | Gives the one thing to do, by that order. |
| `GET /healthz` | anyone | Says `ok`, or gives 503 within about five seconds while the database is down or hung. |

Lists come in pages of up to 100, or of `?limit=`: send a page's `next` as `?after=` to get the one that
follows. To retry a write safely, send it with an `Idempotency-Key` header. Every route but `/healthz`
refuses a query name that it doesn't take, as it does an unknown field in a body, with 400 and the code
`unknown_name`.

## Going by your own paper

The teacher's drying times are guesses, and a plan starts a neighbor in the very minute that the guess
runs out. So allow for the room, and touch the paper before you paint beside it.

```sh
call GET '/exercises/1/plan?drying_percent=150'  # Hill at 0, boat at 5, sky at 20, lake at 25.
call POST /paintings '{"exercise_id": 1, "drying_percent": 150}'
call POST /paintings/2/strokes '{"step": "hill", "start": 0}'  # It should be dry at 20.
call POST /paintings/2/strokes '{"step": "boat", "start": 5}'
call GET '/paintings/2/next?minute=20'  # The sky is safe, with "check_first": ["hill"].

call POST /paintings/2/checks '{"step": "hill", "minute": 20, "found": "wet"}'  # {"dry": 23}
call GET /paintings/2/next              # At minute 20, the sky has to wait until 23.
call POST /paintings/2/checks '{"step": "hill", "minute": 22, "found": "dry"}'  # {"dry": 22}
call GET /paintings/2/next              # At minute 22 it's safe, with "check_first": [].
```

**The room.** `drying_percent` is a whole number from 25 to 400, and is 100 if it's left out. Each
drying time is that percent of the teacher's, rounded up.

**Checks.** A step's dry minute starts as its end plus that drying time. If it was found `"wet"`, it's
three minutes after the latest such check, if that's later. Then if it was found `"dry"`, it's the
earliest such check, if that's sooner. **The three minutes are a guess,** so touch it again. The
painting's forecast, `next` and plan all go by these minutes, for the past too, so a check can reveal a
bleed, reopen a blend or lose one.

**What to touch.** Each entry of `safe` has `check_first`, in the teacher's order. It names the reported
steps that are taken to be dry but haven't been found so, and that touch this step or any wet step that
its color would reach. If all of those are really dry, the step doesn't bleed, however slowly the rest
is drying. That only guards against bleeds: **a blend can still dry sooner than forecast.**

## The one thing to do now

With a wet brush in your hand, ask `now`. It goes by your plan for that minute, and changes nothing.

```sh
call POST /paintings '{"exercise_id": 1}'
call GET /paintings/3/now
# {"status":"paint","minute":0,"step":"sky","start":0,"check_first":[],"end":25,"overrun_minutes":3}
call POST /paintings/3/strokes '{"step": "sky", "start": 0}'
call POST /paintings/3/strokes '{"step": "lake", "start": 5}'
call POST /paintings/3/strokes '{"step": "boat", "start": 10}'
call GET /paintings/3/now
# {"status":"wait","minute":15,"step":"hill","start":20,"check_first":["sky","lake"],"end":25,"overrun_minutes":3}
call POST /paintings/3/strokes '{"step": "hill", "start": 20}'
call GET '/paintings/3/now?minute=40'
# {"status":"done","minute":40,"end":25,"overrun_minutes":3}
```

`step` and `start` are those of the plan's first step, and `end` and `overrun_minutes` are the whole
plan's. At `start`, touch what `check_first` names, and paint if it's all dry. If the step would cover
work that's already painted, the reply also has `belongs_under`. If the plan is `no_order_found`, the
reply has that status and the `minute`, and no step. **With no plan, go by `next`,** as "Steps that miss
a blend" says.

A blend is given up once its first half has dried. From then on `now` and the plan, whatever their
status, name it in `missed_blends`, such as `[["lake", "hill"]]`. That's the list that `next` gives for
the same minute, but they leave it out when it's empty.

## How good a plan is

Every plan can be painted as it stands. If the teacher's own order works, there's a plan that ends no
later, for the exercise and for a student who has kept to that order's times, at that percent and with
no dry minute moved. But a plan isn't always the shortest, and `no_order_found` doesn't always mean
that there's no order. Call the blends *tangled* if one that has three or more steps shares a step with
another.

- **With up to eight steps left,** the plan is the shortest, and is found if there is one. If the
  blends are tangled, the search has a limit on its work, which about one in a thousand densely
  tangled exercises reaches. The plan is then the best that was found. And with tangled blends, a
  student who keeps to the plan may, very rarely, be held to it though a quicker order exists.
- **With more than eight left,** the search is a heuristic, so there may be a shorter order. It
  begins with *cautious* orders, which never have two steps wet together if they may not mix and
  blends could join them. If it finds none, it looks for any order for each group of steps that blends
  and layers tie together, and then shortens the whole. That too has a limit on its work, so it can
  overlook the order of a large group. If one long run of overlapping blends is listed in an order
  that doesn't work, the plan can take three times as long as it needs to, or not be found.

## Keeping to the plan

A student *keeps to the plan* if, from their first step, they paint at just the times of the exercise's
plan at their own percent, or of a plan that they were given while they kept to it. Whenever they ask,
from the end of one step up to the planned start of the next, they get a plan, and it ends no later than
the exercise's. With over eight steps left, it's the rest of the exercise's plan. After that, its order
may differ, and it may end sooner. No plan is saved, so it makes no difference whether they've asked
before.

A student who has strayed, even by starting a minute late, is planned for afresh each time. Even if they
follow each new plan, or `now`, their end may shift, and with over eight steps left **the next answer may
be `no_order_found`.** While checks have moved any dry minute, a student counts as having strayed. Checks
that move none don't change the plan for a given minute.

## Steps that miss a blend

`next` marks each safe step with `misses_a_blend`, supposing that it's painted at that minute and in
the teacher's time.

- If the painting's plan at that minute gives an order, the mark is `false` when the rest can then
  still be painted, waiting where needed, with no bleed, with the layers kept, and making every blend
  that isn't already missed. Otherwise it's `true`, as it is for a step that begins a blend too soon.
  A step that the plan starts at that very minute is always `false`.
- The search can overlook an order with over eight steps left, or where the blends are tangled.
  There alone, a step for which no order is found may be `true` though one exists. Plans have a
  search of their own, so after a step marked `false`, a plan can still overlook the order that's left.
- If the plan is `no_order_found`, `next` has `blends_in_the_way`, which is the plan's `blends`. Those
  pairs are set aside: they may still mix, but needn't blend. The mark then means the same for all the
  other blends, with the same limits on the search. `open_blends` still lists a pair that's set aside.

So **if you have no plan, go by `next`:** paint a safe step that's marked `false`, or wait and ask again
if there's none. The pairs that are set aside are one choice. They needn't be the fewest, and they may
change as you paint, so read the list each time.

## Steps that belong under what's painted

Each entry of `safe` and `wait`, and each step of a plan, has `belongs_under`. It names the reported
steps that the teacher's layers put after this one: later on the same area, or in a higher layer. They
come in the teacher's order, whether they're wet or dry. The list is empty unless the student has
skipped the step and painted over it. `now` has it too, but leaves it out when it's empty.

## What's proved, and what's tested

**Proved.** The proofs start from the teacher's description, the percent, and the reported strokes and
checks, and end at what a reply says. They share three limits:
- They don't rule out an error in place of a reply. Saving, loading and writing JSON are only tested.
- "Wet" and "dry" go by the service's dry minutes, which real paper may not keep to.
- That `bleeds`, `check_first` and `belongs_under` have no repeats, and that the last two are in the
  teacher's order, is only tested.

Exercises and progress:
- A description within the limits is accepted exactly when its names, layers and blends are valid. Which
  steps touch, may mix, have to blend and lie over each other is then just what it says
  (src/exercise.stet, against the definitions at the end of src/description.stet).
- Without checks, a step is wet from its start until its drying time after its end. That time is the
  room's percent of the teacher's, rounded up. The teacher's own order is timed with just the teacher's
  pauses (src/exercise.stet, src/wet.stet, src/timeline.stet).
- A student's progress never has a step twice, or two steps at once. No other stroke is refused as a
  conflict (src/progress.stet).
- A check of the paper puts its step's dry minute just where "Checks" says, and moves no other. So paint
  is never taken as dry in a minute when it was found wet, or as wet once it's been found dry
  (src/checks.stet, src/progress.stet). The rules below hold however checks have moved the dry minutes,
  apart from keeping to the plan.
- A well-formed check is refused for the first of these, and for nothing else: its step isn't reported,
  it's before that step's end, or it contradicts another. It then changes nothing (src/progress.stet).

Forecasts:
- Color never passes through a dry area, and reaches every wet area that it has a wet path to
  (src/wet.stet). Each area in a step's `reaches` has such a path. That none is left out of that list
  is only tested.
- Any two colors that meet unintended, in any minute and by a path of any length, are listed as a bleed.
  Each bleed has the right steps and colors, and its path is wet as the step that it's listed under
  begins (src/bleeds.stet, src/views.stet). That this is the first such step is only tested.

`next` (src/advice.stet, src/lookahead.stet, src/views.stet):
- Each step that's left is in one of `safe`, `wait` and `later`. A `safe` step has all that lies under it
  painted, and doesn't bleed if it's painted at that minute and nothing else is. A `wait` step would be
  part of the bleed that's shown. A `later` step lies over the unpainted step that's named.
- If all that a safe step's `check_first` names is dry, the step doesn't bleed, even if everything else
  that hasn't been found dry is still wet. The list names only steps that "What to touch" describes.
  That it names all of those is only tested.
- A step that the plan starts at the minute asked about is never marked as missing a blend.
- `blends_in_the_way` is there exactly when the plan is `no_order_found`, and is that plan's `blends`.
- Each `belongs_under`, here, in a plan and in `now`, names all of the student's work that the layers put
  after its step, and nothing else.

Plans and `now` (src/planner.stet, src/views.stet):
- A plan's reply has just the steps, times and pauses of the order that was verified, as below.
- In a plan or a forecast, `end` and `dry` count every step, painted or planned. The overrun is exactly
  the minutes by which the last step ends after the class.
- In a painting that's finished by its plan, any two steps that should blend are wet together, or are in
  the plan's `missed_blends`. That holds because each order is verified. The plan and `now` always have
  the same list as `next`. That it names no other pair is only tested.
- `now` gives the same step, start, end and overrun as the plan for that minute. It's `paint` if that
  step starts then, `wait` if it starts later, and `no_order_found` exactly when the plan is. It's `done`
  only if every step is reported. That a finished painting is always `done` is only tested.
- The step that `now` gives is unpainted, and has all that lies under it painted. Painted at `start`, it
  doesn't bleed if all that `check_first` names is dry, however slowly the rest is drying. That holds
  because each order is verified. That the list is the very one that `next` would give is only tested.
- If the exercise has a plan, a student who keeps to it gets one whenever they ask in time, and it ends
  no later than the exercise's. That isn't promised to a student who has strayed, even if they then do
  all that they're told. See "Keeping to the plan".

**Checked on every call.** The search for an order isn't proved. So each order is verified before it's
sent, by code that is proved (src/plan_rules.stet), and one that failed would be an error, not a reply.
Nothing verifies that there's no order after a `no_order_found`, or that a plan is short.
- A proposed order has each step that's left exactly once, takes the teacher's `minutes` for it, keeps
  the layers among those steps, and causes no bleed.
- It makes each blend while both areas are wet, if only by a minute. It gives up only a blend whose
  painted step has already dried.
- A step is marked `misses_a_blend: false` only if a whole order that paints it at that minute has been
  verified. With no plan, that order also gives up the pairs in `blends_in_the_way`, and no others
  (src/lookahead.stet, src/views.stet).
- The database refuses a second row for one step of a painting.

**Only tested,** against a minute-by-minute model that calls none of the program (src/model.tests):
- Each part of a forecast, of `next` and of a plan, and the step that `now` gives, on random exercises
  and careless paintings, with checks and without (src/replies.tests). That includes `safe_at`,
  `blends_into`, and the open and missed blends. The blends that `no_order_found` names are tested to
  be real and still unmade, but not to be the fewest.
- What "How good a plan is" says about up to eight steps left, and which of two equal orders is chosen
  (src/planner.tests). With more, a few plans are compared with a full search or a known best.
- That a plan ends no later than a teacher's order that works, on exercises of 14 steps, and that it's
  found for exercises of 30 and 100 steps that were drawn around an order (src/planner.tests). That
  planning in groups loses no order is tested with up to seven steps left (src/groups.tests).
- That after a step marked `misses_a_blend: true`, no order really makes every blend that isn't set
  aside (src/views.tests). That's tested on random paintings with up to five steps left, and on fixed
  ones with six to 12, and with 100 in separate parts. With over eight left and tangled blends, only
  cautious orders are counted.

**Only tested,** on a few plans (src/planner.tests): that checks which move no dry minute don't change the
plan, that a moved one counts as straying, and that a student who keeps to the plan gets no error.

**Only tested,** on the running server (src/main.tests, test/largest.py):
- That progress, percents and checks are private. Scenes are played twice, with a student's stroke,
  percent or check and with none or another, and the exercise's teacher, a classmate, the admin and a
  stranger get the same replies from every route. How long a reply takes isn't compared, and NOTES.md
  says what others can still tell, and what the admin is trusted not to do.
- That the routes save and load the right strokes, percents and checks, and send the right records as
  JSON. Of a step's checks, only the latest wet one and the earliest and latest dry ones are saved, and
  the replies are compared with those for the whole list.
- That each route refuses a query name that it doesn't take, and then changes nothing.
- That `/healthz` gives 503 while the database is down or hung, and `ok` again once it's back.
- Which minute is asked about if none is given, and that an earlier one is refused.
- That an exercise's forecast and plan at a percent are those of one that's written with such times.
- Roles, quotas, retries, requests that arrive at once, and that the searches end in time. The longest
  are timed by slow/longest_searches.py, which is run by hand.
