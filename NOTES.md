# Notes

## Open questions
1. Should a plan stop at minute 1,000,000? For now it doesn't, so near that minute a plan, `now` or
   `safe_at` may give a step or a start that then can't be reported or asked about.

## Rules that must always hold
In a painting, each of these holds by its student's own dry minutes.

1. Color never passes through a dry area.
2. If my color will run somewhere that the teacher didn't intend, however far, I'm told.
3. A proposed order has every step exactly once, and keeps the teacher's layers in sequence.
4. A proposed order makes each intended blend while both areas are wet, and lets nothing else mix.
5. If the plan overruns the class, it says by exactly how many minutes.
6. A step that I'm told is safe doesn't bleed, and doesn't skip a layer.
7. Nobody else sees or changes my progress, my percent or my checks, or can ask `now` about my
   painting. No step of mine is recorded twice.
8. If I paint a step marked `misses_a_blend: false` at once and in the teacher's time, I can still
   make, without a bleed, every blend that the reply didn't list as missed or in the way.
9. If I keep to the plan from the start, I'm never left without one, and never given a later end than
   the exercise's at my percent. While any dry minute is moved by checks, I count as having strayed.
10. I'm never told to paint a step, or that it's safe to, without being told of all my work that it
    belongs under.
11. If all that a safe step's `check_first` names is really dry, the step doesn't bleed, however slowly
    the rest of what I haven't found dry is drying.
12. Paint is never taken as dry in a minute when I found it wet, or as wet once I've found it dry.
13. `now` gives the same step, start, end and overrun as my plan for that minute.
14. If I paint the step that `now` gives at its `start`, and all that its `check_first` names is really
    dry, it doesn't bleed.
15. No plan or instruction gives up a blend without naming it.
16. A request with a query name that its route doesn't take changes nothing.

## Other rules

### Paint
- A step is wet from its start until its dry minute, and a neighbor may begin then. Unless checks move
  it, that's its drying time after its end: `drying_percent` of the teacher's, rounded up.
- Touching goes both ways, so only one of two areas has to name the other.
- Any two wet steps that meet are a bleed unless a blend names both, even with one color or one area.
- A path counts only if all of it is wet in the same minute, so a wet area doesn't carry the color
  of a neighbor that has since dried.
- A blend doesn't excuse color that runs onward. If sky blends with hill, and hill with lake, sky
  reaching lake is unwanted, unless one blend names all three.
- A bleed is reported once for each two steps, at the step that first lets them meet.
- A blend lets all its steps mix. Each two of them that touch have to be wet together: the second
  begins before the first is dry.

### Exercises
- "The teacher's layers" means two things. Steps on one area stay in the order listed, and if the
  teacher numbers the layers, a whole layer is painted before the next begins.
- An exercise can't be edited, and can't be deleted while anyone has a painting of it (409).
- It's refused (400, with the field) if a name is repeated or unknown, if a step's layer is lower than
  that of the step before, or if a step of a blend touches no other step of that blend.

### Plans
- A plan has one step at a time. It needn't keep the teacher's `wait_minutes`, and works out its own.
- The same question always gets the same plan. With up to eight steps left, a tie goes to the order
  that follows the teacher's for longest.
- With over eight steps left, rule 9 is all that's asked. A plan may be longer than the best, or be
  overlooked, and the end may shift for a student who has strayed.
- If the blends can't all be made without a bleed, no order is proposed, and the reply names the
  blends that were in the way. `no_order_found` is an answer (200), not an error.
- The painting needn't be dry when the class ends. The overrun counts to the end of the last step,
  and the minute at which everything is dry is given beside it.
- A student's plan gives up a blend only once its painted step has dried. Its totals count what's
  already painted.
- A painting's plan and `now`, whatever their status, have the `missed_blends` that `next` gives for
  that minute, and leave it out when it's empty.

### Progress
- The server has no clock for the class. The student says which minute it is.
- If `minute` is left out, it's the later of the last stroke's end and the latest check, even one that
  moved no dry minute. An earlier one is refused (400).
- A painting's percent is set when it's started, and can't be changed.
- If a report has no `end`, the step took as long as the teacher says.
- Reports may come in any order, and one that bled or skipped a layer is kept. A step that's already
  painted, or that overlaps another in time, is refused (409).
- "Safe" is about bleeds and layers. A step may be safe and still be marked `misses_a_blend`.
- Just when the plan is `no_order_found`, `next` has its `blends` as `blends_in_the_way`. For the marks
  alone, those pairs may mix but needn't blend.
- A step that was skipped and then painted over is still to be done. It keeps its place and its times
  in `next` and in the plan, so it may be safe, and `belongs_under` names what it would cover.
- A step that would join wet paint in which colors have already bled isn't safe.
- `safe_at` assumes that nothing else is painted in the meantime.

### Checks
- A wet check puts a step's dry minute at least three minutes after it. A dry check puts it no later
  than its own minute, and wins over those three minutes. That goes for the past too.
- A check is refused for the first of these: a bad field (400), a step that isn't reported (409
  `not_painted`), a minute before the step's end (400), and having the step wet at or after a minute at
  which it was found dry (409 `contradicts_a_check`).
- A painting's forecast gives `missed_blends` as of the last stroke's end, even after a later check. So
  a blend whose first half was found dry since then is missed in `next`, and not yet in the forecast.
- A step's checks are taken back all together, or with its stroke. An unknown step is 400 there too.
- Checks that move no dry minute don't change the plan for a given minute.
- A step stays in `check_first` until it's found dry, however long ago it was painted, and even if its
  drying time is 0 or it may mix with the safe step.

### The one thing to do now
- `now` takes `minute` as the painting's plan does, goes by the plan for that minute, and changes nothing.
- It's `paint` if the plan's first step starts at that minute, `wait` if it starts later, `done` if
  every step is reported, and `no_order_found` (200) if the plan is.
- Its `end` and `overrun_minutes` are the whole plan's. Its `check_first` is what `next` would give for
  the step at its `start`, if nothing more were reported, so a `wait` may name paint that's still wet.
- `paint` and `wait` have the step's `belongs_under`, and leave it out when it's empty.

### Requests
- Every route but `/healthz` refuses a query name that it doesn't take, with or without a value: 400,
  code `unknown_name`, and the first such name as the `field`. A bare `?` is fine.
- That comes after 401 and 403, and before the id, the body or any value is looked at.
- `/healthz` gives 503 unless the database answers within two seconds, and recovers with no restart.

### Access
- One server is one school. Everyone who is signed in reads every exercise. A student's progress is
  theirs alone, even from the teacher.
- Rule 7 needn't hold against the admin, who runs the school's accounts and is trusted. They can't
  reach a painting with their own token, but can give its student's account a new one, and use that.
- A new `ADMIN_TOKEN` ends only the old `ADMIN_TOKEN`, and no token that was issued to an account.
- Others may tell that paintings exist, but not whose they are or what's in them: paintings are
  numbered in turn, and an exercise that has one can't be deleted.

### Limits
- An exercise has up to 100 areas, 100 steps and 200 blends. A name has up to 64 bytes, a title 200
  characters, and a duration 1,440 minutes. A reported minute is at most 1,000,000.
- A report whose step would end after that is refused (400, field `end`), whether or not it gives its
  `end`. A painting that already has such a stroke still opens.
- `drying_percent` is a whole number from 25 to 400, and may take a drying time past 1,440 minutes.
  A null or an empty one is refused (400).
- A name or a title with the character U+0000 is refused (400), since Postgres can't store it.
- A teacher keeps up to 1,000 exercises, and a student 1,000 paintings (409 `over_quota`).
- A request's body is at most 4 MiB for an exercise, and otherwise 64 KiB.
- With 100 steps, `next` and `now` each answer within about two seconds, plan or no plan.
