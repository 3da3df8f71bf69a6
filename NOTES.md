# Notes

## Rules that must always hold
In a painting, each of these holds by its student's own dry minutes.

1. Color never passes through a dry area.
2. If my color will run somewhere that the teacher didn't intend, however far, I'm told.
3. A proposed order has every step exactly once, and keeps the teacher's layers in sequence.
4. A proposed order makes each intended blend while both areas are wet, and lets nothing else mix.
   No plan or instruction gives up a blend without naming it.
5. If the plan overruns the class, it says by exactly how many minutes.
6. A step that `next` calls safe, or that `now` gives, skips no layer and doesn't bleed if I paint it
   at the minute given. If all that its `check_first` names is really dry, that's so however slowly the
   rest of what I haven't found dry is drying.
7. I'm never told to paint a step, or that it's safe to, without being told of all my work that it
   belongs under.
8. If I paint a step marked `misses_a_blend: false` at once and in the teacher's time, I can still
   make, without a bleed, every blend that the reply didn't list as missed or in the way.
9. If I keep to the plan from the start, I'm never left without one, and never given a later end than
   the exercise's at my percent. While any dry minute is moved by checks, I count as having strayed.
10. `now` gives the same step, start, end and overrun as my plan for that minute.
11. Paint is never taken as dry in a minute when I found it wet, or as wet once I've found it dry.
12. No step of mine is recorded twice.
13. Nobody else, not even my teacher, sees or changes my progress, my percent or my checks, or can ask
    `now` about my painting. "Access" says how far the admin is trusted.
14. A request with a query name that its route doesn't take changes nothing.

## Other rules
These are the ones that neither SPEC.md nor README.md gives.

### Paint
- A step is wet from its start until its dry minute, and a neighbor may begin then.
- Touching goes both ways, so only one of two areas has to name the other.
- Any two wet steps that meet are a bleed unless a blend names both, even with one color or one area.
- A path counts only if all of it is wet in the same minute, so a wet area doesn't carry the color
  of a neighbor that has since dried.
- A blend doesn't excuse color that runs onward. If sky blends with hill, and hill with lake, sky
  reaching lake is unwanted, unless one blend names all three.
- A bleed is reported once for each two steps, at the step that first lets them meet.
- A blend lets all its steps mix. Each two of them that touch have to be wet together: the second
  begins before the first is dry.

### Exercises
- "The teacher's layers" means two things. Steps on one area stay in the order listed, and if the
  teacher numbers the layers, a whole layer is painted before the next begins.
- An exercise can't be edited, and can't be deleted while anyone has a painting of it (409).
- It's refused (400, with the field) if a name is repeated or unknown, if a step's layer is lower than
  that of the step before, or if a step of a blend touches no other step of that blend.

### Plans
- A plan has one step at a time. It needn't keep the teacher's `wait_minutes`, and works out its own.
- The same question always gets the same plan. With up to eight steps left, a tie goes to the order
  that follows the teacher's for longest.
- `no_order_found` is an answer (200), not an error. In `now` it has the `minute`, and no step.
- `now` is `paint` if the plan's first step starts at that minute, `wait` if it starts later, and `done`
  if every step is reported. No plan is saved, so asking for one, or for `now`, changes nothing.
- A student who has kept to the times of a teacher's order that works, at their own percent and with no
  dry minute moved, gets a plan that ends no later than that order.
- A student who keeps to the plan gets the rest of the exercise's plan while over eight steps are left.
  After that its order may differ, and it may end sooner. With tangled blends they may, very rarely, be
  held to it though a quicker order exists.
- Checks that move no dry minute don't change the plan for a given minute.
- The painting needn't be dry when the class ends. The overrun counts to the end of the last step,
  and the minute at which everything is dry is given beside it.

### Progress
- The server has no clock for the class. The student says which minute it is.
- If `minute` is left out, it's the later of the last stroke's end and the latest check, even one that
  moved no dry minute. An earlier one is refused (400).
- A painting's percent is set when it's started, and can't be changed.
- If a report has no `end`, the step took as long as the teacher says.
- Reports may come in any order, and one that bled or skipped a layer is kept. A step that's already
  painted, or that overlaps another in time, is refused (409).
- "Safe" is about bleeds and layers. A step may be safe and still be marked `misses_a_blend`, or have
  been skipped and painted over.
- A step that would join wet paint in which colors have already bled isn't safe.
- `safe_at` assumes that nothing else is painted in the meantime.
- For the marks alone, the `blends_in_the_way` may mix but needn't blend. `open_blends` still lists them.

### Checks
- A check is refused for the first of these: a bad field (400), a step that isn't reported (409
  `not_painted`), a minute before the step's end (400), and having the step wet at or after a minute at
  which it was found dry (409 `contradicts_a_check`).
- A painting's forecast gives `missed_blends` as of the last stroke's end, even after a later check. So
  a blend whose first half was found dry since then is missed in `next`, and not yet in the forecast.
- A step stays in `check_first` until it's found dry, however long ago it was painted, and even if its
  drying time is 0 or it may mix with the safe step.
- The `check_first` of `now` is what `next` would give for the step at its `start`, if nothing more
  were reported, so a `wait` may name paint that's still wet.

### Requests
- An unknown query name is refused with or without a value, and the first one is the `field`. That comes
  after 401 and 403, and before the id, the body or any value is looked at. A bare `?` is fine.
- Taking back the stroke or the checks of an unknown step is refused (400).
- `/healthz` gives 503 unless the database answers within two seconds, and recovers with no restart.

### Access
- One server is one school, and everyone who is signed in reads every exercise.
- The admin runs the school's accounts and is trusted. They can't reach a painting with their own token,
  but can give its student's account a new one, and use that.
- Others may tell that paintings exist, but not whose they are or what's in them: paintings are
  numbered in turn, and an exercise that has one can't be deleted.

### Limits
- An exercise has up to 100 areas, 100 steps and 200 blends. A name has up to 64 bytes, a title 200
  characters, and a duration 1,440 minutes.
- A minute that's reported or asked about is at most 1,000,000. A report whose step would end after that
  is refused (400, field `end`), whether or not it gives its `end`. A saved stroke that ends later is
  still read.
- A plan doesn't stop at minute 1,000,000. So near that minute a plan, `now` or `safe_at` may give a
  step or a start that then can't be reported or asked about.
- `drying_percent` may take a drying time past 1,440 minutes. A null or an empty one is refused (400).
- A name or a title with the character U+0000 is refused (400), since Postgres can't store it.
- A teacher keeps up to 1,000 exercises, and a student 1,000 paintings (409 `over_quota`).
- A request's body is at most 4 MiB for an exercise, and otherwise 64 KiB.
