# Reviews

## 2027-01-09, at e77290c

**No bug found.** All of this was tried on the built server:
- The forecast, `next`, plan and `now` against a separate model that tries every order. They agreed at
  26,934 moments of 4,000 paintings of up to eight steps, with checks, percents, skips and late strokes.
- Following `now` to the end on over 1,000 exercises of 10 to 40 steps, most from a minute late.
- 235 exercises of 12 to 100 steps, and 15 built to be slow. None gave an error or took over 2 s.
- Odd names, the ends of each range, strangers, repeats, 40 clashing reports at once, a class of 40
  painting at once, and a restart. A database outage wasn't tried.

### For the owner to decide
Each of these could hurt a user, though no rule forbids it. The worst is first.

1. **With over eight steps, `now` can drop a student who did just as it said.** Take areas 0 to 19 in
   a row, with one step each, and a blend of each three in turn. List the steps in this order, as
   area:minutes/drying: `16:3/30 13:3/3 18:1/30 2:1/20 17:2/5 1:1/10 14:3/20 19:1/30 3:3/3 0:1/3 15:1/5
   11:1/10 6:2/5 4:3/3 8:3/30 9:1/20 12:1/10 5:2/5 7:1/3 10:2/3`. At minute 1, `now` says to paint 2.
   Report that, and it says `no_order_found`, though the rest of the plan that it went by still works.
   Starting a minute late is straying, so rule 9 doesn't apply. Milder, with 12 steps and four blends of
   two, following `now` moved the end from 50 to 66. Should following a plan always be safe?
2. **A blend is planned with no time to spare.** In README.md's lake, leave out the boat, blend the
   hill with the lake, and report the sky at 0. The plan has the lake at 6, dry at 21, and the hill at 20.
   If the sky is found wet at 20, the blend is lost. Should plans leave a margin where the class has time?
3. **`now` and the plan give up a blend without saying so.** After 2, `now` is `no_order_found` at
   minute 20, and at 21 it's a plain `wait` for the hill. Only `next` says that the blend is missed.
4. **A teacher can be told that an exercise has no order, or overruns by far more than it must.** With a
   class of 60, the plan for 1 ends at 109, but following `now` from minute 0 ends at 75. Blend each two
   in turn instead, and list `5:3/10 3:3/20 2:3/3 7:3/3 8:3/30 11:2/20 10:2/5 16:3/5 18:3/20 17:1/3
   14:2/30 19:1/30 4:3/5 12:3/3 13:3/5 1:1/30 15:1/20 9:3/20 6:2/20 0:3/30`. That's `no_order_found`,
   though 0 to 19 in turn, with waits, makes every blend with no bleed. No reply says that its search
   wasn't complete.
5. **The two seconds are for one caller.** With 100 steps of which two touch, `now` took 0.8 s. When 30
   students asked at once, on four cores, the last waited 10 s. With 16 steps, the last waited 0.2 s.
6. **A misspelled query is ignored,** though a misspelled field in a body is refused. So
   `now?minutes=12` answers for the default minute, and `plan?drying_precent=400` for 100 percent.
7. **Two gaps in access, which NOTES.md accepts.** The admin can read a student's painting by giving
   their account a new token. And any student's painting keeps a teacher from deleting an exercise,
   which can't be edited either, so a faulty one stays on the list.

## 2027-01-09, a second look, at ec42633

**No bug found.** This tried what the first review didn't, all on the built server:
- A database that's down or hung gives 503, and the server recovers by itself. 20 students sent 1,200
  strokes and checks, with retries and idempotency keys, while the database's connections were cut at
  random and the server was killed. None was lost or saved twice.
- Two servers on one database, with clashing strokes, clashing checks, and an exercise deleted as a
  painting of it began. Just one side won each time.
- The plan and `next` on 2,594 exercises of 8 to 100 steps, with layers, several coats and blends of up to
  100. None gave an error or took over 1.6 s. Mutating the slowest to slow them further didn't reach that.
- Following a teacher's order that works, on 487 exercises of 10 to 30 steps at three percents. At all
  7,756 moments there was a plan that ended no later.
- Reused idempotency keys, paging while rows are deleted, odd JSON and queries, odd names in `?step=`,
  the longest forecast (73 MB), and README.md's examples as they're written.

### More for the owner to decide
No rule forbids these either. The worst is first. Shore is the exercise in TICKET.md.

8. **One impossible blend silences the warnings for the others.** Give Shore a blend of hill and lake.
   Add a sail that takes 5 minutes, touches the boat and blends with it, and let both dry in 0. Report the
   sky at 0. `next` marks the lake `misses_a_blend: false`, but painting it then loses its blend with the
   hill. If boat and sail dry in 5, the lake is rightly `true`. `next` doesn't say that there's no plan,
   so a student can't tell which meaning the mark has. Should it guard the blends that can still be made?
9. **A dry room can leave a student with no instruction, however long they wait.** In Shore, let sky,
   hill and lake all touch, dry in 8, and be one blend. At 100 percent there's a plan. A painting at 60 is
   accepted, but `now` is `no_order_found` at minute 0, and still at 500. A blend is only given up once
   half of it has dried, so the student has to begin unguided. Should a plan give it up, and say so?
10. **A plan may run a color into wet paint that holds one it mustn't meet.** Give Shore two blends, sky
    with hill and hill with lake. The plan has the lake at 0, the hill at 5 and the sky at 15. The hill took
    in the lake's color at 5 and is wet until 20, but no bleed is shown, since the lake dries at 15.
    NOTES.md has that as a rule. On real paper, wouldn't the lake's color reach the sky?
11. **Correcting a stroke forgets that it was found wet.** In Shore, report the sky at 0 and find it wet
    at 20. To correct its end to 4, take it back and report it again. The hill is then safe at 20, though
    `check_first` does name the sky. Neither reply says that a check was dropped.
12. **An ignored query (see 6) can also lose data.** `DELETE /paintings/:id?step=sky`, with `/strokes`
    left out, deletes the whole painting. `DELETE /paintings/:id/checks?step=sky&minute=3` deletes the
    sky's checks at any minute. Both give 204. Should a delete refuse a query that it doesn't know?
13. **With just ten steps, a plan can end at 63 where 10 would do** (see 4). Take areas 0 to 8 in a row,
    with a one-minute step each, and a blend of each three in turn. 0, 3 and 6 dry in 30, and the others
    in 1. Report 6 at 0, and the plan ends at 9. Add a tenth one-minute step that touches nothing and dries
    in 1, and it ends at 63. README.md warns of three times as long, and only if the listed order fails.
14. **`/healthz` says `ok` while the database is down,** and the routes that need it give 503.
