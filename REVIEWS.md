# Reviews

## 2027-01-09, at e77290c

**No bug found.** All of this was tried on the built server:
- The forecast, `next`, plan and `now` against a separate model that tries every order. They agreed at
  26,934 moments of 4,000 paintings of up to eight steps, with checks, percents, skips and late strokes.
- Following `now` to the end on over 1,000 exercises of 10 to 40 steps, most from a minute late.
- 235 exercises of 12 to 100 steps, and 15 built to be slow. None gave an error or took over 2 s.
- Odd names, the ends of each range, strangers, repeats, 40 clashing reports at once, a class of 40
  painting at once, and a restart. A database outage wasn't tried.

### For the owner to decide
Each of these could hurt a user, though no rule forbids it. The worst is first.

1. **With over eight steps, `now` can drop a student who did just as it said.** Take areas 0 to 19 in
   a row, with one step each, and a blend of each three in turn. List the steps in this order, as
   area:minutes/drying: `16:3/30 13:3/3 18:1/30 2:1/20 17:2/5 1:1/10 14:3/20 19:1/30 3:3/3 0:1/3 15:1/5
   11:1/10 6:2/5 4:3/3 8:3/30 9:1/20 12:1/10 5:2/5 7:1/3 10:2/3`. At minute 1, `now` says to paint 2.
   Report that, and it says `no_order_found`, though the rest of the plan that it went by still works.
   Starting a minute late is straying, so rule 9 doesn't apply. Milder, with 12 steps and four blends of
   two, following `now` moved the end from 50 to 66. Should following a plan always be safe?
2. **A blend is planned with no time to spare.** In README.md's lake, leave out the boat, blend the
   hill with the lake, and report the sky at 0. The plan has the lake at 6, dry at 21, and the hill at 20.
   If the sky is found wet at 20, the blend is lost. Should plans leave a margin where the class has time?
3. **`now` and the plan give up a blend without saying so.** After 2, `now` is `no_order_found` at
   minute 20, and at 21 it's a plain `wait` for the hill. Only `next` says that the blend is missed.
4. **A teacher can be told that an exercise has no order, or overruns by far more than it must.** With a
   class of 60, the plan for 1 ends at 109, but following `now` from minute 0 ends at 75. Blend each two
   in turn instead, and list `5:3/10 3:3/20 2:3/3 7:3/3 8:3/30 11:2/20 10:2/5 16:3/5 18:3/20 17:1/3
   14:2/30 19:1/30 4:3/5 12:3/3 13:3/5 1:1/30 15:1/20 9:3/20 6:2/20 0:3/30`. That's `no_order_found`,
   though 0 to 19 in turn, with waits, makes every blend with no bleed. No reply says that its search
   wasn't complete.
5. **The two seconds are for one caller.** With 100 steps of which two touch, `now` took 0.8 s. When 30
   students asked at once, on four cores, the last waited 10 s. With 16 steps, the last waited 0.2 s.
6. **A misspelled query is ignored,** though a misspelled field in a body is refused. So
   `now?minutes=12` answers for the default minute, and `plan?drying_precent=400` for 100 percent.
7. **Two gaps in access, which NOTES.md accepts.** The admin can read a student's painting by giving
   their account a new token. And any student's painting keeps a teacher from deleting an exercise,
   which can't be edited either, so a faulty one stays on the list.
