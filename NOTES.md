# Notes

## Open questions
SPEC.md is a short brief. These are the readings that the program takes, for the owner to confirm.

- **What are "the teacher's layers"?** Both meanings are kept. Steps on one area stay in the order
  listed, and if the teacher numbers the layers, a whole layer is painted before the next begins.
- **Does a blend excuse color that runs onward?** No. If sky blends with hill, and hill with lake,
  sky reaching lake is unwanted, unless one blend names all three.
- **Does a wet area carry the color of a neighbor that has since dried?** No. A path counts only if
  all of it is wet in the same minute.
- **Must the painting be dry when the class ends?** No. The overrun counts to the end of the last
  step. The minute at which everything is dry is given beside it.
- **What if the blends can't all be made without a bleed?** No order is proposed, and the reply
  names the blends that were in the way.
- **Who may see what?** One server is one school. Everyone who is signed in reads every exercise.
  A student's progress is theirs alone, even from the teacher.

## Rules that must always hold
1. Color never passes through a dry area.
2. If my color will run somewhere that the teacher didn't intend, however far, I'm told.
3. A proposed order has every step exactly once, and keeps the teacher's layers in sequence.
4. A proposed order makes each intended blend while both areas are wet, and lets nothing else mix.
5. If the plan overruns the class, it says by exactly how many minutes.
6. A step that I'm told is safe doesn't bleed, and doesn't skip a layer.
7. Nobody else sees or changes my progress, and no step of mine is recorded twice.
