# Notes

## Open questions
- What is "a simple square"? Here it's a loop of four equal rods, of any size, in the printed model.
  So a ring that another ring holds open at 2 by 2 is called unknotted, and one that's held open as
  an oblong gets no verdict.

## Rules that must always hold
1. A model is accepted only if every loop closes and no two strands touch, and the model that's
   printed is as sound as the one that came in.
2. A move is accepted only if it sweeps through no other strand.
3. The crossings come from a clean view, in which strands only meet by passing squarely over each
   other, and none is missed.
4. Linking numbers and coloring counts are exact, and the same before and after.
5. A loop is called unknotted only when it has been reduced to a simple square.
6. The printed model is never longer than the one that came in.
