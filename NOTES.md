# Notes

## Open questions
- What is "a simple square"? Here it's a loop of four equal rods, of any size, in the printed model.
  So a ring that another ring holds open at 2 by 2 is called unknotted, and one that's held open as
  an oblong is undecided, even if it came in as a square. So are all three Borromean rings. Calling
  any rectangle unknotted would be sound, but the spec says a square.
- Should a heading such as `3,2,-2:` or `blue(3,2,-2):` be refused? Without `at`, it's a name, and
  the loop starts at 0,0,0. Refusing it would catch a forgotten `at`, but also knots' usual names,
  such as `P(-2,3,7)`.
- Should colorings be used to say which loops are linked? Here they're counted only for each loop
  and for all together, and give a verdict on links only if every linking number is 0. So Borromean
  rings beside a linked pair get none. Counting them for smaller groups would say more.

## Rules that must always hold
1. A model is accepted only if every loop closes and no two strands touch, and the model that's
   printed is as sound as the one that came in.
2. A move is accepted only if it sweeps through no other strand. The only other change on the way
   to the printed model is closing gaps, which keeps every connector's order along each axis.
3. The crossings come from a clean view, in which strands only meet by passing squarely over each
   other, and none is missed.
4. Linking numbers and coloring counts are exact, and the same before and after.
5. A loop is called unknotted only when it has been reduced to a simple square.
6. The printed model is never longer than the one that came in.

## Other rules
- "Shorter" means fewer units over all the loops, and then fewer rods. So a shorter model may have
  more rods, and one of its loops may have grown.
- The same model, rounds and seed always give the same report.
- Loops keep their names, order, direction of travel and handedness, but not their positions or
  starting points. A model that isn't improved stays where it was.
- Steps that carry straight on are one rod. A step that doubles back counts as touching.
- A line, and so a comment, ends at any of Unicode's line breaks, such as a carriage return alone.
- Any of Unicode's spaces separates words, including a no-break space.
- The first loop may go without a heading, and is then named `loop`.
- Two loops can't share a name. Capitals and accents make names different, but invisible characters
  and the way that an accent is encoded don't.
- Coordinates have to stay within 10^18 of 0, so that their differences fit in 64 bits.
- Coloring counts include the three colorings that use a single color.
- The crossings are those of the clearest of twelve views along the axes, so there may be more than
  the knot's least possible number.
